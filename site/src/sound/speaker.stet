// The only way out for sound. It's a port so that a test can listen.
import ./score { Strike }

// Each of these runs from 0 to 1.
pub data Levels { volume: F64, wind: F64 }

pub port Speaker {
  // A browser only allows this during a click or a key press.
  switch_on()

  // Lines the speaker's clock up with the player's, which reads `now`. It gives how many seconds a
  // sound takes to reach the ear, or none if nothing can be played yet.
  keep_time(now: F64, levels: Levels) -> F64?

  play(strike: Strike)

  // Cuts off all the notes that have been played so far, at this time. Other sounds go on.
  damp_notes(at: F64)
}
