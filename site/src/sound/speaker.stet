// The only way out for sound. It's a port so that a test can listen.
import ../rules/player { Cue, Revision }
import ../rules/voices { Voice }
import ./score { Sound, Strike, strikes }

// Each of these runs from 0 to 1.
pub data Levels { volume: F64, wind: F64 }

pub port Speaker {
  // A browser only allows this during a click or a key press.
  switch_on()

  // Lines the speaker's clock up with the player's, which reads `now`. It gives how many seconds a
  // sound takes to reach the ear, or none if nothing can be played yet.
  keep_time(now: F64, levels: Levels) -> F64?

  // Spends part of a frame on making these sounds, and gives whether they can all be played now.
  prepare(sounds: [Sound]) -> Bool

  // Its sound has to have been prepared, or this panics. `Player.coming_cues` says which to
  // prepare.
  play(strike: Strike)

  // Cuts off all the notes that have been played so far, at this time. Other sounds go on.
  damp_notes(at: F64)

  // Cuts off just the notes of one voice that were played for `struck_at`. If they haven't begun by
  // `at`, they never sound.
  erase(voice: Voice, struck_at: F64, at: F64)
}

pub fn prepare(cues: [Cue]) -> Bool {
  Speaker.prepare(cues.flat_map(cue => strikes(cue).map(strike => strike.sound)))
}

pub fn perform(cue: Cue) {
  // The speaker gets the cue's strikes, each once and unchanged.
  claim identical(Speaker.play.calls.map(call => call.args.strike), strikes(cue))

  // Ringing notes are cut off just as the map starts to move, and at no other time.
  spec starts_to_move =
    cue.show.tick == 0 and cue.show.act is :fold(_, _) | :unfold(_, _) | :blow_away | :blow_in
  claim Speaker.damp_notes.calls.size == if starts_to_move { 1 } else { 0 }
  claim before Speaker.damp_notes(at) { identical(at, cue.at) }

  if cue.damps_notes() { Speaker.damp_notes(cue.at) }
  for strike in strikes(cue) { Speaker.play(strike) }
}

pub fn revise(revision: Revision) {
  // Just the erased notes are cut off, as their voice changes, and only that is struck again.
  claim identical(Speaker.erase.calls.map(call => call.args.struck_at), revision.erased)
  claim before Speaker.erase(voice, _, at) {
    voice == revision.voice and identical(at, revision.at)
  }

  claim if revision.struck_again is some(again) {
    identical(
      Speaker.play.calls.map(call => call.args.strike),
      strikes(again)
        .filter(it => it.voice == revision.voice)
        .map(it => Strike { ..it, silent_until: revision.at }),
    )
  } else {
    Speaker.play never called
  }

  for struck_at in revision.erased { Speaker.erase(revision.voice, struck_at, revision.at) }
  cue = revision.struck_again else return
  due = strikes(cue)
    .filter(it => it.voice == revision.voice)
    .map(it => Strike { ..it, silent_until: revision.at })
  for played, strike in due {
    invariant identical(Speaker.play.calls.map(call => call.args.strike), due[..played])

    Speaker.play(strike)
  }
}

// For when the page jumps to another map, over which the old one's notes mustn't ring.
pub fn hush(now: F64) { Speaker.damp_notes(now) }
