// The page's state: one player, and whether it's running.
import ./rules/player { Player }

// Cues are taken this many seconds early, which has to be more than any one frame counts for.
const lead = 0.15
const notice = 0.02
pub const longest_frame = 0.125

pub var player = Player(1)
pub var is_playing = false

pub fn toggle() { @is_playing = not @is_playing }

pub fn pass_time(seconds: F64) {
  @player.pass_time(seconds)
  while @is_playing and @player.take_cue(notice, lead) is not none {}
}
