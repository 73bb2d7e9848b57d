// Puts the show's ticks on a clock. Sound has to be ordered a little before it's due, so each tick
// becomes a cue, which is first handed to the speaker and then shown when its time comes.
import ./director { Request }
import ./link { Link }
import ./sheet { Note, Sheet }
import ./show { MapNumber, Show }

// The first half of a beat takes this share of it, which is what makes the tune jaunty.
const swing = 0.58

// How many seconds a note sounds and stays lit for, in a loop and in the last chord.
pub const note_length = 0.5
pub const chord_length = 3.0

// A cue's times are in seconds.
pub data Cue { at: F64, length: F64, show: Show }

data Glow { note: Note, from: F64, length: F64 }

pub type Player {
  pub readonly now: F64 = 0.0,
  // The cue that's being shown, and the latest one that has been handed out.
  pub readonly current: Cue,
  latest: Cue,
  has_begun: Bool = false,
  waiting: List<Cue> = [],
  glows: List<Glow> = [],
}

pub fn Player.new(number: MapNumber) -> Player { Player.open(Link { number }) }

pub fn Player.open(link: Link, now: F64 = 0.0) -> Player {
  opening = Cue { at: now, length: 0.0, show: Show.open(link) }
  Player { now, current: opening, latest: opening }
}

// The link to the map that's showing. While the hands have it, its voices and folds are their own.
pub fn Player.link(self) -> Link {
  whole = @current.show.link()
  if @is_self_playing() { Link { number: whole.number, drawing: whole.drawing } } else { whole }
}

pub fn Player.ask(edit self, request: Request) { @latest.show.ask(request) }
pub fn Player.settled_sheet(self) -> Sheet { @latest.show.settled_sheet() }
pub fn Player.is_self_playing(self) -> Bool { @latest.show.is_self_playing }
pub fn Player.set_self_playing(edit self, is_on: Bool) { @latest.show.set_self_playing(is_on) }

// Hands out the next cue if it's due within `lead` seconds. It's never sooner than `notice`
// seconds from now, so after a pause the music picks up where it left off.
pub fn Player.take_cue(edit self, notice: F64, lead: F64) -> Cue? {
  at = max(@latest.at + @latest.length, @now + notice)
  if at > @now + lead { return none }
  if @has_begun { @latest.show.advance() }
  @has_begun = true
  @latest.at = at
  @latest.length = tick_length(@latest.show)
  @waiting.push(@latest)
  @latest
}

pub fn Player.pass_time(edit self, seconds: F64) {
  @now += seconds
  while @waiting.first() is some(cue) and cue.at <= @now {
    @current = @waiting.remove(0)
    if @current.damps_notes() { @glows.clear() }
    length = if @current.show.act == :chord { chord_length } else { note_length }
    for note in @current.show.sounding() { @glows.push(Glow { note, from: @current.at, length }) }
  }

  now = @now
  @glows.retain(glow => now < glow.from + glow.length)
}

// The notes that are lit, each with a brightness that falls from 1 to 0.
pub fn Player.lights(self) -> Map<Note, F64> {
  var lights = Map<Note, F64>()
  for glow in @glows { lights[glow.note] = 1.0 - (@now - glow.from) / glow.length }
  lights
}

// How much of the current tick has passed, from 0 to 1.
pub fn Player.tick_progress(self) -> F64 {
  if @current.length == 0.0 { return 0.0 }
  min((@now - @current.at) / @current.length, 1.0)
}

// How much of the current act has passed, from 0 to 1.
pub fn Player.act_progress(self) -> F64 {
  (F64(@current.show.tick) + @tick_progress()) / F64(@current.show.act_length())
}

// A note that rang on as it was moved would be heard at one pitch and seen at another.
pub fn Cue.damps_notes(self) -> Bool { @show.tick == 0 and @show.act.moves_the_map() }

fn tick_length(show: Show) -> F64 {
  beat = 60.0 / F64(show.tune.tempo)
  beat * (if show.tick % 2 == 0 { swing } else { 1.0 - swing })
}
