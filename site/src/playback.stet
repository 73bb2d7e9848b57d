// The page's state: one player, whether it's running, and how loud it is.
import router
import ./drawing
import ./pencil
import ./rules/director { Request }
import ./rules/gale
import ./rules/history
import ./rules/link { Link, Query }
import ./rules/player { Player, Revision }
import ./rules/road { Road }
import ./rules/show { MapNumber, last_map }
import ./rules/voices { Accompaniment }
import ./sound/speaker { Levels, Speaker }

// Cues are taken this many seconds early. If frames are further apart than that, as when the tab is
// hidden, the piece waits for the next one. Any tick is longer than the lead less the notice, so
// only one can be due in a frame.
const lead = 0.15
const notice = 0.02

// The piece waits this many seconds for the speaker to come on, and then goes ahead without it.
const patience = 1.5

pub type State = waiting | playing | paused

// `link` is what the address holds, or the plain map if that was damaged.
data Address { link: Link, is_damaged: Bool = false }

var address = read_address()
pub var player = Player.open(@address.link)
pub var state = State.waiting
pub var volume_percent = 90
var started_at = 0.0

pub live is_playing = @state == :playing
pub live shown = @player.current.show
pub live is_link_damaged = @address.is_damaged
live shown_link = history.link_shown(@player)
live map_being_left = history.map_being_left(@player)

// A request waits its turn, so this is the sheet that it has to fit, and not the one that's shown.
pub live settled_sheet = @player.settled_sheet()

fn map_in_address() -> MapNumber? { MapNumber.of(try router.query("map")?.to_int()) }

fn read_address() -> Address {
  number = map_in_address() else (1 + Random.below(last_map))
  query = Query {
    road: router.query("road"),
    voices: router.query("voices"),
    folds: router.query("folds"),
  }

  link = Link.read(number, query) else return Address { link: Link(number), is_damaged: true }
  Address { link }
}

// The address names the map that's showing, so that it can be sent to someone. A browser rations
// changes of address, so a drag makes just one, as it ends.
task keep_address {
  run while not pencil.is_dragging
  restart on @shown_link

  router.replace(@shown_link.address())
  @address.link = @shown_link
}

// A drawing gets its place in the history at the press of Next map, well before it has blown away.
task leave_drawings_behind {
  restart on @map_being_left

  for left in history.links_left_behind(@player) {
    router.replace(left.address())

    // The router takes no step to the address that it's at, so this goes by way of the plain map's.
    router.step(Link(left.number).address())
    router.replace(@shown_link.address())
  }
}

// Until a map has blown away, its drawing's place and the one after it have the same address.
task follow_history {
  restart on router.url, router.arrival

  if router.arrival != :back_forward { return }
  visited = read_address()
  if visited.link == @address.link and @map_being_left is none { return }
  drawing.stop()
  speaker.hush(@player.now)
  @player.jump_to(visited.link)
  @state = :waiting
  @address = visited
}

pub fn toggle() {
  if @is_playing { @state = :paused } else { play() }
}

fn play() {
  Speaker.switch_on()
  if not @is_playing { @started_at = @player.now }
  @state = :playing
}

pub fn ask(request: Request) {
  drawing.stop()
  @player.ask(request)
  play()
}

pub fn set_self_playing(is_on: Bool) {
  if is_on { drawing.stop() }
  @player.set_self_playing(is_on)
}

pub fn switch(voice: Accompaniment, is_on: Bool) {
  @player.switch(voice, is_on)
  play()
}

pub fn redraw(number: MapNumber, road: Road) { @player.redraw(number, road) }
pub fn set_volume(percent: Int) { @volume_percent = percent }

// Moves the piece on from `last_frame` to now, and gives how many seconds that was. The clock runs
// on during a pause, so the last notes that were sent to the speaker still light.
pub fn run_frame(edit last_frame: MonotonicTime) -> F64 {
  // Making a sound takes time, so it has to be done before the clock is read.
  has_sounds = speaker.prepare(@player.coming_cues())

  // Notes sound by the real clock, so all of a long gap counts. The frame's own time won't do,
  // since it's when the frame was due, however late that runs.
  now = Clock.monotonic()
  seconds = (now - last_frame).float_seconds()
  last_frame = now
  @player.pass_time(seconds)

  wind = if @is_playing { gale.strength(@player) } else { 0.0 }
  levels = Levels { volume: F64(@volume_percent) / 100.0, wind }
  latency = Speaker.keep_time(@player.now, levels)
  if has_sounds { give_orders(latency) }
  seconds
}

// With no latency, the speaker isn't running. It then takes no new notes, but may still be holding
// erased ones.
fn give_orders(latency: F64?) {
  delay = latency else 0.0
  is_ticking = @is_playing and (latency is not none or @player.now >= @started_at + patience)
  for order in @player.hand_out(notice + delay, if is_ticking { lead + delay } else { none }) {
    match order {
      :revise(revision) if latency is none =>
        speaker.revise(Revision { ..revision, struck_again: none })
      :revise(revision) => speaker.revise(revision)
      :perform(cue) => if latency is not none { speaker.perform(cue) }
    }
  }
}
