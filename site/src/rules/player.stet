// Puts the show's ticks on a clock. Sound has to be ordered a little before it's due, so each tick
// becomes a cue, which is first handed to the speaker and then shown when its time comes.
// A road that's drawn or a voice that's switched is fitted in between the cues, as a revision.
import ./director { Request }
import ./drawings { Drawings }
import ./link { Link }
import ./road { Road }
import ./sheet { Note, Sheet }
import ./show { MapNumber, Show }
import ./tune { as_drawing }
import ./voices { Accompaniment, Voice }

// The first half of a beat takes this share of it, which is what makes the tune jaunty.
const swing = 0.58

// How many seconds a note sounds and stays lit for, in a loop and in the last chord.
pub const note_length = 0.5
pub const chord_length = 3.0

// A cue's times are in seconds.
pub data Cue { at: F64, length: F64, show: Show }

// What the speaker has to put right, for a voice that's drawn or switched at `at`. A flat road
// plays one note at a time, and the others come and go whole, so `erased` names notes by when
// they're struck. `struck_again` is a cue that was already handed out, and now has new notes of
// that voice. If it's a chord, it may have been struck before `at`, and they join it partway
// through.
pub data Revision { voice: Voice, at: F64, erased: List<F64>, struck_again: Cue? }

// What the player hands to the speaker.
pub type Order = revise(Revision) | perform(Cue)

// What a listener can do to the notes while the loop goes on.
type Edit = road(Road) | switch(Accompaniment, is_on: Bool)

type Change = tick(Cue) | edited(at: F64, Edit, joining: List<Glow>)

data Glow { note: Note, from: F64, length: F64 }

pub type Player {
  pub readonly now: F64 = 0.0,
  // The cue that's being shown, and the latest one that has been handed out.
  pub readonly current: Cue,
  pub readonly latest: Cue,
  has_begun: Bool = false,
  // The cue that struck the chord, if that's the latest act.
  held: Cue? = none,
  // What has been handed out but not yet shown, in the order that it's due.
  waiting: List<Change> = [],
  glows: List<Glow> = [],
  pub readonly drawings: Drawings,
}

pub fn Player.new(number: MapNumber) -> Player { Player.open(Link(number)) }

pub fn Player.open(link: Link, now: F64 = 0.0, take drawings: Drawings = Drawings()) -> Player {
  opening = Cue { at: now, length: 0.0, show: Show.open(link) }
  drawings.open(link)
  Player { now, current: opening, latest: opening, drawings }
}

// Starts afresh from a link, as Back and Forward do. Only the clock and the drawings go on.
pub fn Player.jump_to(edit self, link: Link) {
  claim @current.show.number == link.number and @current.show.drawing == link.drawing
  claim every number, road in old @drawings.latest { @drawings.latest.get(number) == road }

  self = Player.open(link, now: @now, drawings: @drawings)
}

pub fn Player.ask(edit self, request: Request) { @latest.show.ask(request) }
pub fn Player.settled_sheet(self) -> Sheet { @latest.show.settled(@drawings).sheet }
pub fn Player.is_self_playing(self) -> Bool { @latest.show.is_self_playing }
pub fn Player.set_self_playing(edit self, is_on: Bool) { @latest.show.set_self_playing(is_on) }

// The map that someone who started now would be drawing on, and the road that it will have.
pub fn Player.settled_road(self) -> (MapNumber, Road) {
  settled = @latest.show.settled(@drawings)
  (settled.number, @drawings.unlaid_road(settled.number) else settled.road())
}

pub fn Player.redraw(edit self, number: MapNumber, road: Road) {
  claim @drawings.latest.get(number) == as_drawing(number, road)
  claim every other, kept in old @drawings.latest {
    other == number or @drawings.latest.get(other) == kept
  }

  @drawings.draw(number, road)
}

// A frame's work, in order: a road that has been drawn, each switch that can be carried out, and
// then the next tick if it's due within `lead` seconds. With no lead, as in a pause, no tick is.
pub fn Player.hand_out(edit self, notice: F64, lead: F64?) -> List<Order> {
  var orders = List<Order>()
  if @take_drawing(notice) is some(revision) { orders.push(:revise(revision)) }
  while @take_switch(notice) is some(revision) { orders.push(:revise(revision)) }
  if lead is some(seconds) and @take_cue(notice, seconds) is some(cue) {
    orders.push(:perform(cue))
  }

  orders
}

// The cues that the next frame may strike, however late it comes. The speaker has to prepare their
// sounds first, and panics at one that it hasn't, so this rehearses that frame on a copy.
pub fn Player.coming_cues(self) -> List<Cue> {
  var later = copy self
  later.hand_out(0.0, F64.infinity()).filter_map(order => match order {
    :revise(revision) => revision.struck_again
    :perform(cue) => cue
  })
}

// Lays the road that has been drawn, if there is one. It's heard and shown from the same moment,
// which is at least `notice` seconds from now.
fn Player.take_drawing(edit self, notice: F64) -> Revision? {
  // A road is laid just if its map is here and flat, and until then it goes on waiting.
  spec here = old @latest.show.number
  claim (result is not none)
    == (old @latest.show.sheet.is_flat() and (old @drawings).unlaid_road(here) is not none)
  claim every number: MapNumber {
    if (old @drawings).unlaid_road(number) is some(drawn) {
      if number == here and result is not none {
        @latest.show.road() == drawn
      } else {
        @drawings.unlaid_road(number) == drawn
      }
    }
  }

  if not @latest.show.sheet.is_flat() { return none }
  road = try @drawings.unlaid_road(@latest.show.number)
  @drawings.mark_as_laid(@latest.show.number)
  @revise(:road(road), notice)
}

pub fn Player.switch(edit self, voice: Accompaniment, is_on: Bool) {
  @latest.show.press_switch(voice, is_on)
}

// Whether the voice is on the map that's showing, or else what a switch that's waiting asked for.
pub fn Player.is_switched_on(self, voice: Accompaniment) -> Bool {
  if @latest.show.switches.get(voice) is some(is_on) { return is_on }
  for change in reverse @waiting {
    if change is :edited(_, :switch(switched, is_on), _) and switched == voice { return is_on }
  }

  @current.show.sheet.has_voice(voice)
}

// Carries out one switch that has been pressed, if the map is at rest and isn't about to be left.
fn Player.take_switch(edit self, notice: F64) -> Revision? {
  spec was = old @latest.show
  spec is_at_rest = was.act is :play(_) | :chord | :join(_) | :lift_corner
  claim (result is not none)
    == (is_at_rest and not was.is_asked(:next_map) and not was.switches.is_empty())

  // Each switch either has its way or goes on waiting, and no other voice is touched.
  claim every switched, is_on in was.switches {
    if result?.voice != switched {
      @latest.show.switches.get(switched) == is_on
    } else if is_on {
      @latest.show.sheet.part(switched) == was.tune.part(switched)
    } else {
      not @latest.show.sheet.has_voice(switched)
    }
  }

  claim every other: Voice {
    result?.voice == other or @latest.show.sheet.part(other) == was.sheet.part(other)
  }

  claim result?.voice != :road and @latest.show.sheet.folds == was.sheet.folds
  claim @latest.show.act == was.act and @latest.show.tick == was.tick

  (voice, is_on) = try @latest.show.release_switch()
  @revise(:switch(voice, is_on), notice)
}

// Makes an edit to all that's still to be handed out, and queues it to be shown.
fn Player.revise(edit self, made: Edit, notice: F64) -> Revision {
  voice = made.voice()
  unedited = copy @latest.show.sheet
  made.apply(edit @latest.show)
  if edit @held is some(chord) { made.apply(edit chord.show) }
  erased = @strikes_to_erase(voice)

  // A switch waits for a cue that's recalled, since the map may be moving until that's due.
  recalled = @recall_latest_cue(notice)
  soonest = if recalled is some(cue) and made is :switch(_, _) { cue.at } else { @now + notice }
  at = max(soonest, @waiting.last()?.at() else @now)

  // New notes are struck with the recalled cue if it has any, and may otherwise join a chord.
  restruck = if recalled?.has_notes_beyond(unedited) == true { recalled } else { none }
  joined = if restruck is none and not unedited.has_voice(voice) { @chord_at(at) } else { none }
  joining = (joined?.glows() else []).filter(glow => glow.note.voice == voice)
  @waiting.push(:edited(at, made, joining))
  if recalled is some(cue) { @waiting.push(:tick(cue)) }
  Revision { voice, at, erased, struck_again: restruck else joined }
}

// When each note of this voice was struck, that has been handed out and is no longer on the map.
fn Player.strikes_to_erase(self, voice: Voice) -> List<F64> {
  (@glows + @waiting.flat_map(change => change.glows()))
    .filter(glow => glow.note.voice == voice and not @latest.show.sheet.notes.has(glow.note))
    .map(glow => glow.from)
}

// Takes the latest cue out of the queue, if there's still time to change how it sounds.
fn Player.recall_latest_cue(edit self, notice: F64) -> Cue? {
  some(:tick(cue)) = @waiting.last() else return none
  if cue.show.act is not :play(_) | :chord or cue.at < @now + notice { return none }
  @waiting.pop()
  @latest
}

// The organ holds every note of the map, so a voice that comes too late for its chord joins it.
fn Player.chord_at(self, at: F64) -> Cue? {
  chord = try @held
  if at < chord.at + chord_length { chord } else { none }
}

// Hands out the next cue if it's due within `lead` seconds. It's never sooner than `notice`
// seconds from now, so after a pause the music picks up where it left off.
pub fn Player.take_cue(edit self, notice: F64, lead: F64) -> Cue? {
  // Another map blows in with its latest drawing, if it has one, and no other tick changes the
  // road.
  claim identical(@drawings, old @drawings)
  claim if @latest.show.number == old @latest.show.number {
    @latest.show.drawing == old @latest.show.drawing
  } else if @drawings.latest.get(@latest.show.number) is some(kept) {
    @latest.show.road() == kept
  } else {
    @latest.show.drawing is none
  }

  at = max(@latest.at + @latest.length, @now + notice)
  if at > @now + lead { return none }
  if @has_begun { @latest.show.advance(drawings: @drawings) }
  @has_begun = true
  @latest.at = at
  @latest.length = tick_length(@latest.show)
  if @latest.show.tick == 0 {
    @held = if @latest.show.act == :chord { @latest } else { none }
  }

  @waiting.push(:tick(@latest))
  @latest
}

pub fn Player.pass_time(edit self, seconds: F64) {
  @now += seconds
  while @waiting.first() is some(next) and next.at() <= @now {
    change = @waiting.remove(0)
    match change {
      :tick(cue) => {
        @current = cue
        if cue.damps_notes() { @glows.clear() }
        @glows.append(change.glows())
      }
      :edited(_, made, joining) => {
        made.apply(edit @current.show)
        @glows = @glows.filter(glow => @current.show.sheet.notes.has(glow.note)) + joining
      }
    }
  }

  now = @now
  @glows.retain(glow => now < glow.from + glow.length)
}

fn Edit.voice(self) -> Voice {
  if self is :switch(voice, _) { voice } else { :road }
}

fn Edit.apply(self, edit show: Show) {
  match self {
    :road(road) => show.redraw(road)
    :switch(voice, is_on) => show.switch(voice, is_on)
  }
}

fn Change.at(self) -> F64 {
  match self {
    :tick(cue) => cue.at
    :edited(at, _, _) => at
  }
}

fn Change.glows(self) -> List<Glow> {
  match self {
    :tick(cue) => cue.glows()
    :edited(_, _, joining) => joining
  }
}

fn Cue.has_notes_beyond(self, sheet: Sheet) -> Bool {
  @show.sounding().any(note => not sheet.notes.has(note))
}

fn Cue.glows(self) -> List<Glow> {
  length = if @show.act == :chord { chord_length } else { note_length }
  @show.sounding().map(note => Glow { note, from: @at, length })
}

// The notes that are lit, each with a brightness that falls from 1 to 0.
pub fn Player.lights(self) -> Map<Note, F64> {
  var lights = Map<Note, F64>()
  for glow in @glows { lights[glow.note] = 1.0 - (@now - glow.from) / glow.length }
  lights
}

// How much of the current tick has passed, from 0 to 1.
pub fn Player.tick_progress(self) -> F64 {
  if @current.length == 0.0 { return 0.0 }
  min((@now - @current.at) / @current.length, 1.0)
}

// How much of the current act has passed, from 0 to 1.
pub fn Player.act_progress(self) -> F64 {
  (F64(@current.show.tick) + @tick_progress()) / F64(@current.show.act_length())
}

// A note that rang on as it was moved would be heard at one pitch and seen at another.
pub fn Cue.damps_notes(self) -> Bool { @show.tick == 0 and @show.act.moves_the_map() }

fn tick_length(show: Show) -> F64 {
  beat = 60.0 / F64(show.tune.tempo)
  beat * (if show.tick % 2 == 0 { swing } else { 1.0 - swing })
}
