// The whole piece as a value that moves on one tick at a time.
import random { Rng }
import ./acts { Act }
import ./director { Request }
import ./sheet { Note, Sheet }
import ./tune { Tune, compose }

pub const last_map = 9999

// A map's number is the seed of its tune, its landscape and its story.
pub type MapNumber = Int where 1 <= it <= last_map

// Someone who hammers on a button shouldn't have to sit through every press.
const most_waiting_requests = 4

pub type Show {
  pub readonly number: MapNumber,
  pub readonly tune: Tune,
  // While a flap is in the air, whichever way it's going, this is the sheet without that fold.
  pub readonly sheet: Sheet,
  pub readonly act: Act = :play(1),
  pub readonly tick: Size = 0,
  // The latest act that did something to the map.
  pub readonly last_event: Act = :blow_in,
  pub readonly is_self_playing: Bool = true,
  agenda: List<Act> = [],
  requests: List<Request> = [],
  rng: Rng,
}

pub fn Show.new(number: MapNumber) -> Show {
  tune = compose(number)
  Show { number, sheet: Sheet(tune.part(:road)), tune, rng: random.stream(number, 1) }
}

pub fn Show.act_length(self) -> Int { @act.ticks(@sheet.outline().columns.size()) }

// The column of the table that sounds on this tick, if one does.
pub fn Show.column(self) -> Int? {
  columns = @sheet.outline().columns
  match @act {
    :play(_) => columns.from + @tick % columns.size()
    :chord if @tick == 0 => columns.from
    else => none
  }
}

// The notes that sound on this tick, which are all those in its column and no others.
pub fn Show.sounding(self) -> List<Note> {
  claim result == @sheet.notes.filter(note => @column() == @sheet.place(note.home).column)

  column = @column() else return []
  @sheet.notes_in(column)
}

// Each note of the sheet has one tick in the loop, and sounds whenever that comes round.
pub proof fn every_note_gets_its_turn(show: Show, note: Note) {
  require show.act is :play(_) and show.sheet.notes.has(note)

  spec columns = show.sheet.outline().columns
  spec turn = show.sheet.place(note.home).column - columns.from
  claim 0 <= turn < columns.size()
  claim show.sounding().has(note) == (show.tick % columns.size() == turn)

  sheet.no_note_falls_off(show.sheet, note)
}

// Whoever folds or opens the map has taken it from the hands, who wait until it's given back.
pub fn Show.ask(edit self, request: Request) {
  if request is not :gust | :next_map { @set_self_playing(false) }
  if @requests.size < most_waiting_requests { @requests.push(request) }
}

pub fn Show.set_self_playing(edit self, is_on: Bool) {
  // The finale is planned far ahead, and would otherwise take away a map that someone has claimed.
  if not is_on and @agenda.find(:blow_away) is some(at) { @agenda.truncate(at) }
  @is_self_playing = is_on
}

pub fn Show.advance(edit self) {
  // Only a change of maps can take a note away.
  claim @act == :blow_in or @sheet.notes.starts_with(old @sheet.notes)

  @tick += 1
  if @tick >= @act_length() {
    // allow(slow-guard): A sheet has only a few folds.
    if @act is :fold(fold, _) { @sheet.fold(fold) }
    @begin_next_act()
  }

  // Requests wait for a beat, so that the band stops and starts in time.
  while @act.can_be_interrupted() and @tick % 2 == 0 and not @requests.is_empty() {
    acts = director.grant(@requests.remove(0), @sheet, edit @rng)
    if acts.is_empty() { continue }
    @agenda = acts
    @begin_next_act()
  }
}

fn Show.begin_next_act(edit self) {
  if @agenda.is_empty() {
    @agenda = if @is_self_playing and @requests.is_empty() {
      director.carry_on(@sheet, edit @rng)
    } else {
      [director.listen(@sheet.outline())]
    }
  }

  @act = @agenda.remove(0)
  @tick = 0
  match @act {
    :play(_) | :chord => return
    :unfold(_, _) => @sheet.unfold()
    :join(voice) => @sheet.print(@tune.part(voice))
    :blow_in => @take_next_map()
    :fold(_, _) | :lift_corner | :blow_away => {}
  }

  @last_event = @act
}

fn Show.take_next_map(edit self) {
  fresh = Show(@number % last_map + 1)
  self = Show { ..self, number: fresh.number, tune: fresh.tune, sheet: fresh.sheet, rng: fresh.rng }
}
