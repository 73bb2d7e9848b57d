// The whole piece as a value that moves on one tick at a time.
import random { Rng }
import ./acts { Act }
import ./director { Request }
import ./drawings { Drawings }
import ./folding { table_columns }
import ./gust_voices { GustVoices, has_both_voices, is_next_to_join }
import ./link { Link }
import ./plans
import ./road { Road }
import ./sheet { Note, Sheet, each_fits, fits_after }
import ./tune { Tune, arrange, as_drawing, compose, composed_road }
import ./voices { Accompaniment, Switches, Voice }

pub const last_map = 9999

// A map's number is the seed of its tune, its landscape and its story.
pub type MapNumber = Int where 1 <= it <= last_map

// Someone who hammers on a button shouldn't have to sit through every press.
const most_waiting_requests = 4

// A gust goes by the switches that were pressed before it, even those that were still waiting.
data WaitingRequest { request: Request, earlier_switches: Switches }

pub type Show {
  pub readonly number: MapNumber,
  pub readonly drawing: Road? = none,
  pub readonly tune: Tune,
  // While a flap is in the air, whichever way it's going, this is the sheet without that fold.
  pub readonly sheet: Sheet,
  pub readonly act: Act,
  pub readonly tick: Size = 0,
  // The latest act that did something to the map.
  pub readonly last_event: Act = :blow_in,
  // The latest voice to be switched on or off since then.
  pub readonly last_switched: Accompaniment? = none,
  pub readonly is_self_playing: Bool = true,
  // The map that's blowing away won't be back.
  is_leaving: Bool = false,
  agenda: List<Act> = [],
  requests: List<WaitingRequest> = [],
  // Switches that have been pressed, and will take effect as soon as the map is at rest.
  pub readonly switches: Switches = Map(),
  gust_voices: GustVoices = GustVoices(),
  rng: Rng,
}
  // The tune is as it was composed, but for a road that has been drawn.
  claim if @drawing is some(drawn) {
    @tune.part(:road) == drawn.notes()
  } else {
    @tune == compose(@number)
  }
  claim every voice: Voice {
    voice == :road or @tune.part(voice) == compose(@number).part(voice)
  }
  claim @tune.transposition == compose(@number).transposition
    and @tune.tempo == compose(@number).tempo
  // The sheet has the road and each voice that has joined, note for note as the tune has them.
  claim every voice: Voice {
    if voice == :road or @sheet.has_voice(voice) { @sheet.part(voice) == @tune.part(voice) }
  }
  // A link can name its folds.
  claim each_fits(@sheet.folds)
  claim plans.joins_none(@agenda)
  // Once the map has begun to spring open, all of its other folds are next.
  claim if @act is :unfold(_, :sprung) { plans.springs_open(@agenda, @sheet.folds.size) }
  claim if @act is :fold(_, _) { plans.springs_none(@agenda) }
  claim plans.springs_all_or_none(@agenda, @sheet)
  // Every fold that's planned or in the air crosses the map, and lands on the table.
  claim plans.its_fold_fits(@agenda, @sheet.folds)
  claim if @act is :fold(fold, _) { fits_after(@sheet.folds, fold) and plans.folds_none(@agenda) }

pub fn Show.new(number: MapNumber) -> Show { Show.open(Link(number)) }

pub fn Show.open(link: Link) -> Show {
  claim result.number == link.number and result.drawing == link.drawing
  claim result.sheet.folds == link.folds
  claim every voice: Voice {
    if link.voices.has(voice) {
      result.sheet.part(voice) == result.tune.part(voice)
    } else {
      not result.sheet.has_voice(voice)
    }
  }

  claim result.is_self_playing == not (link.voices != :neither or link.folds.size > 0)

  tune = arrange(link.number, link.drawing)
  var sheet = Sheet(tune.parts(link.voices))
  spec printed = sheet.notes
  for made, fold in link.folds {
    invariant sheet.notes == printed and sheet.folds == link.folds[..made]

    sheet.fold(fold)
  }

  Show {
    number: link.number,
    drawing: link.drawing,
    tune,
    act: director.listen(sheet.outline()),
    sheet,
    is_self_playing: link.voices == :neither and link.folds.is_empty(),
    rng: random.stream(link.number, 1),
  }
}

pub proof fn its_link_opens_the_same_map(show: Show, voice: Voice) {
  claim if Link.to(show) returns its_link and Show.open(its_link) returns opened {
    opened.sheet.part(voice) == show.sheet.part(voice)
      and opened.sheet.folds == show.sheet.folds
      and opened.tune.transposition == show.tune.transposition
  }
}

pub fn Show.road(self) -> Road { @drawing else composed_road(@number) }

pub fn Show.redraw(edit self, road: Road) {
  claim @road() == road and @number == old @number and @sheet.folds == old @sheet.folds
  claim @gust_voices == old @gust_voices
  claim every voice: Voice {
    voice == :road or @sheet.part(voice) == (old @sheet).part(voice)
  }

  @drawing = as_drawing(@number, road)
  @tune = arrange(@number, @drawing)
  @sheet.lay_road(@tune.part(:road))
}

pub fn Show.switch(edit self, voice: Accompaniment, is_on: Bool) {
  claim if is_on {
    @sheet.part(voice) == compose(@number).part(voice)
  } else {
    not @sheet.has_voice(voice)
  }

  // Nothing else on the map changes, and the loop goes on from where it is.
  claim every other: Voice {
    other == voice or @sheet.part(other) == (old @sheet).part(other)
  }

  claim @sheet.folds == old @sheet.folds and @number == old @number and @drawing == old @drawing
  claim @act == old @act and @tick == old @tick and @gust_voices == old @gust_voices
  claim @is_opening_flat() == old @is_opening_flat()
  claim @keeps_its_drawing() == old @keeps_its_drawing()

  if @sheet.has_voice(voice) == is_on { return }
  if is_on { @sheet.print(@tune.part(voice)) } else { @sheet.take_off(voice) }
  @last_switched = voice
}

pub proof fn off_and_on_brings_back_the_same_notes(
  show: Show,
  switched: Accompaniment,
  voice: Voice,
) {
  require show.sheet.has_voice(switched)
  claim if off_and_on(show, switched) returns again {
    again.sheet.part(voice) == show.sheet.part(voice) and again.sheet.folds == show.sheet.folds
  }
}

fn off_and_on(take show: Show, voice: Accompaniment) -> Show {
  show.switch(voice, false)
  show.switch(voice, true)
  show
}

pub proof fn no_voice_is_on_the_map_twice(show: Show, voice: Accompaniment) {
  claim show.sheet.part(voice).is_empty()
    or show.sheet.part(voice) == compose(show.number).part(voice)
}

pub fn Show.act_length(self) -> Int { @act.ticks(@sheet.outline().columns.size()) }

// The column of the table that sounds on this tick, if one does.
pub fn Show.column(self) -> Int? {
  columns = @sheet.outline().columns
  match @act {
    :play(_) => columns.from + @tick % columns.size()
    :chord if @tick == 0 => columns.from
    else => none
  }
}

// The notes that sound on this tick, which are all those in its column and no others.
pub fn Show.sounding(self) -> List<Note> {
  claim result == @sheet.notes.filter(note => @column() == @sheet.place(note.home).column)
  claim if @act is :fold(_, _) | :unfold(_, _) | :blow_away | :blow_in { result.is_empty() }

  column = @column() else return []
  @sheet.notes_in(column)
}

// Each note of the sheet has one tick in the loop, and sounds whenever that comes round.
pub proof fn every_note_gets_its_turn(show: Show, note: Note) {
  require show.act is :play(_) and show.sheet.notes.has(note)

  spec columns = show.sheet.outline().columns
  spec turn = show.sheet.place(note.home).column - columns.from
  claim 0 <= turn < columns.size()
  claim show.sounding().has(note) == (show.tick % columns.size() == turn)

  sheet.no_note_falls_off(show.sheet, note)
}

pub proof fn one_column_is_a_chord_of_every_note(show: Show, note: Note) {
  require show.act == :chord and show.tick == 0 and show.sheet.outline().columns.size() == 1
  require show.sheet.notes.has(note)
  claim show.column() == show.sheet.place(note.home).column and show.sounding().has(note)

  sheet.no_note_falls_off(show.sheet, note)
}

// A flat map plays what was composed or drawn for its voices and nothing else, each note at its own
// time and pitch, whatever folds it has been through.
pub proof fn a_flat_map_plays_the_tune(show: Show, note: Note) {
  require show.sheet.is_flat() and show.act is :play(_)

  spec has_joined = note.voice == :road or show.sheet.has_voice(note.voice)
  spec is_due = note.home.column == show.tick % table_columns
  claim if show.sheet.place(note.home) returns cell and show.column() returns _ {
    cell == note.home
      and show.sounding().has(note) == (show.tune.notes.has(note) and has_joined and is_due)
  }

  prove show.sheet.notes.has(note) == show.sheet.part(note.voice).has(note)
  prove show.tune.notes.has(note) == show.tune.part(note.voice).has(note)
}

pub spec fn Show.is_asked(self, request: Request) -> Bool {
  any waiting in @requests { waiting.request == request }
}

// Open flat has been asked for, or the finale has begun it, and it isn't over yet.
pub spec fn Show.is_opening_flat(self) -> Bool {
  @is_asked(:open_flat) or @act is :unfold(_, :sprung)
}

// The map has a drawn road, and nobody has asked for the next one.
pub spec fn Show.keeps_its_drawing(self) -> Bool {
  @drawing is not none and not @is_leaving and not @is_asked(:next_map)
}

// Whoever folds or opens the map has taken it from the hands, who wait until it's given back.
pub fn Show.ask(edit self, request: Request) {
  claim @sheet == old @sheet and @gust_voices == old @gust_voices
  claim @is_opening_flat() == (request == :open_flat or old @is_opening_flat())
  claim if old @keeps_its_drawing() and request != :next_map { @keeps_its_drawing() }
  claim request == :next_map or identical(@switches, old @switches)

  if request is not :gust | :next_map { @set_self_playing(false) }

  // Opening the map flat is the way out of any mess, so there's always room to ask for that.
  is_way_out = request == :open_flat and @requests.last()?.request != :open_flat
  if @requests.size >= most_waiting_requests and not is_way_out { return }
  @requests.push(WaitingRequest { request, earlier_switches: @switches })

  // A switch that's still waiting was meant for the map that's now being left.
  if request == :next_map { @switches.clear() }
}

pub fn Show.press_switch(edit self, voice: Accompaniment, is_on: Bool) {
  claim @sheet == old @sheet and @is_opening_flat() == old @is_opening_flat()
  claim @keeps_its_drawing() == old @keeps_its_drawing() and @gust_voices == old @gust_voices

  @set_self_playing(false)
  @switches[voice] = is_on
}

// Gives up one waiting switch to be carried out, if the map is at rest and isn't about to be left.
pub fn Show.release_switch(edit self) -> (Accompaniment, Bool)? {
  claim identical(self, Show { ..old self, switches: @switches })

  if @act.moves_the_map() or @is_next_map_waiting() { return none }
  voice = try @switches.keys().first()
  (voice, try @switches.swap_remove(voice))
}

fn Show.is_next_map_waiting(self) -> Bool { @requests.any(it => it.request == :next_map) }

// It's blowing away for good, or Next map is waiting its turn.
pub fn Show.is_being_left(self) -> Bool { @is_leaving or @is_next_map_waiting() }

// How a map that's being left will lie as it blows away.
pub fn Show.parting(self) -> Show {
  require @is_being_left()

  var later = copy self
  while not later.is_leaving { later.advance() }
  later
}

// How the map will lie once it has stopped moving, and the waiting requests have had their turns.
pub fn Show.settled(self, drawings: Drawings) -> Show {
  var later = copy self
  while later.act.moves_the_map() or not later.requests.is_empty() {
    later.advance(drawings: drawings)
  }

  later
}

pub fn Show.set_self_playing(edit self, is_on: Bool) {
  claim @sheet == old @sheet and @is_opening_flat() == old @is_opening_flat()
  claim @keeps_its_drawing() == old @keeps_its_drawing() and @gust_voices == old @gust_voices

  // The finale is planned far ahead, and would otherwise take away a map that someone has claimed.
  if not is_on and @agenda.find(:blow_away) is some(at) { @agenda.truncate(at) }
  @is_self_playing = is_on
}

// If this tick brings the next map, its road comes from `drawings`.
pub fn Show.advance(edit self, drawings: Drawings = Drawings()) {
  // Within an act, no tick is skipped or repeated, and the sheet stays as it is.
  claim @tick == 0 or (@tick == old @tick + 1 and @act == old @act and @sheet == old @sheet)

  // Unless a request is waiting, an act ends just when it has run its length.
  claim if old @requests.is_empty() { (@tick == 0) == (old @tick + 1 >= old @act_length()) }

  // On one map, a fold is made just as its flap lands, and taken back just as it starts to open.
  spec landed = if old @act is :fold(fold, _) {
    old @sheet.folds + [fold]
  } else {
    old @sheet.folds
  }

  claim match @act {
    _ if @tick > 0 => @sheet.folds == old @sheet.folds
    :blow_in => @sheet.is_flat()
    :unfold(_, _) => @sheet.folds == landed[..max(landed.size - 1, 0)]
    else => @sheet.folds == landed
  }

  // The notes change only as a voice joins or a map blows in, and a new map is flat and has just
  // its road.
  claim match @act {
    :blow_in if @tick == 0 => @sheet == Sheet(@tune.part(:road))
    :join(voice) if @tick == 0 => @sheet.notes == old @sheet.notes + @tune.part(voice)
    else => @sheet.notes == old @sheet.notes
  }

  // A voice that joins was on its way, and is missing, the river first. None that's on its way is
  // given up until the map is left, or both are on it.
  claim match @act {
    :join(voice) if @tick == 0 => is_next_to_join(voice, old @sheet)
      and @gust_voices.due_at.size == old @gust_voices.due_at.size - 1
    :blow_in if @tick == 0 => @gust_voices.due_at.is_empty()
    else => has_both_voices(@sheet)
      or (@gust_voices.keeps(old @gust_voices) and @gust_voices.now == old @gust_voices.now + 1)
  }

  // The map that blows in is the next one, with its latest drawing if it has one, unless a drawing
  // is coming back.
  claim if @act == :blow_in and @tick == 0 and old @is_leaving {
    @number == old @number % last_map + 1 and @drawing == drawings.latest.get(@number)
  } else {
    @number == old @number and @drawing == old @drawing
  }

  claim if @act == :blow_away and @tick == 0 and @drawing is none { @is_leaving }
  claim if old @is_leaving { @is_leaving or (@act == :blow_in and @tick == 0) }

  // Nothing that happens by itself puts a drawing at risk.
  claim if old @keeps_its_drawing() { @keeps_its_drawing() and @drawing == old @drawing }

  // A switch that's waiting goes on waiting.
  claim identical(@switches, old @switches)

  // Opening flat ends only with a flat map.
  claim if old @is_opening_flat() { @is_opening_flat() or @sheet.is_flat() }

  @tick += 1
  @gust_voices.pass_tick()
  if @tick >= @act_length() {
    @land_flap()
    @begin_next_act()
    if @act == :blow_in { @take_fresh_map(drawings) }
  }

  // Requests wait for a beat, so that the band stops and starts in time.
  if not @act.moves_the_map() and @tick % 2 == 0 { @grant_a_request() }
}

// Starts on the first request that can be granted, and drops those before it.
fn Show.grant_a_request(edit self) {
  proved require not @act.moves_the_map()
  claim if old @is_opening_flat() { @is_opening_flat() or @sheet.is_flat() }
  claim if old @requests.is_empty() { @tick == old @tick }
  claim @gust_voices.keeps(old @gust_voices) and @gust_voices.now == old @gust_voices.now
  spec opened = (old @sheet.folds)[..max(old @sheet.folds.size - 1, 0)]
  claim @sheet.folds == if @act is :unfold(_, _) { opened } else { old @sheet.folds }
  claim @number == old @number and @tune == old @tune and @sheet.notes == old @sheet.notes
  claim @tick == 0 or (@tick == old @tick and @act == old @act and @sheet == old @sheet)
  claim @drawing == old @drawing and if old @keeps_its_drawing() { @keeps_its_drawing() }
  claim if old @is_leaving or (@act == :blow_away and @drawing is none) { @is_leaving }
  claim @act == old @act or @act is :fold(_, _) | :unfold(_, _) | :blow_away
  claim identical(@switches, old @switches)

  while not @requests.is_empty() {
    invariant identical(self, Show { ..old self, requests: @requests, rng: @rng })

    WaitingRequest { request, earlier_switches } = @requests.remove(0)
    plan = director.grant(request, @sheet, edit @rng)
    if plan.acts.is_empty() { continue }
    if request == :next_map { @is_leaving = true }
    @gust_voices.note_plan(plan, @sheet.voices().after(earlier_switches))
    @agenda = plan.acts
    @begin_planned_act()
    return
  }
}

// A flap that's in the air becomes a fold, and leaves the map at rest until the next act begins.
fn Show.land_flap(edit self) {
  claim identical(self, Show { ..old self, sheet: @sheet, act: @act })
  claim @sheet.notes == old @sheet.notes
  claim if old @act is :fold(fold, _) {
    @sheet.folds == old @sheet.folds + [fold] and @act is :play(_) | :chord
  } else {
    @sheet == old @sheet and @act == old @act
  }

  :fold(fold, _) = @act else return

  // allow(slow-guard): A sheet has only a few folds.
  @sheet.fold(fold)
  @act = director.listen(@sheet.outline())
}

// A gust's voice comes first if it's ready, and otherwise the plan goes on, or a new one is made.
fn Show.begin_next_act(edit self) {
  proved require @act is not :fold(_, _)
  claim @number == old @number and @drawing == old @drawing and @tune == old @tune
  claim @is_leaving == (old @is_leaving or (@act == :blow_away and @drawing is none))
  claim @tick == 0 and identical(@requests, old @requests)
  claim identical(@switches, old @switches)
  claim @gust_voices.now == old @gust_voices.now
  claim if old @act is :unfold(_, :sprung) { @act is :unfold(_, :sprung) or @sheet.is_flat() }
  claim if @act == :blow_in { plans.folds_none(@agenda) and plans.springs_none(@agenda) }
  spec opened = (old @sheet.folds)[..max(old @sheet.folds.size - 1, 0)]
  claim @sheet.folds == if @act is :unfold(_, _) { opened } else { old @sheet.folds }
  claim if @act is :join(voice) {
    @sheet.notes == old @sheet.notes + @tune.part(voice)
      and @requests.is_empty()
      and is_next_to_join(voice, old @sheet)
      and @gust_voices.due_at.size == old @gust_voices.due_at.size - 1
  } else {
    @sheet.notes == old @sheet.notes
      and (@gust_voices.keeps(old @gust_voices) or has_both_voices(@sheet))
  }

  // A voice holds up no request, and a switch may be about to change which one is missing.
  if not @is_press_waiting() and @gust_voices.take_voice(@agenda, @sheet) is some(voice) {
    return @let_in(voice)
  }

  if @agenda.is_empty() { @plan_ahead() }
  @begin_planned_act()
}

fn Show.is_press_waiting(self) -> Bool { not @requests.is_empty() or not @switches.is_empty() }

// A voice that has joined is heard before the story goes on.
fn Show.let_in(edit self, voice: Accompaniment) {
  proved require not @sheet.has_voice(voice)

  if @agenda.is_empty() { @agenda = [director.listen(@sheet.outline())] }
  @sheet.print(@tune.part(voice))
  (@act, @tick) = (:join(voice), 0)
  @note_event()
}

// The hands go on with the story if the map is theirs, and otherwise it loops as it lies.
fn Show.plan_ahead(edit self) {
  proved require @agenda.is_empty() and @act is not :fold(_, _)

  if @is_self_playing and not @is_press_waiting() {
    plan = director.carry_on(@sheet, edit @rng)
    @gust_voices.note_plan(plan, @sheet.voices())
    @agenda = plan.acts
  } else {
    @agenda = [director.listen(@sheet.outline())]
  }
}

fn Show.begin_planned_act(edit self) {
  (@act, @tick) = (@agenda.remove(0), 0)
  if @act is :unfold(_, _) { @sheet.unfold() }
  if @act == :blow_away and @drawing is none { @is_leaving = true }
  if @act is not :play(_) | :chord { @note_event() }
}

fn Show.note_event(edit self) { (@last_event, @last_switched) = (@act, none) }

fn Show.take_fresh_map(edit self, drawings: Drawings) {
  proved require plans.folds_none(@agenda) and plans.springs_none(@agenda)
  proved require @act == :blow_in
  claim @sheet == Sheet(@tune.part(:road)) and @gust_voices.due_at.is_empty() and not @is_leaving
  claim @act == :blow_in and @tick == old @tick and identical(@requests, old @requests)
  claim identical(@switches, old @switches)
  claim if old @is_leaving {
    @number == old @number % last_map + 1 and @drawing == drawings.latest.get(@number)
  } else {
    @number == old @number and @drawing == old @drawing
  }

  if @is_leaving {
    @number = @number % last_map + 1
    @drawing = drawings.latest.get(@number)
    @tune = arrange(@number, @drawing)
    @is_leaving = false
  }

  @sheet = Sheet(@tune.part(:road))
  @gust_voices = GustVoices()
  @rng = random.stream(@number, 1)
}
