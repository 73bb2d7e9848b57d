import ./folding { Fold, Span }
import ./meddling { Meddling, make_move, scribble }
import ./paper { Paper }
import ./voices { Voices }

// The show as it is at the start of each act, until its first map has blown away.
fn story(take show: Show) -> List<Show> {
  var scenes = List<Show>()
  for _ in 0..3000 {
    if show.tick == 0 { scenes.push(show) }
    if show.act == :blow_away { return scenes }
    show.advance()
  }

  panic("the story never ends")
}

fn run(edit show: Show, ticks: Int) {
  for _ in 0..ticks { show.advance() }
}

// Up to two voices may blow in between loops, and each takes four ticks.
fn let_voices_join(edit show: Show) {
  for _ in 0..8 {
    if show.act is :join(_) { show.advance() }
  }
}

// What sounds in one whole loop from now.
fn one_loop(take show: Show) -> List<Note> {
  var heard = List<Note>()
  for _ in 0..show.sheet.outline().columns.size() {
    heard.append(show.sounding())
    show.advance()
  }

  heard
}

test "first you hear the road alone, from left to right" (number: MapNumber) {
  expect one_loop(Show(number)) == compose(number).part(:road)
}

test "every loop of the story sounds each note on the map once" {
  for scene in story(Show(each(1..=12))) {
    if scene.act is not :play(_) | :chord { continue }
    heard = one_loop(scene)
    expect heard.size == scene.sheet.notes.size and scene.sheet.notes.all(note => heard.has(note))
  }
}

test "two gusts each rip three creases, slap one back reversed, and bring a voice" {
  acts = story(Show(each(1..=40))).map(scene => scene.act)
  var joined = List<Act>()
  for at, act in acts {
    :fold(slap, :slapped) = act else continue
    [:unfold(a, :first_rip), :unfold(b, :second_rip), :unfold(c, :last_rip)] =
      acts[at - 3..at] else panic("a slap came without three rips")
    expect [a, b, c].has(slap.reversed())
    joined.push(acts[at + 2])
  }

  expect joined == [:join(:river), :join(:railway)]
}

test "it ends in one bass chord of every note, a lifted corner and the original tune" {
  number = each(1..=40)
  scenes = story(Show(number))
  at = scenes.find_where(scene => scene.act == :chord) else panic("there was no chord")
  expect scenes[at].sounding() == compose(number).notes
  expect scenes[at].sheet.outline().rows == Span { from: 0, to: 5 }
  expect scenes[at + 1].act == :lift_corner

  reprise = scenes[scenes.size - 2]
  expect reprise.sheet.is_flat()
  expect one_loop(reprise).filter(note => note.voice == :road) == compose(number).part(:road)
}

test "the last map is followed by the first, from its start" {
  var show = Show(last_map)
  show.ask(:next_map)
  run(edit show, 10)
  expect show.number == 1 and show.sheet == Show(1).sheet
  expect story(show).map(scene => scene.act) == story(Show(1)).map(scene => scene.act)
}

test "the hands leave alone a map that someone else has folded" {
  var show = Show(1)
  show.ask(:halve(:upright, :low))
  run(edit show, 500)
  expect show.sheet.folds == [Fold { axis: :upright, crease: 10, flap: :low }]
}

test "a map that's claimed during its finale doesn't blow away" {
  var show = Show(1)
  while show.act != :lift_corner { show.advance() }
  show.set_self_playing(false)
  run(edit show, 500)
  expect show.number == 1 and show.sheet.is_flat()
}

test "a fold that no longer fits when its turn comes is dropped" {
  fold = Fold { axis: :sideways, crease: 32, flap: :high }
  var show = Show(1)
  show.ask(:fold(fold))
  show.ask(:fold(fold))
  run(edit show, 40)
  expect show.sheet.folds == [fold]
}

test "Open flat is obeyed even after more presses than the show will queue" {
  var show = Show(1)
  for _ in 0..6 { show.ask(:halve(:sideways, :high)) }
  for _ in 0..6 { show.ask(:open_flat) }
  expect show.requests.size == 5
  run(edit show, 100)
  expect show.sheet == Show(1).sheet
}

test "the hands can finish the story after any meddling" (meddling: List<(Request, u8)>) {
  var show = Show(3)
  for (request, pause) in meddling {
    show.ask(request)
    run(edit show, Int(pause) % 20)
  }

  show.set_self_playing(false)
  run(edit show, 200)
  show.set_self_playing(true)
  last = story(show).first_where(scene => scene.act == :lift_corner) else panic("no finale")
  expect last.sheet.notes == last.tune.notes
  expect last.sheet.outline().rows == Span { from: 0, to: 5 }
  expect last.sheet.outline().columns.size() == 1
}

// Watches a show's acts, and does each of them to a paper map.
data Understudy {
  number: Int,
  voices: List<Voice> = [:road],
  paper: Paper = Paper {},
  // Each fold that has been made, with the paper as it was before.
  history: List<(Fold, Paper)> = [],
}

fn Understudy.perform(edit self, act: Act) {
  match act {
    :fold(fold, _) => {
      @history.push((fold, @paper))
      @paper = @paper.folded(fold)
    }
    :unfold(fold, _) => {
      (latest, earlier) = @history.pop() else panic("a flat map was unfolded")
      expect fold == latest
      @paper = earlier
    }
    :join(voice) => {
      expect not @voices.has(voice) and (voice == :river or @voices.has(:river))
      @voices.push(voice)
    }
    :blow_in => self = Understudy { number: if @number == 9999 { 1 } else { @number + 1 } }
    :play(_) | :chord => expect (act == :chord) == (@paper.covered().size == 1)
    :lift_corner | :blow_away => {}
  }
}

fn Understudy.switch(edit self, voice: Voice, is_on: Bool) {
  if is_on { @voices.push_unique(voice) } else { @voices.retain(other => other != voice) }
}

fn Understudy.follow(edit self, edit show: Show, ticks: Int) {
  for _ in 0..ticks {
    notes = @voices.flat_map(voice => show.tune.part(voice))
    covered = @paper.covered()
    playhead = covered[show.tick % covered.size]
    due: List<Note> = match show.act {
      :play(_) => notes.filter(note => @paper.place(note.home).column == playhead)
      :chord if show.tick == 0 => notes
      else => []
    }

    expect show.number == @number and show.sounding() == due
    expect due.all(note => show.sheet.place(note.home) == @paper.place(note.home))

    // Only a request may cut a loop short.
    has_more_to_play =
      show.act is :play(_) and playhead != covered.last() and show.requests.is_empty()
    show.advance()
    if has_more_to_play { expect show.tick > 0 }
    if show.tick == 0 { @perform(show.act) }
  }
}

test "after any meddling, each tick sounds what a paper map shows" (
  number: MapNumber,
  moves: Meddling,
) {
  var show = Show(number), understudy = Understudy { number }
  for (move, pause) in moves {
    make_move(edit show, move)
    if move is :switch(voice, is_on) { understudy.switch(voice, is_on) }
    understudy.follow(edit show, pause)
  }

  show.set_self_playing(true)
  understudy.follow(edit show, 800)
}

test "at any moment, Open flat soon has the original tune playing" (
  number: MapNumber,
  start: u16,
  moves: Meddling,
) {
  var show = Show(number)
  run(edit show, start % 800)
  for (move, pause) in moves {
    make_move(edit show, move)
    run(edit show, pause)
  }

  // This allows for five gusts that were asked for first, and then thirteen folds to open.
  show.ask(:open_flat)
  run(edit show, 5 * 16 + 13 * 2 + 2)
  expect show.sheet.is_flat()
  let_voices_join(edit show)
  expect show.act is :play(_)
  run(edit show, 64 - show.tick)
  let_voices_join(edit show)
  joined = Set.of(show.sheet.notes.map(note => note.voice)).keys()
  original = joined.flat_map(voice => compose(show.number).part(voice))
  expect one_loop(show) == original.sorted_by(note => note.home.column)
}

test "the hands tell the whole story with a drawn road, and then its map blows in again" {
  road = scribble(each(0..5))
  var show = Show(314)
  show.redraw(road)
  scenes = story(show)
  expect scenes.map(scene => scene.act) == story(Show(314)).map(scene => scene.act)
  expect scenes.all(scene => scene.sheet.part(:road) == road.notes())
  chord = scenes.first_where(scene => scene.act == :chord) else panic("there was no chord")
  expect chord.sounding().size == 40 + road.rows.count(row => row is not none)

  show = scenes[scenes.size - 1]
  run(edit show, 8)
  expect show.number == 314 and one_loop(show) == road.notes()
}

test "Next map leaves a drawing behind, and the finale leaves a road that was restored" {
  var show = Show(314)
  show.redraw(scribble(2))
  if each(true, false) { show.ask(:next_map) } else { show.redraw(composed_road(314)) }
  while show.act != :blow_in { show.advance() }
  expect show.number == 315 and show.drawing is none and show.sheet == Show(315).sheet
}

test "no meddling but Next map changes a drawn road, and opening flat plays it" (
  seed: u8,
  start: u16,
  moves: Meddling,
) {
  road = scribble(seed)
  var show = Show(314)
  show.redraw(road)
  run(edit show, start % 800)
  for (move, pause) in moves {
    if move != :next_map { make_move(edit show, move) }
    run(edit show, pause)
    expect show.sheet.part(:road) == road.notes()
  }

  show.ask(:open_flat)
  run(edit show, 5 * 16 + 13 * 2 + 2)
  let_voices_join(edit show)
  run(edit show, 64 - show.tick)
  let_voices_join(edit show)
  expect one_loop(show).filter(note => note.voice == :road) == road.notes()
}

test "a gust brings whichever voice is missing as it blows in, the river first" {
  (before, switches, expected): (Voices, List<(Accompaniment, Bool)>, List<Act>) = each(
    (:railway, [], [:join(:river)]),
    (:neither, [(:river, true)], [:join(:railway)]),
    (:neither, [(:river, true), (:river, false)], [:join(:river)]),
    (:neither, [(:railway, true)], [:join(:river)]),
    (:river, [(:river, false)], [:join(:river)]),
    (:river, [(:railway, true)], []),
    (:both, [(:river, false)], []),
  )
  var show = Show.open(Link(314, voices: before)), joined = List<Act>()
  show.ask(:gust)
  while show.last_event is not :fold(_, _) or show.act is not :play(_) { show.advance() }
  for (voice, is_on) in switches { make_move(edit show, :switch(voice, is_on)) }
  for _ in 0..200 {
    show.advance()
    if show.tick == 0 and show.act is :join(_) { joined.push(show.act) }
  }

  expect joined == expected and Set.of(show.sheet.notes).size == show.sheet.notes.size
}

test "whatever was switched, and whenever, the story ends in one bass chord of all three voices" (
  number: MapNumber,
  start: u16,
  moves: Meddling,
  off: Accompaniment,
) {
  var show = Show(number)
  run(edit show, start % 800)
  for (move, pause) in moves {
    make_move(edit show, move)
    run(edit show, pause)
  }

  show.set_self_playing(false)
  run(edit show, 200)
  show.switch(off, false)
  show.set_self_playing(true)
  last = story(show).first_where(scene => scene.act == :lift_corner) else panic("no finale")
  expect last.sheet.notes.sorted_by(note => Int(note.voice)) == compose(show.number).notes
  expect last.sheet.outline().rows == Span { from: 0, to: 5 }
  expect last.sheet.outline().columns.size() == 1
}

// The ticks at which voices join, if Gust is pressed at once and this every so many ticks after it.
fn joins_after_a_gust(take show: Show, presses: [Request], every_ticks: Int) -> List<Int> {
  var ticks = List<Int>()
  show.ask(:gust)
  for tick in 1..150 {
    show.advance()
    if show.tick == 0 and show.act is :join(_) { ticks.push(tick) }
    if tick % every_ticks == 0 and not presses.is_empty() {
      show.ask(presses[tick / every_ticks % presses.size])
    }
  }

  ticks
}

fn folded_in_half() -> Show {
  Show.open(Link.read(314, link.Query { folds: "l32" }) else panic("it was refused"))
}

// It waits for a beat, rips for 8 ticks, slaps for 2, and lets the 32 columns play.
test "a gust that's left alone brings its voice after one loop" {
  expect joins_after_a_gust(folded_in_half(), [], 1) == [44]
}

test "presses that never let a loop finish don't keep a gust's voice away, or hurry it" {
  presses: List<Request> = each([:unfold, :halve(:upright, :high)], [:gust])
  every_ticks = each(14..=30)
  first = joins_after_a_gust(folded_in_half(), presses, every_ticks).first() else 150
  expect 44 <= first <= 44 + every_ticks + 12
}

test "a press is answered on the next beat unless the map is moving, even as a voice joins" (
  moves: Meddling,
) {
  var show = folded_in_half()
  show.ask(:gust)
  for (move, pause) in moves {
    run(edit show, 2 * pause)
    if not show.act.moves_the_map() and show.requests.is_empty() {
      var pressed = copy show
      pressed.ask(:gust)
      run(edit pressed, 2)
      expect pressed.act.moves_the_map()
    }

    make_move(edit show, move)
  }
}
