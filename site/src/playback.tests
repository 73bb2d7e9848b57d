// These hold what reaches the speaker against the pixels of the canvas.
import random
import test_tabs { BrowserTab, becomes_true, css, wait }
import ./listener {
  Ear, figures, fold_count, now, open_page, pitches_heard, press_all, strikes_heard,
}
import ./onlooker { Eye }
import ./rules/beads { Bead }
import ./rules/creases { folds_of }
import ./rules/folding { Axis, Cell, Fold, Side, whole_table }
import ./rules/paper { Paper, pitch_in_c }
import ./rules/tune { compose }
import ./rules/voices { Voice }

with test_tabs, Speaker = Ear {}

// A map, the keys that fold it, and the folds that those should make. If it has all the voices, two
// gusts bring them in first.
data Case { number: Int, has_all_voices: Bool = true, keys: Text, folds: List<Fold> }

fn sideways(crease: Int, flap: Side) -> Fold { Fold { axis: :sideways, crease, flap } }
fn upright(crease: Int, flap: Side) -> Fold { Fold { axis: :upright, crease, flap } }

const road_in_quarters = Case {
  number: 1,
  has_all_voices: false,
  keys: "left down",
  folds: [sideways(32, :high), upright(10, :high)],
}

const in_the_treble = Case {
  number: 7,
  keys: "right right up",
  folds: [sideways(32, :low), sideways(48, :low), upright(10, :low)],
}

const botched = Case {
  number: 314,
  keys: "drag left down down",
  folds: [sideways(40, :high), sideways(24, :high), upright(10, :high), upright(5, :high)],
}

const one_panel = Case {
  number: 9999,
  keys: "down down left left left",
  folds: [
    upright(10, :high), upright(5, :high), sideways(32, :high), sideways(16, :high),
    sideways(8, :high),
  ],
}

const one_column = Case {
  ..one_panel,
  keys: one_panel.keys + " left left left",
  folds: one_panel.folds + [sideways(4, :high), sideways(2, :high), sideways(1, :high)],
}

fn open_flat(case: Case) -> BrowserTab {
  tab = open_page(address: "/?map={case.number}")
  tab.set_reduced_motion(true)
  tab.reload()
  if case.has_all_voices {
    for voice in ["river", "railway"] {
      tab.press("g")
      expect becomes_true(20s, () => tab.count(css(".voice-{voice} circle")) > 0)
    }

    tab.press("o")
    wait(3s)
  }

  tab
}

fn open_folded(case: Case) -> Eye {
  tab = open_flat(case)
  for made, key in case.keys.words().list() {
    if key == "drag" { drag_in_three_panels(tab) } else { tab.press(key) }
    expect becomes_true(5s, () => fold_count(tab) == (made + 1).with_noun("fold", "folds"))
  }

  // The camera has to settle.
  wait(2500ms)
  Eye(tab, Paper.after(case.folds))
}

fn drag_in_three_panels(tab: BrowserTab) {
  tab.point_at(css("canvas"), 1140.0, 300.0)
  tab.pointer_down()
  tab.point_at(css("canvas"), 396.0, 300.0)
  tab.pointer_up()
}

// Where each note of the tune should be.
fn folded_tune(case: Case) -> List<Bead> {
  paper = Paper.after(case.folds)
  compose(case.number).notes
    .filter(note => case.has_all_voices or note.voice == :road)
    .map(note => Bead { voice: note.voice, cell: paper.place(note.home) })
}

fn row_of(pitch: Int, case: Case) -> Int {
  in_c = pitch - compose(case.number).transposition
  List.filled_by(20, pitch_in_c).find(in_c) else panic("no row has that pitch")
}

// A tone's pitch gives its row, and its place between the ears gives its column.
fn beads_heard(case: Case, from: F64, to: F64) -> List<Bead> {
  columns = Paper.after(case.folds).covered()
  strikes_heard().filter(strike => from < strike.at <= to).map(strike => {
    :tone(voice, pitch) = strike.sound else panic("something other than a note was heard")
    column = columns[((strike.pan + 0.5) * F64(columns.size)).to_int_clamped()]
    Bead { voice, cell: Cell { column, row: row_of(pitch, case) } }
  })
}

test "the beads that are drawn, the notes that are heard and the folded tune are the same" {
  set_time_limit(10m)
  case = each(road_in_quarters, in_the_treble, botched, one_panel)
  eye = open_folded(case)
  start = now()
  wait(6500ms)
  eye.tab.click("Pause")
  wait(1s)
  expect Set.of(eye.unlit_beads()) == Set.of(folded_tune(case))
  expect Set.of(beads_heard(case, start, now())) == Set.of(folded_tune(case))
}

test "each bead lights in the frame in which it sounds, and not in the one before" {
  set_time_limit(10m)
  case = each(road_in_quarters, in_the_treble)
  eye = open_folded(case)
  var checked = List<Voice>()
  for _ in 0..24 {
    before = now()
    for bead in beads_heard(case, before, before + 1.0) { expect not eye.is_lit(bead.cell) }
    wait(125ms)
    for bead in beads_heard(case, before, now()) {
      expect eye.is_lit(bead.cell)
      checked.push(bead.voice)
    }
  }

  expect checked.size >= 15 and folded_tune(case).all(bead => checked.has(bead.voice))
}

test "the chord has a pipe of the organ for each bead that's drawn, and lights them all" {
  set_time_limit(5m)
  eye = open_folded(one_column)
  earlier = strikes_heard().size
  while strikes_heard().size == earlier { wait(125ms) }
  eye.tab.click("Pause")
  wait(250ms)
  expect folded_tune(one_column).all(bead => eye.is_lit(bead.cell))

  wait(3s)
  drawn = eye.unlit_beads()
  rows_heard = strikes_heard()[earlier..].map(strike => {
    :organ(pitch) = strike.sound else panic("something other than the organ was heard")
    row_of(pitch, one_column)
  })

  expect Set.of(drawn) == Set.of(folded_tune(one_column))
  expect rows_heard.sorted() == drawn.map(bead => bead.cell.row).sorted()
}

test "a flap keeps its beads until it lands" {
  set_time_limit(5m)
  case = Case { number: 7, keys: "left", folds: [sideways(32, :high)] }
  tab = open_flat(case)
  earlier = strikes_heard().size
  tab.press(case.keys)

  // A pause once the landing has been scored holds the flap at the very end of its swing.
  while not strikes_heard()[earlier..].any(strike => strike.sound == :noise(:pat)) { wait(125ms) }
  tab.click("Pause")
  wait(1s)
  expect fold_count(tab) == "0 folds"
  eye = Eye(tab, Paper {})
  for note in compose(case.number).notes {
    Cell { column, row } = note.home
    if column >= 32 {
      expect eye.voice_in_middle(Cell { column: 63 - column, row }) == note.voice
    }
  }
}

test "a bead of twice the notes is drawn larger" {
  set_time_limit(5m)
  case = Case { ..one_panel, has_all_voices: false }
  eye = open_folded(case)
  eye.tab.click("Pause")
  wait(1s)
  notes = folded_tune(case)
  beads = eye.unlit_beads().map(bead => (notes.count(note => note == bead), eye.width_of(bead)))
  expect beads.any(((count, _)) => count == 1) and beads.any(((count, _)) => count > 1)
  for (count, width) in beads {
    expect beads.all(((other_count, other_width)) => count < 2 * other_count or width > other_width)
  }
}

test "a note that's already on its way at a pause still lights, in its place on the inset" {
  tab = open_page()
  tab.click("Play")
  while pitches_heard().size < 2 { wait(125ms) }
  tab.click("Pause")
  wait(250ms)

  // The second note is in column 2 and row 6.
  expect tab.attribute(css(".lit"), "cx") == "19" and tab.attribute(css(".lit"), "cy") == "43"
}

test "nothing is played while the tab is hidden, and nothing is skipped" {
  tab = open_page()
  tab.click("Play")
  wait(400ms)
  tab.hide()
  wait(1m)
  expect pitches_heard() == [62, 62]
  tab.show()
  wait(1s)
  expect pitches_heard().starts_with([62, 62, 64, 66, 69]) and pitches_heard().size < 9
}

test "slow headphones get their notes early enough" with Speaker = Ear { latency: 0.3 } {
  tab = open_page()
  tab.click("Play")
  while pitches_heard().is_empty() { wait(125ms) }
  expect strikes_heard()[0].at >= now() + 0.3
}

test "if the speaker never comes on, the piece plays in silence"
    with Speaker = Ear { latency: none } {
  set_time_limit(120s)
  tab = open_page()
  tab.click("Play")
  wait(2500ms)
  expect tab.count(css(".lit")) > 0 and strikes_heard().is_empty()
}

test "a chord that died away while the tab was hidden isn't lit when it comes back" {
  set_time_limit(120s)
  tab = open_page()
  for _ in 0..6 {
    tab.press("left")
    wait(1s)
  }

  expect tab.count(css(".lit")) == 44
  tab.hide()
  wait(10s)
  tab.show()
  wait(250ms)
  expect tab.count(css(".lit")) == 0
}

// A note that has been sent sounds by the real clock, whether or not any frame comes.
test "however long the frames stop for, the lit notes are those that were just heard" {
  set_time_limit(120s)
  var rng = random.new(each(1..=3)), heard = List<(Int, MonotonicTime)>()
  tab = open_page()
  tab.click("Play")
  for _ in 0..40 {
    if rng.chance(0.4) {
      tab.hide()
      wait(125ms * (1 << rng.below(8)))
      tab.show()
    }

    wait(125ms)
    for strike in strikes_heard()[heard.size..] {
      column = ((strike.pan + 0.5) * 64.0).to_int_clamped()
      ahead = Duration.from_float_seconds(strike.at - now()) else panic("a strike has a time")
      heard.push((column, Clock.monotonic() + ahead))
    }

    // The inset shows the bright start of each note.
    fresh = heard.filter(((_, at)) => 0s <= Clock.monotonic() - at < 300ms)
    expect tab.count(css(".lit")) == fresh.size
    for (column, _) in fresh { expect tab.count(css(".lit[cx='{7 + 6 * column}']")) == 1 }
  }

  expect heard.size >= 15
}

// The keys for a fold of the map that covers columns 24 to 64, and rows 5 to 20.
fn keys_for(fold: Fold) -> Text {
  match (fold.axis, fold.flap) {
    (:sideways, :high) => "{(64 - fold.crease) / 8} left"
    (:sideways, :low) => "{(fold.crease - 24) / 8} right"
    (:upright, :high) => "{(20 - fold.crease) / 5} down"
    (:upright, :low) => "{(fold.crease - 5) / 5} up"
  }
}

test "the keys can make each fold that a drag has to choose from" {
  set_time_limit(120s)
  (first, second) = (sideways(24, :low), upright(5, :low))
  outline = whole_table.after(first).after(second)
  choices = folds_of(outline, each(Axis.sideways, :upright), each(Side.low, :high))
  fold = choices[each(0..choices.size)]
  keys = "3 right 1 up {keys_for(fold)}"
  case = Case { number: 1, has_all_voices: false, keys, folds: [first, second, fold] }

  tab = open_page()
  press_all(tab, case.keys)
  expect becomes_true(6s, () => fold_count(tab) == "3 folds")
  start = now()
  wait(1500ms)
  heard = beads_heard(case, start, now())
  expect heard.size >= 4 and heard.all(bead => folded_tune(case).has(bead))
  expect figures(tab)[1] == "{Paper.after(case.folds).covered().size / 2} beats"
}
