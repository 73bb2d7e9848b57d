// These hold what reaches the speaker against the pixels of the canvas.
import test_tabs { BrowserTab, TestColor, css, wait }
import ./glass/geometry { center_of, point, rect_of }
import ./listener { Ear, now, open_page, pitches_heard, strikes_heard }
import ./picture/camera { Camera }
import ./rules/folding { Cell, Outline, Span }
import ./rules/tune { compose }

with test_tabs, Speaker = Ear {}

// What's left after a fold to the left and a fold down, and the pitches of its rows on map 1.
const quarter = Outline { columns: Span { from: 0, to: 32 }, rows: Span { from: 0, to: 10 } }
const row_pitches = [35, 42, 50, 54, 57, 59, 62, 64, 66, 69]

fn open_in_quarters() -> (BrowserTab, Camera) {
  tab = open_page()
  tab.set_reduced_motion(true)
  tab.reload()
  tab.press("left")
  tab.press("down")
  wait(5s)
  canvas = tab.bounding_box(css("canvas"))
  (tab, Camera(rect_of(quarter), point(canvas.width, canvas.height)))
}

fn color_of(tab: BrowserTab, camera: Camera, cell: Cell) -> TestColor {
  at = camera.to_screen(center_of(cell))
  tab.color_at(css("canvas"), at.x, at.y)
}

fn is_unlit_bead(color: TestColor) -> Bool { color.r > 235 and color.g < 70 and color.b < 90 }
fn is_lit_bead(color: TestColor) -> Bool { min(color.r, min(color.g, color.b)) > 240 }

// A tone's pitch gives its row, and its place between the ears gives its column.
fn cells_heard(from: F64, to: F64) -> List<Cell> {
  strikes_heard().filter(strike => from < strike.at <= to).map(strike => {
    :tone(_, pitch) = strike.sound else panic("something other than a note was heard")
    column = ((strike.pan + 0.5) * 32.0).to_int_clamped()
    Cell { column, row: row_pitches.find(pitch) else panic("no row has that pitch") }
  })
}

test "the beads that are drawn, the notes that are heard and the folded tune are the same" {
  set_time_limit(180s)
  (tab, camera) = open_in_quarters()
  start = now()
  wait(6500ms)
  tab.click("Pause")
  wait(1s)

  folded = compose(1).part(:road).map(note => {
    Cell { column, row } = note.home
    Cell { column: min(column, 63 - column), row: min(row, 19 - row) }
  })

  cells = List.filled_by(320, i => Cell { column: i % 32, row: i / 32 })
  expect Set.of(cells.filter(cell => is_unlit_bead(color_of(tab, camera, cell)))) == Set.of(folded)
  expect Set.of(cells_heard(start, now())) == Set.of(folded)
}

test "each bead lights in the frame in which it sounds, and not in the one before" {
  set_time_limit(180s)
  (tab, camera) = open_in_quarters()
  var checked = 0
  for _ in 0..24 {
    before = now()
    for cell in cells_heard(before, before + 1.0) {
      expect not is_lit_bead(color_of(tab, camera, cell))
    }

    wait(125ms)
    for cell in cells_heard(before, now()) {
      expect is_lit_bead(color_of(tab, camera, cell))
      checked += 1
    }
  }

  expect checked >= 15
}

test "a note that's already on its way at a pause still lights, in its place on the inset" {
  tab = open_page()
  tab.click("Play")
  while pitches_heard().size < 2 { wait(125ms) }
  tab.click("Pause")
  wait(250ms)

  // The second note is in column 2 and row 6.
  expect tab.attribute(css(".lit"), "cx") == "19" and tab.attribute(css(".lit"), "cy") == "43"
}

test "nothing is played while the tab is hidden, and nothing is skipped" {
  tab = open_page()
  tab.click("Play")
  wait(400ms)
  tab.hide()
  wait(1m)
  expect pitches_heard() == [62, 62]
  tab.show()
  wait(1s)
  expect pitches_heard().starts_with([62, 62, 64, 66, 69]) and pitches_heard().size < 9
}

test "slow headphones get their notes early enough" with Speaker = Ear { latency: 0.3 } {
  tab = open_page()
  tab.click("Play")
  while pitches_heard().is_empty() { wait(125ms) }
  expect strikes_heard()[0].at >= now() + 0.3
}

test "if the speaker never comes on, the piece plays in silence"
    with Speaker = Ear { latency: none } {
  set_time_limit(120s)
  tab = open_page()
  tab.click("Play")
  wait(2500ms)
  expect tab.count(css(".lit")) > 0 and strikes_heard().is_empty()
}
