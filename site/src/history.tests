// Drawings that are left behind, and found again by Next map, Back and Forward.
import test_tabs { BrowserTab, becomes_true, css, wait }
import ./listener { Ear, figures, notes_shown, open_page }
import ./onlooker { Eye }
import ./rules/folding { Cell }
import ./rules/paper { Paper }
import ./sound/speaker { Speaker }

with test_tabs, Speaker = Ear {}

const one_note = "/?map=314&road=g{"x".repeat(63)}"
const two_notes = "/?map=315&road=gxj{"x".repeat(61)}"

fn draw_afresh(tab: BrowserTab, cells: [(Int, Int)]) {
  tab.click("Draw")
  tab.click("Clear road")
  expect notes_shown(tab) == "0 notes"
  for (column, row) in cells {
    at = Eye(tab, Paper {}).pixel_of(Cell { column, row })
    tab.point_at(css("canvas"), at.x, at.y)
    tab.pointer_down()
    tab.pointer_up()
  }
}

fn showing(tab: BrowserTab) -> (Text, Text) { (figures(tab)[2], tab.address()) }

// This gives the notes that the map has in its first frame, and waits for it to come to rest.
fn go_to_next_map(tab: BrowserTab, number: Int) -> (Text, Text) {
  tab.click("Next map")
  expect becomes_true(3s, () => tab.is_visible("Map No. {number}"))
  at_first = showing(tab)
  wait(1s)
  expect showing(tab) == at_first
  at_first
}

test "a map blows in with the road that it was left with, whether drawn or restored" {
  set_time_limit(5m)
  tab = open_page(address: "/?map=314")
  draw_afresh(tab, [(0, 6)])
  expect notes_shown(tab) == "1 note" and go_to_next_map(tab, 315) == ("41 notes", "/?map=315")
  draw_afresh(tab, [(0, 6), (2, 9)])
  expect notes_shown(tab) == "2 notes"
  tab.back()
  expect showing(tab) == ("1 note", one_note)
  expect go_to_next_map(tab, 315) == ("2 notes", two_notes)
  tab.back()
  expect showing(tab) == ("1 note", one_note)

  _ = go_to_next_map(tab, 315)
  for label in ["Draw", "Restore road"] { tab.click(label) }
  tab.back()
  expect go_to_next_map(tab, 315) == ("41 notes", "/?map=315")
}
