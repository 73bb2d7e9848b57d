import test_tabs { css, wait }
import ./listener { Ear, comes_to, figures, notes_shown, open_page, pitches_heard, three_notes }
import ./onlooker { Eye }
import ./rules/paper { Paper }
import ./sound/speaker { Speaker }

with test_tabs, Speaker = Ear {}

fn open_cleared() -> Eye {
  tab = open_page(address: "/?map=314")
  tab.click("Draw")
  tab.click("Clear road")
  expect notes_shown(tab) == "0 notes"
  Eye(tab, Paper {})
}

fn open_three_notes() -> Eye {
  eye = open_cleared()
  for (column, row) in [(0, 6), (1, 15), (63, 8)] { eye.click(column, row) }
  expect notes_shown(eye.tab) == "3 notes" and eye.tab.address() == three_notes
  eye
}

test "three clicks make a road, which folds as a composed one does" {
  set_time_limit(5m)
  tab = open_three_notes().tab
  heard = pitches_heard().size
  tab.click("Fold to the left")
  tab.click("Fold down")
  expect not tab.is_checked("Draw") and comes_to(tab, "2 folds, 16 beats, 3 notes")
  wait(500ms)
  expect pitches_heard()[heard..] == [63, 67, 58] and tab.address() == "{three_notes}&folds=l32d10"
}

test "a click moves a note or removes it, and Undo and Restore bring it back" {
  set_time_limit(5m)
  eye = open_three_notes()
  tab = eye.tab
  eye.click(1, 3)
  expect notes_shown(tab) == "3 notes" and tab.address() == three_notes.replace("gp", "gd")
  expect tab.texts(css(".pitch")) == ["G3"]
  expect eye.voice_in_middle(Cell { column: 1, row: 3 }) == :road
  expect eye.voice_in_middle(Cell { column: 1, row: 15 }) is none
  eye.click(1, 3)
  expect notes_shown(tab) == "2 notes"
  for _ in 0..2 { tab.click("Undo") }
  expect notes_shown(tab) == "3 notes" and tab.address() == three_notes
  tab.click("Restore road")
  expect notes_shown(tab) == "40 notes" and tab.address() == "/?map=314"
  expect tab.texts(css(".pitch")) == ["C2"]
}

test "a drag in one move draws in every column and folds nothing, and one Undo takes it back" {
  set_time_limit(5m)
  eye = open_cleared()
  eye.press_through([(10, 2), (20, 12)])
  wait(2s)
  expect figures(eye.tab) == ["0 folds", "32 beats", "11 notes"]
  expect eye.tab.address() == "/?map=314&road={"x".repeat(10)}cdefghijklm{"x".repeat(43)}"
  eye.tab.click("Undo")
  expect notes_shown(eye.tab) == "0 notes"
}

test "nothing is drawn in the sky, until a drag comes onto the map" {
  set_time_limit(5m)
  eye = open_cleared()
  eye.click(-1, 5)
  eye.press_through([(5, 20), (30, 20)])
  expect notes_shown(eye.tab) == "0 notes"
  eye.press_through([(-5, 19), (-3, 4), (2, 4)])
  expect notes_shown(eye.tab) == "3 notes" and eye.tab.address().contains("road=eeex")
}

test "a finger taps though it wobbles, and drags until a second finger comes" {
  set_time_limit(5m)
  eye = open_cleared()
  tab = eye.tab
  at = eye.pixel_of(Cell { column: 32, row: 10 })
  tab.finger_down(css("canvas"), at.x - 6.0, at.y)
  tab.finger_move(css("canvas"), at.x - 10.0, at.y)
  tab.finger_up()
  expect notes_shown(tab) == "1 note" and tab.address().ends_with("xk{"x".repeat(31)}")

  tab.finger_down(css("canvas"), at.x, at.y)
  tab.finger_move(css("canvas"), at.x + 64.0, at.y)
  expect notes_shown(tab) == "5 notes" and tab.address().contains("xkx")
  tab.finger_down(css("canvas"), at.x - 200.0, at.y, finger: 2)
  tab.finger_move(css("canvas"), at.x + 128.0, at.y)
  tab.cancel_touch()
  expect notes_shown(tab) == "5 notes" and tab.address().contains("xkkkkkx")
}

test "a drag neither draws nor folds while the map is still opening" {
  set_time_limit(5m)
  eye = Eye(open_page(address: "{three_notes}&folds=l32"), Paper {})
  wait(125ms)
  eye.tab.click("Draw")
  eye.press_through([(50, 10), (15, 10)])
  wait(2500ms)
  expect eye.tab.address() == three_notes and eye.tab.is_checked("Draw")
}
