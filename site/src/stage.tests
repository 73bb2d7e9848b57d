import test_tabs { BrowserTab, css, role, wait }
import ./listener { Ear, figures, open_page }
import ./onlooker { Eye }
import ./rules/folding { Cell }
import ./rules/paper { Paper }
import ./sound/speaker { Speaker }

with test_tabs, Speaker = Ear {}

// The flat map runs from x = 128 to 1152, so each of its panels is 128 pixels wide.
fn drag_through(tab: BrowserTab, stops: [(F64, F64)]) {
  for i, (x, y) in stops {
    tab.point_at(css("canvas"), x, y)
    if i == 0 { tab.pointer_down() }
    wait(250ms)
  }
}

test "dragging the edge in by four panels marks a flap of two, and folds it over" {
  set_time_limit(120s)
  tab = open_page()
  drag_through(tab, [(1140.0, 300.0), (650.0, 310.0)])

  // The lead between two panels is black, unless the flap's veil is over it.
  expect tab.color_at(css("canvas"), 1024.0, 500.0).r > 90
  expect tab.color_at(css("canvas"), 768.0, 500.0).r < 40
  tab.pointer_up()
  wait(3s)
  expect figures(tab) == ["1 fold", "24 beats", "44 notes"]
  expect tab.has_text(role(:status), "That wasn't the middle.")
}

test "dragging upward folds the bottom over the top" {
  set_time_limit(120s)
  tab = open_page()
  drag_through(tab, [(600.0, 520.0), (620.0, 90.0)])
  tab.pointer_up()
  wait(1s)
  expect tab.has_text(role(:status), "Bottom to top.")
}

test "a drag that goes back to its start only starts the music, as a click does" {
  set_time_limit(120s)
  tab = open_page()
  drag_through(tab, [(1140.0, 300.0), (650.0, 310.0), (1135.0, 300.0)])
  tab.pointer_up()
  wait(1s)
  expect tab.texts(role(:status)) == ["First, the road."] and tab.is_checked("Self-playing")
}

test "a touch that's interrupted folds nothing, and the next one works" {
  set_time_limit(120s)
  tab = open_page()
  wait(250ms)
  tab.finger_down(css("canvas"), 1100.0, 300.0)
  tab.finger_move(css("canvas"), 200.0, 300.0)
  tab.cancel_touch()
  expect tab.is_visible("Play")

  tab.finger_down(css("canvas"), 1100.0, 300.0)
  tab.finger_move(css("canvas"), 200.0, 300.0)
  tab.finger_up()
  wait(2s)
  expect figures(tab) == ["1 fold", "16 beats", "44 notes"]
}

test "the low pitch names have a dark ground, though the left arm passes behind them" {
  set_time_limit(120s)
  eye = Eye(open_page(), Paper {})
  wait(250ms)
  for row in 0..6 {
    ground = eye.tab.color_at(css("canvas"), 13.0, eye.pixel_of(Cell { column: 0, row }).y)
    expect (ground.r, ground.g, ground.b, ground.a) == (21, 16, 31, 255)
  }
}
