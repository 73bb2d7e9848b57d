// The River and Railway switches.
import test_tabs { BrowserTab, becomes_true, css, role, wait }
import ./listener {
  Ear, comes_to, figures, note_count, notes_shown, now, open_page, press_all, strikes_heard,
  switched_on,
}
import ./onlooker { Eye }
import ./rules/folding { Cell, Fold }
import ./rules/paper { Paper }
import ./sound/score { Sound }
import ./sound/speaker { Speaker }

with test_tabs, Speaker = Ear {}

// A switch has this long to take effect.
const soon = 1s

test "each switch lays its voice on the map and takes it off, and the address keeps up" {
  set_time_limit(120s)
  tab = open_page(address: "/?map=314")
  expect switched_on(tab) == "Self-playing" and note_count(tab) == "40 notes"
  for (label, on, notes, voices, caption) in [
    ("River", "River", 56, "&voices=2", "The river joins in."),
    ("Railway", "River Railway", 80, "&voices=3", "The railway joins in."),
    ("Railway", "River", 56, "&voices=2", "The railway is closed."),
    ("River", "", 40, "", "The river runs dry."),
    ("Railway", "Railway", 64, "&voices=railway", "The railway joins in."),
  ] {
    tab.click(label)
    expect switched_on(tab) == on and tab.is_visible("Pause")
    expect comes_to(tab, "0 folds, 32 beats, {notes} notes", within: soon)
      and switched_on(tab) == on
    expect tab.address() == "/?map=314{voices}" and tab.texts(role(:status)) == [caption]
  }

  tab.reload()
  expect switched_on(tab) == "Railway" and note_count(tab) == "64 notes"
  tab.click("Play")
  expect tab.texts(role(:status)) == ["Just as it was left."]
}

// What's struck when the playhead next comes to column 3 of 32.
fn column_three(tab: BrowserTab) -> List<Sound> {
  from = now() + 0.25
  expect becomes_true(8s, () => not struck_in_column_three(from).is_empty())
  struck_in_column_three(from)
}

fn struck_in_column_three(from: F64) -> List<Sound> {
  strikes_heard()
    .filter(strike => strike.at > from and strike.pan == 3.5 / 32.0 - 0.5)
    .map(strike => strike.sound)
}

test "R and T lay their voices on a folded map, folded with the rest" {
  set_time_limit(5m)
  (g4, c4, e_flat3) = (Sound.tone(:road, 67), Sound.tone(:river, 60), Sound.tone(:railway, 51))
  tab = open_page(address: "/?map=314&folds=l32d10")
  tab.click("Play")
  expect column_three(tab) == [g4]
  tab.press("r")
  expect comes_to(tab, "2 folds, 16 beats, 56 notes", within: soon)
    and column_three(tab) == [g4, c4]
  tab.press("t")
  expect comes_to(tab, "2 folds, 16 beats, 80 notes", within: soon)
    and column_three(tab) == [g4, c4, e_flat3]
}

test "a railway that's switched off leaves the inset, and stays off as the map opens" {
  set_time_limit(120s)
  tab = open_page(address: "/?map=2718&voices=3&folds=r32")
  expect switched_on(tab) == "River Railway" and note_count(tab) == "84 notes"
  tab.press("t")
  expect comes_to(tab, "1 fold, 16 beats, 60 notes", within: soon)
  expect tab.count(css(".voice-railway circle")) == 0
  expect tab.attribute(css(".voice-railway polyline"), "points") == ""
  tab.click("Open flat")
  expect comes_to(tab, "0 folds, 32 beats, 60 notes") and switched_on(tab) == "River"
  tab.press("t")
  expect comes_to(tab, "0 folds, 32 beats, 84 notes") and switched_on(tab) == "River Railway"
  expect tab.count(css(".voice-railway circle")) == 24
}

// The pixels along the middle of each row, once nothing is lit.
fn glass_of(tab: BrowserTab) -> List<test_tabs.TestColor> {
  wait(1s)
  eye = Eye(tab, Paper.after([Fold { axis: :sideways, crease: 32, flap: :low }]))
  List.filled_by(5 * 24, i => {
    at = eye.pixel_of(Cell { column: 40 + i % 24, row: i / 24 })
    tab.color_at(css("canvas"), at.x, at.y)
  })
}

test "a railway that's switched off leaves no bead and no route on the glass" {
  set_time_limit(5m)
  tab = open_page(address: "/?map=2718&voices=2&folds=r32")
  tab.set_reduced_motion(true)
  tab.reload()
  without = glass_of(tab)
  tab.visit("/?map=2718&voices=3&folds=r32")
  tab.set_frame_rate(8)
  expect glass_of(tab) != without

  // A pause doesn't hold the change up.
  press_all(tab, "t p")
  expect glass_of(tab) == without
}

test "a switch leaves Draw on, and Undo doesn't take it back" {
  set_time_limit(120s)
  tab = open_page(address: "/?map=314")
  for label in ["Draw", "Clear road", "River"] { tab.click(label) }
  expect comes_to(tab, "0 folds, 32 beats, 16 notes", within: soon)
    and switched_on(tab) == "Draw River"
  Eye(tab, Paper {}).click(0, 6)
  expect notes_shown(tab) == "17 notes"
  tab.click("Undo")
  expect notes_shown(tab) == "16 notes"
  tab.click("Undo")
  expect notes_shown(tab) == "56 notes" and switched_on(tab) == "Draw River"
  expect tab.is_disabled("Undo")

  // The keys work while Draw is on, and while a switch has the focus.
  tab.press_in("River", "t")
  expect comes_to(tab, "0 folds, 32 beats, 80 notes", within: soon)
    and switched_on(tab) == "Draw River Railway"
}

test "a gust blows in a river that was switched off, and its switch comes on just then" {
  set_time_limit(120s)
  tab = open_page(address: "/?map=314&voices=2&folds=l32")
  tab.click("River")
  expect comes_to(tab, "1 fold, 16 beats, 40 notes", within: soon)
  tab.click("Gust")
  expect becomes_true(12s, () => tab.is_checked("River") or note_count(tab) != "40 notes")
  expect switched_on(tab) == "River" and note_count(tab) == "56 notes"
  expect tab.has_text(role(:status), "A river blows in")
}

test "the hands bring back a railway that was switched off, and the next map has neither voice" {
  set_time_limit(10m)
  tab = open_page(address: "/?map=314&voices=3&folds=l32")
  tab.click("Railway")
  expect comes_to(tab, "1 fold, 16 beats, 56 notes", within: soon)
  tab.click("Self-playing")
  expect becomes_true(60s, () => tab.has_text(role(:status), "of course, the railway"))
  expect switched_on(tab) == "Self-playing River Railway"
  expect becomes_true(60s, () => figures(tab)[1..] == ["1 chord", "80 notes"])
  expect becomes_true(40s, () => tab.is_visible("Map No. 315"))
  expect switched_on(tab) == "Self-playing" and note_count(tab) == "41 notes"
}

test "a switch that's pressed as a corner lifts lets the map spring flat, but not blow away" {
  set_time_limit(10m)
  tab = open_page(address: "/?map=314&voices=3&folds=l32d10l16d5l8l4l2l1")
  for label in ["Self-playing", "Play"] { tab.click(label) }
  expect becomes_true(12s, () => tab.texts(role(:status)) == ["A corner begins to lift."])
  tab.press("t")
  for pause in [15s, 25s] {
    wait(pause)
    expect figures(tab) == ["0 folds", "32 beats", "56 notes"] and switched_on(tab) == "River"
    expect tab.address() == "/?map=314&voices=2"
  }
}
