import test_tabs { BrowserTab, css, wait }
import ./listener {
  Ear, comes_to, figures, fold_count, notes_shown, now, open_page, pitches_heard, press_all,
  strikes_heard, three_notes,
}
import ./onlooker { Eye }
import ./rules/paper { Paper }
import ./sound/speaker { Speaker }

with test_tabs, Speaker = Ear {}

fn is_framed(eye: Eye, column: Int, row: Int) -> Bool {
  at = eye.pixel_of(Cell { column, row })
  color = eye.tab.color_at(css("canvas"), at.x - 9.5, at.y)
  min(color.r, min(color.g, color.b)) > 240
}

test "the keys alone can draw" {
  set_time_limit(5m)
  tab = open_page(address: "/?map=314")
  tab.set_reduced_motion(true)
  tab.reload()
  eye = Eye(tab, Paper {})
  tab.press("d")
  expect notes_shown(tab) == "40 notes"
    and is_framed(eye, 0, 0)
    and tab.texts(css(".pitch")) == ["C2"]
  expect tab.is_checked("Draw") and not tab.is_checked("Self-playing") and tab.is_visible("Pause")

  // A digit before an arrow doesn't fold the map either.
  press_all(tab, "2 right right {"up ".repeat(8)}")
  expect tab.texts(css(".pitch")) == ["G4"]
  tab.press("b")
  expect notes_shown(tab) == "39 notes" and is_framed(eye, 2, 8) and not is_framed(eye, 0, 0)
  press_all(tab, "down down b")
  expect notes_shown(tab) == "40 notes" and tab.texts(css(".pitch")) == ["E♭4"]
  expect tab.address().starts_with("/?map=314&road=ghg")
  press_all(tab, "z z")
  expect notes_shown(tab) == "40 notes" and tab.address() == "/?map=314"
  expect fold_count(tab) == "0 folds" and tab.is_disabled("Undo")
}

test "Draw opens a folded map, and Clear and Restore leave the other voices alone" {
  set_time_limit(120s)
  tab = open_page(address: "/?map=2718&voices=3&folds=r32")
  tab.click("Draw")
  tab.click("Clear road")
  expect comes_to(tab, "0 folds, 32 beats, 40 notes")
  expect tab.address() == "/?map=2718&road={"x".repeat(64)}&voices=3"
  tab.click("Restore road")
  expect notes_shown(tab) == "84 notes" and tab.address() == "/?map=2718&voices=3"
  tab.click("Undo")
  expect notes_shown(tab) == "40 notes" and not tab.is_disabled("Undo")

  // Undo goes back only as far as when Draw came on.
  press_all(tab, "d d z")
  expect notes_shown(tab) == "40 notes" and tab.is_disabled("Undo")
}

test "a fold button, Gust, Next map and Self-playing each turn Draw off, and Pause doesn't" {
  set_time_limit(120s)
  tab = open_page()
  for label in ["Fold down", "Gust", "Next map", "Self-playing", "Pause"] {
    tab.click("Draw")
    expect tab.is_checked("Draw") and tab.is_visible("Clear road")
    tab.click(label)
    expect tab.is_checked("Draw") == (label == "Pause")
    expect tab.is_visible("Clear road") == (label == "Pause")
  }
}

test "a note that's cleared as it rings goes dark as it's damped, even in a pause" {
  set_time_limit(120s)
  tab = open_page(address: three_notes)
  tab.press("d")
  while tab.count(css(".lit")) == 0 { wait(125ms) }
  tab.click("Pause")
  tab.click("Clear road")
  expect notes_shown(tab) == "0 notes" and tab.count(css(".lit")) == 0
  expect pitches_heard() == [63, 84]
  expect Speaker.erase.calls.map(call => call.args.struck_at)
    == strikes_heard().map(strike => strike.at)
  expect Speaker.erase.calls.all(call => call.args.at <= now())
}

test "turning Draw off leaves the music playing, and the hands waiting" {
  set_time_limit(5m)
  tab = open_page(address: "/?map=314")
  tab.click("Draw")
  wait(1s)
  expect tab.is_visible("Undo")
  tab.click("Draw")
  wait(30s)
  expect tab.is_visible("Pause") and strikes_heard().any(strike => strike.at > now() - 1.0)
  expect figures(tab) == ["0 folds", "32 beats", "40 notes"]
  expect not tab.is_checked("Self-playing") and not tab.is_visible("Undo")
}
