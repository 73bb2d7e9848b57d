import random
import test_tabs { BrowserTab, becomes_true, css, role, wait }
import ./commands { Command }
import ./listener { Ear, comes_to, figures, fold_count, open_page, pitches_heard, press_all }
import ./rules/director { can_grant }
import ./rules/show { Show }
import ./sound/speaker { Speaker }

with test_tabs, Speaker = Ear {}

test "folding down turns the tune over, and opening it flat brings it back" {
  set_time_limit(120s)
  tab = open_page()
  expect tab.is_disabled("Open flat") and tab.is_disabled("Unfold")
  tab.click("Fold down")
  tab.click("Fold down")
  expect comes_to(tab, "2 folds, 32 beats, 44 notes")
  expect tab.is_disabled("Fold down") and tab.is_disabled("Fold up")
  wait(1s)

  // The road's first note gets out before the fold. Then D4 D4 E4 F♯4 is F♯3 F♯3 D3 F♯2.
  expect pitches_heard().starts_with([62, 54, 54, 50, 42])
  tab.click("Open flat")
  expect comes_to(tab, "1 fold, 32 beats, 44 notes")
  already_heard = pitches_heard().size
  wait(2s)
  expect pitches_heard()[already_heard..].starts_with([62, 62, 64, 66])
  expect tab.texts(role(:status)) == ["Flat again, and every note is back where it began."]
}

test "the keys fold the map, and the hands wait until it's given back" {
  set_time_limit(120s)
  tab = open_page()
  for _ in 0..3 { tab.press("right") }
  expect not tab.is_checked("Self-playing")
  expect comes_to(tab, "3 folds, 4 beats, 44 notes")
  wait(6s)
  expect fold_count(tab) == "3 folds"
  tab.click("Self-playing")
  expect comes_to(tab, "4 folds, 4 beats, 44 notes")
  tab.press("u")
  expect comes_to(tab, "3 folds, 4 beats, 44 notes")
}

test "a gust brings the river, and leaves the hands in charge" {
  set_time_limit(120s)
  tab = open_page()
  tab.click("Gust")
  expect comes_to(tab, "1 fold, 32 beats, 44 notes")
  expect comes_to(tab, "1 fold, 32 beats, 60 notes")
  expect tab.count(css(".voice-river circle")) == 16 and tab.is_checked("Self-playing")
}

test "the arrow keys move the volume slider, and don't fold the map from there" {
  tab = open_page()
  tab.press_in("Volume", "left")
  expect tab.value("Volume") == "89" and tab.is_visible("Play")
}

test "the legend lists the keys, which do nothing while it's open" {
  tab = open_page()
  tab.click("Legend")
  expect tab.has_text(role(:dialog), "Play or pause")
  for words in [
    "Drawing your own road",
    "Put or remove a note",
    "Keeping it in a link",
    "River on or off",
    "Railway on or off",
  ] {
    expect tab.has_text(role(:dialog), words)
  }

  expect tab.bounding_box(css("h2")).y > 0.0
  tab.press("p")
  tab.click("Close")
  expect tab.is_visible("Play") and not tab.is_visible(role(:dialog))
  tab.press("p")
  expect tab.is_visible("Pause")
}

test "a chord that's unfolded stops sounding and shining at once" {
  set_time_limit(120s)
  tab = open_page()
  for _ in 0..4 { tab.press("left") }
  expect comes_to(tab, "3 folds, 4 beats, 44 notes")
  for _ in 0..2 { tab.press("left") }
  expect comes_to(tab, "6 folds, 1 chord, 44 notes")
  expect tab.count(css(".lit")) == 44 and Speaker.damp_notes.calls.size == 6
  tab.click("Unfold")
  expect comes_to(tab, "5 folds, 1 beat, 44 notes")
  expect tab.count(css(".lit")) == 0 and Speaker.damp_notes.calls.size == 7
}

test "a key whose button is disabled doesn't take the map from the hands" {
  tab = open_page()
  tab.press("u")
  expect tab.is_checked("Self-playing") and tab.is_visible("Play")
}

test "Open flat is obeyed while the first fold is still in the air" {
  set_time_limit(120s)
  tab = open_page()
  for _ in 0..2 { tab.press("left") }
  wait(750ms)
  tab.press("o")
  wait(4s)
  expect figures(tab) == ["0 folds", "32 beats", "44 notes"]
}

// No more than four presses may wait their turn. Loading a page is slow, so this draws only a few
// sets of them.
test "hasty presses leave the same buttons on offer as patient ones do" {
  set_time_limit(120s)
  var rng = random.new(each(1..=20)), patient = Show(1)
  patient.set_self_playing(false)
  tab = open_page()
  for _ in 0..4 {
    pressed = Command.all[rng.below(Command.all.size)]
    tab.press(pressed.keys)
    wait(125ms * rng.below(4))
    if pressed.request is some(request) { patient.ask(request) }
    for _ in 0..20 { patient.advance() }

    for command in Command.all {
      request = command.request else continue
      expect tab.is_disabled(command.label) == not can_grant(request, patient.sheet)
    }
  }
}

test "the keys can fold two panels over, as a drag can" {
  set_time_limit(120s)
  tab = open_page()
  press_all(tab, "2 left")
  wait(3s)
  expect figures(tab) == ["1 fold", "24 beats", "44 notes"]
}

test "a digit waits a second and a half for its arrow" {
  set_time_limit(120s)
  (pause, beats) = each((1400ms, "24 beats"), (1600ms, "16 beats"))
  tab = open_page()
  tab.press("2")
  wait(pause)
  tab.press("left")
  expect comes_to(tab, "1 fold, {beats}, 44 notes")
}

test "a counted fold that would land off the table does nothing, and one that fits is made" {
  set_time_limit(120s)
  tab = open_page(address: "/?map=314")
  press_all(tab, "5 left")
  wait(3s)
  expect fold_count(tab) == "0 folds" and tab.is_checked("Self-playing") and tab.is_visible("Play")
  press_all(tab, "3 left")
  expect comes_to(tab, "1 fold, 20 beats, 40 notes") and tab.address() == "/?map=314&folds=l40"
}

test "only four presses wait their turn" {
  set_time_limit(120s)
  tab = open_page(address: "/?map=314")
  for _ in 0..6 { tab.press("left") }
  wait(10s)
  expect figures(tab) == ["4 folds", "2 beats", "40 notes"]
  expect tab.address() == "/?map=314&folds=l32l16l8l4"
}
