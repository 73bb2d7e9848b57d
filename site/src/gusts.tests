// The voices that gusts bring, whatever is pressed while they're on their way.
import test_tabs { BrowserTab, wait }
import ./listener { Ear, comes_to, figures, note_count, open_page, press_all, switched_on }
import ./sound/speaker { Speaker }

with test_tabs, Speaker = Ear {}

// The map has been slapped shut by then, and the river hasn't come.
fn four_seconds_after_a_gust() -> BrowserTab {
  tab = open_page(address: "/?map=314&folds=l32")
  tab.click("Gust")
  wait(4s)
  expect figures(tab) == ["1 fold", "16 beats", "40 notes"]
  tab
}

test "a gust brings the river, though the map is folded, opened or drawn on meanwhile" {
  set_time_limit(5m)
  (label, expected, on, address) = each(
    ("Fold down", "2 folds, 16 beats, 56 notes", "River", "/?map=314&voices=2&folds=r32d10"),
    ("Unfold", "0 folds, 32 beats, 56 notes", "River", "/?map=314&voices=2"),
    ("Open flat", "0 folds, 32 beats, 56 notes", "River", "/?map=314&voices=2"),
    ("Draw", "0 folds, 32 beats, 56 notes", "Draw River", "/?map=314&voices=2"),
  )
  tab = four_seconds_after_a_gust()
  tab.click(label)
  expect comes_to(tab, expected, within: 25s)
  wait(2s)
  expect figures(tab).join(", ") == expected and switched_on(tab) == on and tab.address() == address
}

test "two gusts four seconds apart bring both voices" {
  set_time_limit(5m)
  tab = four_seconds_after_a_gust()
  tab.click("Gust")
  expect comes_to(tab, "1 fold, 16 beats, 80 notes", within: 25s)
    and switched_on(tab) == "River Railway"
}

test "Next map cancels a voice that's on its way" {
  set_time_limit(5m)
  tab = four_seconds_after_a_gust()
  tab.click("Next map")
  wait(25s)
  expect tab.is_visible("Map No. 315") and note_count(tab) == "41 notes" and switched_on(tab) == ""
}

test "a gust brings back a river that was switched off just before it, while a flap was in the air" {
  set_time_limit(5m)
  tab = open_page(address: "/?map=314&voices=3")
  tab.press("left")
  wait(500ms)
  press_all(tab, "r g")
  expect comes_to(tab, "1 fold, 16 beats, 64 notes", within: 25s) and switched_on(tab) == "Railway"
  expect comes_to(tab, "1 fold, 16 beats, 80 notes", within: 25s)
    and switched_on(tab) == "River Railway"
}
