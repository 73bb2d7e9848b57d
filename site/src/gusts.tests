// The voices that gusts bring, whatever is pressed while they're on their way.
import test_tabs { BrowserTab, becomes_true, wait }
import ./listener { Ear, figures, open_page, switched_on }
import ./sound/speaker { Speaker }

with test_tabs, Speaker = Ear {}

// The map has been slapped shut by then, and the river hasn't come.
fn four_seconds_after_a_gust() -> BrowserTab {
  tab = open_page(address: "/?map=314&folds=l32")
  tab.click("Gust")
  wait(4s)
  expect figures(tab) == ["1 fold", "16 beats", "40 notes"]
  tab
}

fn gains_voices(tab: BrowserTab, notes: Str) -> Bool {
  becomes_true(25s, () => figures(tab)[2] == notes)
}

test "a gust brings the river, though the map is folded, opened or drawn on meanwhile" {
  set_time_limit(5m)
  (label, folds, on, address) = each(
    ("Fold down", "2 folds", "River", "/?map=314&voices=2&folds=r32d10"),
    ("Unfold", "0 folds", "River", "/?map=314&voices=2"),
    ("Open flat", "0 folds", "River", "/?map=314&voices=2"),
    ("Draw", "0 folds", "Draw River", "/?map=314&voices=2"),
  )
  tab = four_seconds_after_a_gust()
  tab.click(label)
  expect gains_voices(tab, "56 notes")
  wait(2s)
  expect figures(tab)[0] == folds and switched_on(tab) == on and tab.address() == address
}

test "two gusts four seconds apart bring both voices" {
  set_time_limit(5m)
  tab = four_seconds_after_a_gust()
  tab.click("Gust")
  expect gains_voices(tab, "80 notes") and switched_on(tab) == "River Railway"
}

test "Next map cancels a voice that's on its way" {
  set_time_limit(5m)
  tab = four_seconds_after_a_gust()
  tab.click("Next map")
  wait(25s)
  expect tab.is_visible("Map No. 315") and figures(tab)[2] == "41 notes" and switched_on(tab) == ""
}

test "a gust brings back a river that was switched off just before it, while a flap was in the air" {
  set_time_limit(5m)
  tab = open_page(address: "/?map=314&voices=3")
  tab.press("left")
  wait(500ms)
  for key in ["r", "g"] { tab.press(key) }
  expect gains_voices(tab, "64 notes") and switched_on(tab) == "Railway"
  expect gains_voices(tab, "80 notes") and switched_on(tab) == "River Railway"
}
