import test_tabs { css, role, wait }
import ./listener {
  Ear, comes_to, figures, open_page, pitches_heard, strikes_heard, switched_on, three_notes,
}
import ./sound/speaker { Speaker }

with test_tabs, Speaker = Ear {}

test "a link opens folded and waits for Play, and its folds come undone one by one" {
  set_time_limit(120s)
  tab = open_page(address: "{three_notes}&folds=l32d10")
  wait(500ms)
  expect figures(tab) == ["2 folds", "16 beats", "3 notes"] and pitches_heard().is_empty()
  expect not tab.is_checked("Self-playing") and tab.address() == "{three_notes}&folds=l32d10"

  // E♭4 sounds with G4, and then comes B♭3.
  tab.click("Play")
  wait(1s)
  expect pitches_heard() == [63, 67, 58] and strikes_heard()[0].at == strikes_heard()[1].at
  expect tab.texts(role(:status)) == ["Just as it was left."]

  tab.click("Unfold")
  wait(2s)
  expect pitches_heard()[3..] == [63, 67, 84] and tab.address() == "{three_notes}&folds=l32"
  tab.click("Open flat")
  wait(2s)
  expect pitches_heard()[6..] == [63, 84] and tab.address() == three_notes
}

test "a link brings its voices" {
  set_time_limit(120s)
  (address, expected) = each(
    ("/?map=314&voices=2", "0 folds, 32 beats, 56 notes"),
    ("/?map=314&voices=railway", "0 folds, 32 beats, 64 notes"),
    ("/?map=2718&voices=3&folds=r32", "1 fold, 16 beats, 84 notes"),
    ("/?map=314&voices=3&folds=l32d10l16d5l8l4l2l1", "8 folds, 1 chord, 80 notes"),
    (
      "/?map=314&road={"a".repeat(64)}&voices=3&folds=l32d10l16d5l8l4l2l1",
      "8 folds, 1 chord, 104 notes",
    ),
  )
  tab = open_page(address: address)
  expect figures(tab).join(", ") == expected and tab.address() == address
  expect not tab.is_checked("Self-playing") and not tab.has_text(role(:status), "damaged")
}

test "the address has the voices and the folds just while Self-playing is off" {
  set_time_limit(120s)
  tab = open_page(address: "{three_notes}&voices=2&folds=u10")
  tab.click("Self-playing")
  expect tab.address() == three_notes
  tab.click("Self-playing")
  expect tab.address() == "{three_notes}&voices=2&folds=u10"
}

test "a damaged link opens the plain map, and says so" {
  set_time_limit(120s)
  damage = each(
    "folds=l32l32",
    "folds=l8",
    "folds=l33",
    "voices=4&folds=l32",
    "road={"a".repeat(63)}",
    "road={"a".repeat(64)}&voices=2&folds=",
  )
  tab = open_page(address: "/?map=314&{damage}")
  wait(250ms)
  expect figures(tab) == ["0 folds", "32 beats", "40 notes"] and tab.is_checked("Self-playing")
  expect tab.texts(role(:status)) == ["That link is damaged, so here is the plain map."]
  expect tab.address() == "/?map=314"
}

test "Back returns to a drawing that Next map left behind, and nothing else adds history" {
  set_time_limit(5m)
  tab = open_page(address: "/?map=7")
  tab.visit(three_notes)
  tab.press("left")
  wait(2s)
  expect tab.address() == "{three_notes}&folds=l32"
  tab.click("Next map")
  expect comes_to(tab, "0 folds, 32 beats, 41 notes") and tab.address() == "/?map=315"
  tab.click("Next map")
  wait(3s)
  expect tab.address() == "/?map=316" and tab.count(css(".lit")) > 0

  (heard, damped) = (strikes_heard().size, Speaker.damp_notes.calls.size)
  tab.back()
  expect tab.count(css(".lit")) == 0 and Speaker.damp_notes.calls.size == damped + 1
  wait(500ms)
  expect tab.address() == "{three_notes}&folds=l32" and tab.is_visible("Map No. 314")
  expect figures(tab) == ["1 fold", "16 beats", "3 notes"] and strikes_heard().size == heard

  tab.forward()
  expect tab.address() == "/?map=316" and tab.is_visible("Map No. 316")
  for _ in 0..2 { tab.back() }
  expect tab.address() == "/?map=7" and tab.is_visible("Map No. 7")
}

test "a link that names no map gets one at random, and its other parts apply" {
  set_time_limit(120s)
  tab = open_page(address: "/?voices=3&folds=l32")
  number = tab.address().strip_prefix("/?map=")?.strip_suffix("&voices=3&folds=l32")?.to_int()
    else panic("the address is {tab.address()}")
  expect 1 <= number <= 9999 and tab.is_visible("Map No. {number}") and tab.is_visible("Play")
  expect figures(tab)[..2] == ["1 fold", "16 beats"] and switched_on(tab) == "River Railway"
}
