// What the address holds, and what a link opens.
import test_tabs { role, wait }
import ./listener {
  Ear, figures, open_page, pitches_heard, strikes_heard, switched_on, three_notes,
}
import ./sound/speaker { Speaker }

with test_tabs, Speaker = Ear {}

test "a link opens folded and waits for Play, and its folds come undone one by one" {
  set_time_limit(120s)
  tab = open_page(address: "{three_notes}&folds=l32d10")
  wait(500ms)
  expect figures(tab) == ["2 folds", "16 beats", "3 notes"] and pitches_heard().is_empty()
  expect not tab.is_checked("Self-playing") and tab.address() == "{three_notes}&folds=l32d10"

  // E♭4 sounds with G4, and then comes B♭3.
  tab.click("Play")
  wait(1s)
  expect pitches_heard() == [63, 67, 58] and strikes_heard()[0].at == strikes_heard()[1].at
  expect tab.texts(role(:status)) == ["Just as it was left."]

  tab.click("Unfold")
  wait(2s)
  expect pitches_heard()[3..] == [63, 67, 84] and tab.address() == "{three_notes}&folds=l32"
  tab.click("Open flat")
  wait(2s)
  expect pitches_heard()[6..] == [63, 84] and tab.address() == three_notes
}

test "a link brings its voices" {
  set_time_limit(120s)
  (address, expected) = each(
    ("/?map=314&voices=2", "0 folds, 32 beats, 56 notes"),
    ("/?map=314&voices=railway", "0 folds, 32 beats, 64 notes"),
    ("/?map=2718&voices=3&folds=r32", "1 fold, 16 beats, 84 notes"),
    ("/?map=314&voices=3&folds=l32d10l16d5l8l4l2l1", "8 folds, 1 chord, 80 notes"),
    (
      "/?map=314&road={"a".repeat(64)}&voices=3&folds=l32d10l16d5l8l4l2l1",
      "8 folds, 1 chord, 104 notes",
    ),
  )
  tab = open_page(address: address)
  expect figures(tab).join(", ") == expected and tab.address() == address
  expect not tab.is_checked("Self-playing") and not tab.has_text(role(:status), "damaged")
}

test "the address has the voices and the folds just while Self-playing is off" {
  set_time_limit(120s)
  tab = open_page(address: "{three_notes}&voices=2&folds=u10")
  tab.click("Self-playing")
  expect tab.address() == three_notes
  tab.click("Self-playing")
  expect tab.address() == "{three_notes}&voices=2&folds=u10"
}

test "a damaged link opens the plain map, and says so" {
  set_time_limit(120s)
  damage = each(
    "folds=l32l32",
    "folds=l8",
    "folds=l33",
    "voices=4&folds=l32",
    "road={"a".repeat(63)}",
    "road={"a".repeat(64)}&voices=2&folds=",
  )
  tab = open_page(address: "/?map=314&{damage}")
  wait(250ms)
  expect figures(tab) == ["0 folds", "32 beats", "40 notes"] and tab.is_checked("Self-playing")
  expect tab.texts(role(:status)) == ["That link is damaged, so here is the plain map."]
  expect tab.address() == "/?map=314"
}

test "the address follows the map, and a reload keeps it" {
  set_time_limit(120s)
  tab = open_page(address: "/?map=41")
  expect tab.is_visible("Map No. 41")
  tab.click("Next map")
  wait(2s)
  expect tab.address() == "/?map=42"
  tab.reload()
  expect tab.is_visible("Map No. 42")
}

test "an address that names no map gets one at random" {
  set_time_limit(120s)
  tab = open_page(address: each("/", "/?map=0", "/?map=atlas", "/?map=10000"))
  number = tab.address().strip_prefix("/?map=")?.to_int() else 0
  expect 1 <= number <= 9999 and tab.is_visible("Map No. {number}")
}

test "a link that names no map gets one at random, and its other parts apply" {
  set_time_limit(120s)
  tab = open_page(address: "/?voices=3&folds=l32")
  number = tab.address().strip_prefix("/?map=")?.strip_suffix("&voices=3&folds=l32")?.to_int()
    else panic("the address is {tab.address()}")
  expect 1 <= number <= 9999 and tab.is_visible("Map No. {number}") and tab.is_visible("Play")
  expect figures(tab)[..2] == ["1 fold", "16 beats"] and switched_on(tab) == "River Railway"
}
