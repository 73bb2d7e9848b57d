// Drawings that are left behind, and found again by Next map, Back and Forward.
import random
import test_tabs { BrowserTab, becomes_true, css, wait }
import ./listener {
  Ear, comes_to, figures, note_count, notes_shown, open_page, press_all, strikes_heard, three_notes,
}
import ./onlooker { Eye }
import ./rules/paper { Paper }
import ./sound/speaker { Speaker }

with test_tabs, Speaker = Ear {}

const one_note = "/?map=314&road=g{"x".repeat(63)}"
const two_notes = "/?map=315&road=gxj{"x".repeat(61)}"

fn draw_afresh(tab: BrowserTab, cells: [(Int, Int)]) {
  tab.click("Draw")
  tab.click("Clear road")
  expect notes_shown(tab) == "0 notes"
  for (column, row) in cells { Eye(tab, Paper {}).click(column, row) }
}

fn showing(tab: BrowserTab) -> (Text, Text) { (note_count(tab), tab.address()) }

// This gives the notes that the map has in its first frame, and waits for it to come to rest.
fn go_to_next_map(tab: BrowserTab, number: Int) -> (Text, Text) {
  tab.click("Next map")
  expect becomes_true(3s, () => tab.is_visible("Map No. {number}"))
  at_first = showing(tab)
  wait(1s)
  expect showing(tab) == at_first
  at_first
}

test "Back returns to a drawing that Next map left behind, and nothing else adds history" {
  set_time_limit(5m)
  tab = open_page(address: "/?map=7")
  tab.visit(three_notes)
  tab.press("left")
  wait(2s)
  expect tab.address() == "{three_notes}&folds=l32"
  tab.click("Next map")
  expect comes_to(tab, "0 folds, 32 beats, 41 notes") and tab.address() == "/?map=315"
  tab.click("Next map")
  wait(3s)
  expect tab.address() == "/?map=316" and tab.count(css(".lit")) > 0

  (heard, damped) = (strikes_heard().size, Speaker.damp_notes.calls.size)
  tab.back()
  expect tab.count(css(".lit")) == 0 and Speaker.damp_notes.calls.size == damped + 1
  wait(500ms)
  expect tab.address() == "{three_notes}&folds=l32" and tab.is_visible("Map No. 314")
  expect figures(tab) == ["1 fold", "16 beats", "3 notes"] and strikes_heard().size == heard

  tab.forward()
  expect tab.address() == "/?map=316" and tab.is_visible("Map No. 316")
  for _ in 0..2 { tab.back() }
  expect tab.address() == "/?map=7" and tab.is_visible("Map No. 7")
}

test "a map blows in with the road that it was left with, whether drawn or restored" {
  set_time_limit(5m)
  tab = open_page(address: "/?map=314")
  draw_afresh(tab, [(0, 6)])
  expect notes_shown(tab) == "1 note" and go_to_next_map(tab, 315) == ("41 notes", "/?map=315")
  draw_afresh(tab, [(0, 6), (2, 9)])
  expect notes_shown(tab) == "2 notes"
  tab.back()
  expect showing(tab) == ("1 note", one_note)
  expect go_to_next_map(tab, 315) == ("2 notes", two_notes)
  tab.back()
  expect showing(tab) == ("1 note", one_note)

  _ = go_to_next_map(tab, 315)
  for label in ["Draw", "Restore road"] { tab.click(label) }
  tab.back()
  expect go_to_next_map(tab, 315) == ("41 notes", "/?map=315")
}

fn map_shown(tab: BrowserTab) -> Int {
  tab.texts(css(".map-number"))[0].strip_prefix("Map No. ")?.to_int() else panic("it has a number")
}

// Draws a road of one note, in the first column, and gives its address.
fn draw_one_note(tab: BrowserTab, row: Int) -> Text {
  if tab.is_checked("Draw") { tab.press("d") }
  tab.press("d")
  tab.click("Clear road")
  for _ in 0..row { tab.press("up") }
  tab.press("b")
  "/?map={map_shown(tab)}&road={Char(u8('a' + row))}{"x".repeat(63)}"
}

fn expect_next_map(tab: BrowserTab, latest: Map<Int, Text>) {
  number = map_shown(tab) + 1
  expect go_to_next_map(tab, number).1 == (latest.get(number) else "/?map={number}")
}

// Map 314 is always drawn on, so Back from a later map never leaves the page.
test "no run of Next map, Back and Forward loses the latest drawing on any map" {
  set_time_limit(10m)
  var rng = random.new(each(1..=3)), latest = Map<Int, Text>(), entries_ahead = 0
  latest[314] = one_note
  tab = open_page(address: one_note)
  for step in 0..24 {
    here = map_shown(tab)
    match rng.below(8) {
      0 | 1 => latest[here] = draw_one_note(tab, step % 20)
      2 if here > 314 and latest.has(here) and tab.address().contains("road") => {
        if not tab.is_checked("Draw") { tab.press("d") }
        tab.click("Restore road")
        latest.swap_remove(here)
      }
      3 | 4 if here > 314 => {
        tab.back()
        entries_ahead += 1
      }
      5 if entries_ahead > 0 => {
        tab.forward()
        entries_ahead -= 1
      }
      else => {
        if latest.has(here) or tab.address().contains("road") { entries_ahead = 0 }
        expect_next_map(tab, latest)
      }
    }

    // Whatever the page remembers, it shows what its address says.
    wait(250ms)
    expect (note_count(tab) == "1 note") == tab.address().contains("road")
  }

  while map_shown(tab) > 314 { tab.back() }
  while latest.any((number, _) => number > map_shown(tab)) { expect_next_map(tab, latest) }
}

fn is_waiting_at(tab: BrowserTab, notes: Str, address: Str) -> Bool {
  tab.address() == address and note_count(tab) == notes and tab.is_visible("Play")
}

test "Back returns to a drawing as it blows away, just as it does later" {
  set_time_limit(5m)
  tab = open_page(address: "/?map=314")
  draw_afresh(tab, [(0, 6)])
  tab.press("n")
  wait(each(500ms, 10s))
  tab.back()
  expect is_waiting_at(tab, "1 note", one_note) and map_shown(tab) == 314
  wait(10s)
  expect is_waiting_at(tab, "1 note", one_note) and map_shown(tab) == 314
}

// The keys are pressed in haste, so Next map may wait behind a fold, a gust or a change of road.
test "however soon after Next map, one Back returns to the drawing, and the next to the page before" {
  set_time_limit(10m)
  (opened, keys, notes, left) = each(
    (one_note, "n", "1 note", one_note),
    (one_note, "n n", "1 note", one_note),
    (one_note, "n p", "1 note", one_note),
    (one_note, "left n", "1 note", "{one_note}&folds=l32"),
    ("{one_note}&voices=2&folds=l32", "g n", "17 notes", "{one_note}&voices=2&folds=r32"),
    ("{one_note}&folds=l32", "d right b n", "2 notes", one_note.replace("gx", "ga")),
  )
  tab = open_page(address: "/?map=7")
  tab.visit(opened)
  tab.set_frame_rate(8)
  press_all(tab, keys)
  wait(each(0s, 750ms, 4s))

  // Meanwhile the address still names the map that's showing.
  expect tab.address().starts_with("/?map={map_shown(tab)}")
  tab.back()
  wait(250ms)
  expect is_waiting_at(tab, notes, left) and map_shown(tab) == 314
  tab.back()
  expect tab.address() == "/?map=7"
}

test "Next map from an older address leaves a way back to that map's latest drawing" {
  set_time_limit(5m)
  tab = open_page(address: one_note)
  tab.press("n")
  tab.back()
  tab.forward()
  latest = draw_one_note(tab, 3)
  wait(250ms)
  tab.back()
  expect is_waiting_at(tab, "1 note", one_note)
  _ = go_to_next_map(tab, 315)
  for address in [one_note, latest] {
    tab.back()
    expect is_waiting_at(tab, "1 note", address)
  }
}

test "Back returns to a drawing that was changed faster than its address could follow" {
  set_time_limit(5m)
  tab = open_page(address: one_note)
  press_all(tab, "d right")
  for _ in 0..61 {
    tab.press("b")
    wait(125ms)
  }

  tab.press("n")
  wait(500ms)
  tab.back()
  wait(2s)
  expect is_waiting_at(tab, "2 notes", one_note.replace("gx", "ga"))
}

test "Back from the first map returns to a drawing on the last" {
  set_time_limit(5m)
  drawn = one_note.replace("314", "9999")
  tab = open_page(address: drawn)
  expect go_to_next_map(tab, 1) == ("44 notes", "/?map=1")
  tab.back()
  expect is_waiting_at(tab, "1 note", drawn) and map_shown(tab) == 9999
}

test "a road that was cleared is remembered as a drawing, until the page is reloaded" {
  set_time_limit(5m)
  (is_reloaded, notes, address) =
    each((false, "0 notes", "/?map=315&road={"x".repeat(64)}"), (true, "41 notes", "/?map=315"))
  tab = open_page(address: one_note)
  _ = go_to_next_map(tab, 315)
  draw_afresh(tab, [])
  tab.back()
  if is_reloaded { tab.reload() }
  expect go_to_next_map(tab, 315) == (notes, address)
}
