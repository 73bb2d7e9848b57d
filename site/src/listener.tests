// Helpers for the page's tests, which listen in place of the browser's speaker.
import test_tabs { BrowserTab, becomes_true, css, open_tab, wait }
import ./rules/voices { Voice }
import ./sound/score { Sound, Strike }
import ./sound/speaker { Levels, Speaker }

pub data Ear { latency: F64? = 0.0 }

pub Ear is Speaker {
  fn switch_on(self) {}
  fn keep_time(self, _now: F64, _levels: Levels) -> F64? { @latency }
  fn prepare(self, _sounds: [Sound]) -> Bool { true }
  fn play(self, _strike: Strike) {}
  fn damp_notes(self, _at: F64) {}
  fn erase(self, _voice: Voice, _struck_at: F64, _at: F64) {}
}

// This is the lowest frame rate at which the piece keeps its tempo.
pub fn open_page(address: Str = "/?map=1") -> BrowserTab {
  tab = open_tab(address)
  tab.set_frame_rate(8)
  tab
}

pub fn press_all(tab: BrowserTab, keys: Str) {
  for key in keys.words() { tab.press(key) }
}

// The time on the player's clock, as of the latest frame.
pub fn now() -> F64 {
  Speaker.keep_time.calls.last()?.args.now else panic("no frame has run")
}

pub fn strikes_heard() -> List<Strike> { Speaker.play.calls.map(call => call.args.strike) }

pub fn pitches_heard() -> List<Int> {
  strikes_heard().filter_map(strike => if strike.sound is :tone(_, pitch) { pitch } else { none })
}

pub fn figures(tab: BrowserTab) -> List<Text> { tab.texts(css("figcaption span")) }
pub fn fold_count(tab: BrowserTab) -> Text { figures(tab)[0] }
pub fn note_count(tab: BrowserTab) -> Text { figures(tab)[2] }

// The switches that are on.
pub fn switched_on(tab: BrowserTab) -> Text {
  ["Self-playing", "Draw", "River", "Railway"].filter(label => tab.is_checked(label)).join(" ")
}

pub fn comes_to(tab: BrowserTab, expected: Str, within: Duration = 12s) -> Bool {
  becomes_true(within, () => figures(tab).join(", ") == expected)
}

// A change to the road is handed to the speaker in one frame, and shown in the next.
pub fn notes_shown(tab: BrowserTab) -> Text {
  wait(250ms)
  note_count(tab)
}

// Map 314, with a road of E♭4 and C6 in its first two columns, and G4 in its last.
pub const three_notes = "/?map=314&road=gp{"x".repeat(61)}i"
