// The three voices, and which of them are on a map.

pub type Voice = road | river | railway

// A voice that can come and go. The road is always on, even if it has no notes.
pub type Accompaniment = Voice where it != :road

// Which voices are on the map beside the road.
pub type Voices = neither | river | railway | both

// What each switch that hasn't yet taken effect has asked for.
pub type Switches = Map<Accompaniment, Bool>

pub fn voices_where(is_on: fn(Accompaniment) -> Bool) -> Voices {
  match (is_on(:river), is_on(:railway)) {
    (false, false) => :neither
    (true, false) => :river
    (false, true) => :railway
    (true, true) => :both
  }
}

pub table Voices.has(self, voice: Voice) -> Bool {
  _                 | :road    => true
  :river or :both   | :river   => true
  :railway or :both | :railway => true
  _                 | _        => false
}

pub table Voices.first_missing(self) -> Accompaniment? {
  :neither or :railway => :river
  :river               => :railway
  :both                => none
}

// Which will be on once these switches have taken effect.
pub fn Voices.after(self, switches: Switches) -> Voices {
  voices_where(voice => switches.get(voice) else @has(voice))
}

test "a switch that's waiting counts in place of its own voice, and of no other" (
  voices: Voices,
  switched: Accompaniment,
  is_on: Bool,
) {
  later = voices.after(Map.of([switched], voice => (voice, is_on)))
  for voice in Voice.all {
    expect later.has(voice) == if voice == switched { is_on } else { voices.has(voice) }
  }
}
