// Turns a cue into the sounds to play. The notes come from its beads and from nowhere else.
import ../rules/acts { Folding, Opening }
import ../rules/beads { Bead, tally }
import ../rules/folding { table_columns, table_rows }
import ../rules/player { Cue, chord_length, note_length }
import ../rules/scale { pitch_of }
import ../rules/sheet { Sheet }
import ../rules/show { Show }
import ../rules/voices { Voice }
import ./instruments
import ./noises { Noise }

pub type Sound = tone(Voice, pitch: Int) | organ(pitch: Int) | smear(Smear, key: Int) | noise(Noise)

// These make up the trombone's "wah, wah, waaah".
pub table Smear | from: Int | to: Int | length: F64 {
  high          | 60        | 58      | 0.52
  lower         | 57        | 55      | 0.52
  lowest        | 55        | 43      | 1.25
}

// `at` is on the player's clock, and `pan` runs from -1 on the left to 1 on the right. An effect
// has no voice. Nothing of the sound is heard before `silent_until`, however far it has got by
// then.
pub data Strike {
  sound: Sound,
  at: F64,
  gain: F64,
  pan: F64 = 0.0,
  voice: Voice? = none,
  silent_until: F64 = 0.0,
}

pub fn Sound.render(self, rate: F64) -> List<F32> {
  match self {
    :tone(voice, pitch) => instruments.tone(voice, pitch, note_length, rate)
    :organ(pitch) => instruments.organ(pitch, chord_length, rate)
    :smear(smear, key) => instruments.trombone(smear.from + key, smear.to + key, smear.length, rate)
    :noise(noise) => noise.render(rate)
  }
}

// A bead is heard at the pitch of its row, on its own voice's instrument or, in the chord, on the
// organ.
spec fn is_heard_as(bead: Bead, sound: Sound, show: Show) -> Bool {
  if not 0 <= bead.cell.row < table_rows { return false }
  row_pitch = pitch_of(bead.cell.row, show.tune.transposition)
  match sound {
    :tone(voice, pitch) => show.act != :chord and voice == bead.voice and pitch == row_pitch
    :organ(pitch) => show.act == :chord and pitch == row_pitch
    :smear(_, _) | :noise(_) => false
  }
}

pub fn strikes(cue: Cue) -> List<Strike> {
  // Each bead of the tick is struck once, at the cue's time, and whatever follows is an effect.
  spec due = tally(cue.show.sheet, cue.show.sounding()).keys()
  claim due.size <= result.size and every i, strike in result {
    if i < due.size {
      is_heard_as(due[i], strike.sound, cue.show)
        and identical(strike.at, cue.at)
        and strike.voice == due[i].voice
    } else {
      strike.sound is :smear(_, _) | :noise(_) and strike.voice is none
    }
  }

  notes(cue) + effects(cue)
}

// The thickest chord is louder than one note, but by much less than the sum of its notes. It sets
// the level for the whole loop, so that a bead of more notes is the louder in whichever column.
fn notes(cue: Cue) -> List<Strike> {
  level = 0.42 / F64(thickest_chord(cue.show.sheet)).pow(0.4)
  tally(cue.show.sheet, cue.show.sounding()).map((bead, count) => Strike {
    sound: sound_of(bead, cue.show),
    at: cue.at,
    gain: level * F64(count).sqrt(),
    pan: pan_of(bead, cue.show),
    voice: bead.voice,
  })
}

// The most notes that lie in any one column.
fn thickest_chord(sheet: Sheet) -> Int {
  var counts = [0; table_columns]
  for note in sheet.notes { counts[sheet.place(note.home).column] += 1 }
  counts.max() else panic("the table has columns")
}

fn sound_of(bead: Bead, show: Show) -> Sound {
  pitch = pitch_of(bead.cell.row, show.tune.transposition)
  if show.act == :chord { :organ(pitch) } else { :tone(bead.voice, pitch) }
}

// The sound follows the playhead from left to right.
fn pan_of(bead: Bead, show: Show) -> F64 {
  columns = show.sheet.outline().columns
  (F64(bead.cell.column - columns.from) + 0.5) / F64(columns.size()) - 0.5
}

fn effects(cue: Cue) -> List<Strike> {
  claim every strike in result {
    strike.sound is :smear(_, _) | :noise(_) and strike.voice is none
  }

  if cue.show.act is :fold(_, folding) { return folding_effects(cue, folding) }
  if cue.show.tick > 0 { return [] }
  match cue.show.act {
    :unfold(_, opening) => opening_effects(cue, opening)
    :join(:river) => [noise(:splash, cue.at, 0.4)]
    :join(:railway) => [noise(:steam, cue.at, 0.4)]
    :join(:road) => panic("the road is no accompaniment")
    :lift_corner => [noise(:creak, cue.at, 0.3)]
    :blow_away | :blow_in => [noise(:whoosh, cue.at, 0.4)]
    :play(_) | :chord | :fold(_, _) => []
  }
}

// A flap makes one noise as it's lifted, and another as it lands.
fn folding_effects(cue: Cue, folding: Folding) -> List<Strike> {
  (lifting, landing, gain): (Noise, Noise, F64) = match folding {
    :neat | :botched => (:rustle, :pat, 0.25)
    :slapped => (:whoosh, :slap, 0.4)
    :crammed => (:crunch, :pat, 0.3)
  }

  if cue.show.tick == 0 { return [noise(lifting, cue.at, gain)] }
  if cue.show.tick < cue.show.act_length() - 1 { return [] }
  [noise(landing, cue.at + cue.length, gain * 1.4)]
}

fn opening_effects(cue: Cue, opening: Opening) -> List<Strike> {
  smear: Smear = match opening {
    :by_hand => return [noise(:rustle, cue.at, 0.25)]
    :sprung => return [noise(:rip, cue.at, 0.25), noise(:pat, cue.at, 0.4)]
    :first_rip => :high
    :second_rip => :lower
    :last_rip => :lowest
  }

  trombone = Strike { sound: :smear(smear, cue.show.tune.transposition), at: cue.at, gain: 0.5 }
  [trombone, noise(:rip, cue.at, 0.25)]
}

fn noise(kind: Noise, at: F64, gain: F64) -> Strike { Strike { sound: :noise(kind), at, gain } }
