// The pitch of each row of the table.
import ./folding { table_rows }

// How many semitones above C a map's key is.
pub type Transposition = Int where -2 <= it <= 5

// These are MIDI numbers, in C. The scale is pentatonic, so that any two phrases can lie on each
// other. The bottom five rows are spaced as a minor seventh chord, which is the one that the map
// ends up in.
const ladder = [33, 40, 48, 52, 55, 57, 60, 62, 64, 67, 69, 72, 74, 76, 79, 81, 84, 86, 88, 91]

const names = ["C", "C♯", "D", "E♭", "E", "F", "F♯", "G", "A♭", "A", "B♭", "B"]

pub fn pitch_of(row: Int, transposition: Transposition) -> Int {
  require 0 <= row < table_rows

  ladder[row] + transposition
}

pub fn name_of(pitch: Int) -> Text { "{names[pitch % 12]}{pitch / 12 - 1}" }

pub fn frequency_of(pitch: F64) -> F64 { 440.0 * ((pitch - 69.0) / 12.0).exp2() }

pub proof fn higher_on_the_map_sounds_higher(low: Int, high: Int, transposition: Transposition) {
  require 0 <= low < high < table_rows
  claim pitch_of(low, transposition) < pitch_of(high, transposition)
}

expect name_of(pitch_of(6, 0)) == "C4" and name_of(pitch_of(0, -2)) == "G1"
expect frequency_of(69.0) == 440.0 and frequency_of(57.0) == 220.0
