// Composes a map's music from its seed: eight bars each of road, river and railway.
import random { Rng }
import ./folding { Cell, panel_columns, table_columns }
import ./road { Road }
import ./scale { Transposition }
import ./sheet { Note, with_road }
import ./voices { Voice, Voices }

// `tempo` is in beats a minute, and a beat is two columns.
pub data Tune { notes: List<Note>, transposition: Transposition, tempo: Int }

// A figure is one bar. A digit is a note that many rows above the bar's base, and a dot is a rest.
const climbs = ["0.023.34", "0.2.3.43", "012.3.3.", "0.0123.4", "02324.3."]
const skips = ["2.32.10.", "2.2.321.", "23.2.0.1", "2.42.21.", "2124.2.0"]
const questions = ["5.43.0..", "6543..0.", "5.4.3..0", "4.543.0."]
const tumbles = ["5.765.43", "7.5.6543", "5676.43.", "7.7654.3"]
const endings = ["7.635.0.", "76435.0.", "5.4320.0", "7.6.530."]

// The railway has only the bottom five rows, where it rocks between a major and a minor chord.
const major_chuffs = ["2...4.4.", "2..24...", "2...4..3"]
const minor_chuffs = ["0...1.1.", "0..01...", "0...3.1."]

const transpositions: List<Transposition> = [-2, 0, 2, 3, 5]

pub fn compose(seed: Int) -> Tune {
  var rng = random.new(seed)
  Tune {
    notes: road(edit rng) + river(edit rng) + railway(edit rng),
    transposition: transpositions[rng.below(transpositions.size)],
    tempo: rng.between(144, 164),
  }
}

pub fn composed_road(seed: Int) -> Road { Road.through(compose(seed).part(:road)) }

// A drawing takes the place of the composed road, and the rest stays as it was composed.
pub fn arrange(seed: Int, drawing: Road?) -> Tune {
  spec original = compose(seed)
  claim if drawing is some(it) { result.part(:road) == it.notes() } else { result == original }
  claim every voice: Voice { voice == :road or result.part(voice) == original.part(voice) }
  claim result.transposition == original.transposition and result.tempo == original.tempo

  composed = compose(seed)
  drawn = drawing else return composed
  Tune { ..composed, notes: with_road(composed.notes, drawn.notes()) }
}

// A road that's just as it was composed is no drawing.
pub fn as_drawing(seed: Int, drawn: Road) -> Road? {
  if drawn == composed_road(seed) { none } else { drawn }
}

pub fn Tune.part(self, voice: Voice) -> List<Note> { @notes.filter(note => note.voice == voice) }

pub fn Tune.parts(self, voices: Voices) -> List<Note> {
  claim every voice: Voice {
    if voices.has(voice) { result.filter(note => note.voice == voice) == @part(voice) }
  }

  claim every note in result { voices.has(note.voice) }

  @notes.filter(note => voices.has(note.voice))
}

// The second half starts as the first did, so that the ear knows the tune before it's folded.
fn road(edit rng: Rng) -> List<Note> {
  climb = pick(edit rng, climbs)
  skip = pick(edit rng, skips)
  first_half = [(climb, 6), (skip, 9), (climb, 11), (pick(edit rng, questions), 9)]
  second_half = [
    (climb, 6),
    (skip, 12),
    (pick(edit rng, tumbles), 11),
    (pick(edit rng, endings), 6),
  ]
  write_out(:road, first_half.list() + second_half.list())
}

fn railway(edit rng: Rng) -> List<Note> {
  major = pick(edit rng, major_chuffs)
  minor = pick(edit rng, minor_chuffs)
  bars = [major, minor, major, "4...3.4.", major, minor, "1...4.4.", "2.4.2..."]
  write_out(:railway, bars.map(figure => (figure, 0)))
}

// The river meanders from the top left down to the right, in notes that fall across the beat.
fn river(edit rng: Rng) -> List<Note> {
  phase = rng.float() * 6.0
  wiggle = 0.25 + rng.float() * 0.15
  var notes = List<Note>()
  for column in 0..table_columns {
    if column % panel_columns is not 1 | 4 { continue }
    height = 16.5 - F64(column) * 0.15 + 2.4 * (phase + F64(column) * wiggle).sin()
    notes.push(Note { voice: :river, home: Cell { column, row: height.round().to_int_clamped() } })
  }

  notes
}

fn pick(edit rng: Rng, figures: [Str]) -> Text { figures[rng.below(figures.size)] }

fn write_out(voice: Voice, bars: [(Text, Int)]) -> List<Note> {
  var notes = List<Note>()
  for bar, (figure, base) in bars {
    for step, mark in figure.bytes {
      rise = mark.to_digit(10) else continue
      home = Cell { column: bar * panel_columns + step, row: base + rise }
      notes.push(Note { voice, home })
    }
  }

  notes
}
