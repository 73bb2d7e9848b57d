// A small copy of the flat map. Its notes light along with the folded ones, which shows where in
// the original tune each of them came from.
import ./playback
import ./rules/commentary
import ./rules/folding { Cell, table_columns, table_rows }
import ./rules/sheet { Note }
import ./rules/voices { Voice }

const column_width = 6
const row_height = 3
const margin = 4

live notes = playback.shown.sheet.notes
live lit = Set.of(playback.player.lights().filter((_, light) => light > 0.4).keys())

pub view Inset() {
  <figure>
    <svg
      viewBox="0 0 {table_columns * column_width + 2 * margin} {table_rows * row_height + 2 * margin}"
      role="img"
      aria-label="The same notes, on the flat map"
    >
      for voice in Voice.all {
        <Part voice={voice} part={@notes.filter(note => note.voice == voice)}/>
      }
    </svg>
    <figcaption>
      <span>{playback.shown.sheet.folds.size.with_noun("fold", "folds")}</span>
      <span>{commentary.loop_length(playback.shown.sheet)}</span>
      <span>{@notes.size.with_noun("note", "notes")}</span>
    </figcaption>
  </figure>
}

view Part(voice: Voice, part: [Note]) {
  <g class="voice-{voice.name}">
    <polyline points={part.map(note => "{x_of(note.home)},{y_of(note.home)}").join(" ")}/>
    for note in part key note.home.column {
      <circle cx={x_of(note.home)} cy={y_of(note.home)} r="2" class.lit={@lit.has(note)}/>
    }
  </g>
}

fn x_of(cell: Cell) -> Int { margin + cell.column * column_width + column_width / 2 }
fn y_of(cell: Cell) -> Int { margin + (table_rows - 1 - cell.row) * row_height }
