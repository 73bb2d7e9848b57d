// A road as it can be drawn, with at most one note in each column.
import ./folding { Cell, table_columns, table_rows }
import ./sheet { Note }

pub type Row = Int where 0 <= it < table_rows

// Each column has its note's row, or none for a rest.
pub data Road { rows: List<Row?> } where rows.size == table_columns

pub fn Road.empty() -> Road { Road { rows: List.filled(table_columns, none) } }

pub fn Road.through(notes: [Note]) -> Road {
  var road = Road.empty()
  for note in notes { road.rows[note.home.column] = note.home.row }
  road
}

// These go from left to right.
pub fn Road.notes(self) -> List<Note> {
  claim every note: Note {
    result.has(note) == (note.voice == :road and @rows[note.home.column] == note.home.row)
  }

  var notes = List<Note>()
  for column, entry in @rows {
    if entry is some(row) {
      notes.push(Note { voice: :road, home: Cell { column, row } })
    }
  }

  notes
}
