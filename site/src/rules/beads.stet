// Notes of one voice that are folded onto one cell are seen as one larger bead, and heard as one
// louder tone. The picture and the sound both count their beads here.
import ./folding { Cell }
import ./sheet { Note, Sheet }
import ./voices { Voice }

pub data Bead { voice: Voice, cell: Cell }

pub fn bead_of(sheet: Sheet, note: Note) -> Bead {
  Bead { voice: note.voice, cell: sheet.place(note.home) }
}

// How many of these notes are in each bead.
pub fn tally(sheet: Sheet, notes: [Note]) -> Map<Bead, Int> {
  claim every bead: Bead {
    (result.get(bead) else 0) == notes.count(note => bead_of(sheet, note) == bead)
  }

  claim every _, count in result { count > 0 }
  claim result.values().sum() == notes.size

  var counts = Map<Bead, Int>()
  for note in notes { counts.get_or_insert(bead_of(sheet, note), 0) += 1 }
  counts
}
