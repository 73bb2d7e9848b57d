// A plain model of a map, to test the real one against. It shares none of the rules' arithmetic,
// and moves every column and row by hand.
import ./folding { Cell, Fold }

// For each column and row of the flat map, where on the table it lies.
pub data Paper {
  columns: List<Int> = List.filled_by(64, column => column),
  rows: List<Int> = List.filled_by(20, row => row),
}

pub fn Paper.folded(self, fold: Fold) -> Paper {
  match fold.axis {
    :sideways => Paper { ..self, columns: @columns.map(at => turned(at, fold)) }
    :upright => Paper { ..self, rows: @rows.map(at => turned(at, fold)) }
  }
}

pub fn Paper.after(folds: [Fold]) -> Paper {
  var paper = Paper {}
  for fold in folds { paper = paper.folded(fold) }
  paper
}

// A place keeps its distance from the crease, and ends up on the side away from the flap.
fn turned(at: Int, fold: Fold) -> Int {
  gap = if at < fold.crease { fold.crease - 1 - at } else { at - fold.crease }
  if fold.flap == :low { fold.crease + gap } else { fold.crease - 1 - gap }
}

pub fn Paper.place(self, home: Cell) -> Cell {
  Cell { column: @columns[home.column], row: @rows[home.row] }
}

// The columns of the table that it covers, from left to right.
pub fn Paper.covered(self) -> List<Int> {
  List.filled_by(64, column => column).filter(column => @columns.has(column))
}

// The pitch of a row in C, as a MIDI number: A1 E2 C3 E3 G3, and then a pentatonic scale from A3.
pub fn pitch_in_c(row: Int) -> Int {
  if row < 5 { [33, 40, 48, 52, 55][row] } else { 45 + 12 * (row / 5) + [0, 3, 5, 7, 10][row % 5] }
}
