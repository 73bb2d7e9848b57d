// The geometry of one fold. The map lies on a table that's ruled into cells, whose columns are
// moments and whose rows are pitches. Column 0 is on the left, and row 0 is at the bottom.

pub const table_columns = 64
pub const table_rows = 20

// The map comes creased into panels, each of which is a bar long.
pub const panel_columns = 8
pub const panel_rows = 5

pub type Axis = sideways | upright

// The low side is the left or the bottom, and the high side is the right or the top.
pub type Side = low | high

pub data Cell { column: Int, row: Int }

// The columns or rows from `from` up to, but not including, `to`.
pub data Span { from: Int, to: Int }

// The part of the table that the map covers.
pub data Outline { columns: Span, rows: Span }

// Crease n runs between cells n - 1 and n.
pub type Crease = Int where 0 <= it <= table_columns

// Everything on the flap's side of the crease is turned over onto the other side.
pub data Fold { axis: Axis, crease: Crease, flap: Side }

pub const whole_table = Outline {
  columns: Span { from: 0, to: table_columns },
  rows: Span { from: 0, to: table_rows },
}

pub fn Axis.other(self) -> Axis {
  if self == :sideways { :upright } else { :sideways }
}

pub fn Side.other(self) -> Side {
  if self == :low { :high } else { :low }
}

pub fn Cell.along(self, axis: Axis) -> Int {
  if axis == :sideways { @column } else { @row }
}

pub fn Span.size(self) -> Int { @to - @from }
pub fn Span.has(self, position: Int) -> Bool { @from <= position < @to }

pub fn Outline.along(self, axis: Axis) -> Span {
  if axis == :sideways { @columns } else { @rows }
}

pub fn Outline.has(self, cell: Cell) -> Bool { @columns.has(cell.column) and @rows.has(cell.row) }

pub fn Outline.is_on_table(self) -> Bool {
  0 <= @columns.from < @columns.to <= table_columns and 0 <= @rows.from < @rows.to <= table_rows
}

// A crease has to cross the map. The flap may overhang the rest, but not the table.
pub fn Outline.allows(self, fold: Fold) -> Bool {
  span = @along(fold.axis)
  @is_on_table() and span.from < fold.crease < span.to and @after(fold).is_on_table()
}

pub fn Outline.after(self, fold: Fold) -> Outline {
  span = @along(fold.axis)
  reach = max(fold.crease - span.from, span.to - fold.crease)
  folded = match fold.flap {
    :low => Span { from: fold.crease, to: fold.crease + reach }
    :high => Span { from: fold.crease - reach, to: fold.crease }
  }

  match fold.axis {
    :sideways => Outline { ..self, columns: folded }
    :upright => Outline { ..self, rows: folded }
  }
}

// The same crease, folded the other way.
pub fn Fold.reversed(self) -> Fold { Fold { ..self, flap: @flap.other() } }

pub fn Fold.lifts(self, cell: Cell) -> Bool { (cell.along(@axis) < @crease) == (@flap == :low) }

// Where whatever lay on this cell lies once the fold is made.
pub fn Fold.carry(self, cell: Cell) -> Cell {
  if not @lifts(cell) { return cell }
  mirrored = 2 * @crease - 1 - cell.along(@axis)
  match @axis {
    :sideways => Cell { ..cell, column: mirrored }
    :upright => Cell { ..cell, row: mirrored }
  }
}

// A sideways fold turns its flap backwards and keeps its pitches. An upright one turns its flap
// upside down and keeps its rhythm. Either way, the flap ends up across the crease.
pub proof fn a_flap_is_mirrored(fold: Fold, a: Cell, b: Cell) {
  require whole_table.has(a) and whole_table.has(b) and fold.lifts(a) and fold.lifts(b)
  claim fold.carry(a).along(fold.axis) - fold.carry(b).along(fold.axis)
    == b.along(fold.axis) - a.along(fold.axis)
  claim fold.carry(a).along(fold.axis.other()) == a.along(fold.axis.other())
  claim not fold.lifts(fold.carry(a))
}

// Two cells that face each other across the crease end up together, on whichever wasn't lifted.
pub proof fn opposite_cells_meet(fold: Fold, lifted: Cell, staying: Cell) {
  require whole_table.has(lifted) and fold.lifts(lifted)
  require lifted.along(fold.axis) - fold.crease == fold.crease - 1 - staying.along(fold.axis)
  require lifted.along(fold.axis.other()) == staying.along(fold.axis.other())
  claim fold.carry(lifted) == staying and fold.carry(staying) == staying
}

// A sideways fold always shortens the loop, and an upright one always narrows its range.
pub proof fn a_fold_shrinks_the_map(outline: Outline, fold: Fold) {
  require outline.allows(fold)
  claim outline.after(fold).along(fold.axis).size() < outline.along(fold.axis).size()
  claim outline.after(fold).along(fold.axis.other()) == outline.along(fold.axis.other())
}
