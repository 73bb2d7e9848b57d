// One spell of drawing, from when Draw comes on until it goes off.
import ./folding { Cell, table_columns, table_rows, whole_table }
import ./road { Road, Row }
import ./show { MapNumber }

pub type Sketch {
  pub readonly number: MapNumber,
  pub readonly road: Road,
  pub readonly cursor: Cell = Cell { column: 0, row: 0 },
  // The road as it was before each click, drag, Clear and Restore that hasn't been undone.
  earlier: List<Road> = [],
  // Where the latest drag has got to, unless something else has been done since.
  tip: Cell? = none,
}
  claim whole_table.has(@cursor)

pub fn Sketch.new(number: MapNumber, road: Road) -> Sketch { Sketch { number, road } }

// The cursor stops at the edge of the map.
pub fn Sketch.move_cursor(edit self, columns: Int, rows: Int) {
  moved = Cell { column: @cursor.column + columns, row: @cursor.row + rows }
  if whole_table.has(moved) { @cursor = moved }
}

pub fn Sketch.click(edit self, cell: Cell) {
  require whole_table.has(cell)
  spec was_there = (old @road.rows)[cell.column] == cell.row
  claim if was_there {
    @road.rows[cell.column] is none
  } else {
    @road.rows[cell.column] == cell.row
  }

  claim every column, row in old @road.rows { column == cell.column or @road.rows[column] == row }
  claim @earlier == old @earlier + [old @road]

  @begin_step()
  @road.rows[cell.column] = if @road.rows[cell.column] == cell.row { none } else { cell.row }
}

pub fn Sketch.replace_road(edit self, road: Road) {
  claim @road == road and @earlier == old @earlier + [old @road]

  @begin_step()
  @road = road
}

// A drag's cells may be off the map.
pub fn Sketch.begin_drag(edit self, from: Cell) {
  claim @road == old @road and @earlier == old @earlier + [old @road] and @tip == from

  @begin_step()
  @tip = from
}

pub fn Sketch.drag_to(edit self, to: Cell) {
  // Every column that's crossed has a note, no other changes, and the drag stays one step.
  claim every column, row in @road.rows {
    if old @tip is some(start)
        and min(start.column, to.column) <= column <= max(start.column, to.column) {
      row is not none
    } else {
      row == (old @road.rows)[column]
    }
  }

  claim @earlier == old @earlier

  from = @tip else return
  for column in 0..table_columns {
    if from.column <= column <= to.column or to.column <= column <= from.column {
      @road.rows[column] = row_between(from, to, column)
    }
  }

  @tip = to
}

// The row of the map that's nearest to a straight line, where that crosses this column.
fn row_between(from: Cell, to: Cell, column: Int) -> Row {
  (left, width) = ((to.column - column).abs(), (to.column - from.column).abs())
  offset = if width == 0 {
    0
  } else {
    (2 * (from.row - to.row) * left + width).floor_div(2 * width)
  }

  (to.row + offset).clamp(0, table_rows - 1)
}

pub fn Sketch.can_undo(self) -> Bool { not @earlier.is_empty() }

pub fn Sketch.undo(edit self) {
  claim if old @earlier.is_empty() { self == old self } else { @earlier + [@road] == old @earlier }

  @road = @earlier.pop() else return
  @tip = none
}

fn Sketch.begin_step(edit self) {
  @earlier.push(@road)
  @tip = none
}
