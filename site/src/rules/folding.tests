const right_over_left = Fold { axis: :sideways, crease: 32, flap: :high }
const top_over_bottom = Fold { axis: :upright, crease: 10, flap: :high }

test "folding sideways lays the last column on the first, and leaves the first alone" {
  expect right_over_left.carry(Cell { column: 63, row: 7 }) == Cell { column: 0, row: 7 }
  expect right_over_left.carry(Cell { column: 32, row: 7 }) == Cell { column: 31, row: 7 }
  expect right_over_left.carry(Cell { column: 31, row: 7 }) == Cell { column: 31, row: 7 }
  expect whole_table.after(right_over_left).columns == Span { from: 0, to: 32 }
}

test "folding top to bottom turns the highest row into the lowest" {
  expect top_over_bottom.carry(Cell { column: 5, row: 19 }) == Cell { column: 5, row: 0 }
  expect whole_table.after(top_over_bottom).rows == Span { from: 0, to: 10 }
}

test "the same crease, folded the wrong way, turns the bass into the treble" {
  expect top_over_bottom.reversed().carry(Cell { column: 5, row: 1 }) == Cell { column: 5, row: 18 }
  expect whole_table.after(top_over_bottom.reversed()).rows == Span { from: 10, to: 20 }
}

test "a flap may overhang the rest of the map, but not the table" {
  overhanging = Fold { axis: :sideways, crease: 24, flap: :low }
  half = whole_table.after(right_over_left)
  expect half.allows(overhanging)
  expect half.after(overhanging).columns == Span { from: 24, to: 48 }
  expect not half.allows(Fold { axis: :sideways, crease: 8, flap: :high })
}

test "a crease along the edge of the map, or beyond it, is no fold" {
  half = whole_table.after(right_over_left)
  expect not half.allows(right_over_left)
  expect not half.allows(Fold { axis: :sideways, crease: 40, flap: :high })
}
