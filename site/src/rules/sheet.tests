import ./folding { Axis, Side }

fn road(column: Int, row: Int) -> Note { Note { voice: :road, home: Cell { column, row } } }

const scale = [road(0, 6), road(1, 7), road(62, 12), road(63, 18)]

test "a sideways fold sounds the end of the tune, backwards, with its start" {
  var sheet = Sheet(scale.list())
  sheet.fold(Fold { axis: :sideways, crease: 32, flap: :high })
  expect sheet.notes_in(0) == [road(0, 6), road(63, 18)]
  expect sheet.notes_in(1) == [road(1, 7), road(62, 12)]
  expect sheet.notes_in(63).is_empty()
}

test "two notes that land on one cell are both kept, and part again" {
  var sheet = Sheet(scale.list())
  sheet.fold(Fold { axis: :sideways, crease: 32, flap: :high })
  sheet.fold(Fold { axis: :upright, crease: 10, flap: :high })
  expect sheet.notes_in(1).map(note => sheet.place(note.home).row) == [7, 7]

  sheet.unfold()
  expect sheet.notes_in(1).map(note => sheet.place(note.home).row) == [7, 12]
}

test "a flat map can't be opened any further" {
  var sheet = Sheet(scale.list())
  sheet.unfold()
  expect sheet == Sheet(scale.list())
}

test "a note that's printed on a folded map is folded with it" {
  var sheet = Sheet([])
  sheet.fold(Fold { axis: :sideways, crease: 32, flap: :low })
  sheet.print([road(3, 4)])
  expect sheet.notes_in(60) == [road(3, 4)]
}

// A strip of paper with a pile at each place, which is folded by moving the piles one at a time,
// outward from the crease.
fn fold_strip(edit piles: List<List<Int>>, crease: Int, flap: Side) {
  var low = crease - 1, high = crease
  while low >= 0 and high < piles.size {
    (from, to) = if flap == :low { (low, high) } else { (high, low) }
    moved = piles[from].take()
    piles[to].append(moved)
    low -= 1
    high += 1
  }
}

test "any folds put the notes where a strip of paper would" (axis: Axis, tries: List<(u8, Side)>) {
  length = whole_table.along(axis).size()
  notes = List.filled_by(length, i => if axis == :sideways { road(i, 0) } else { road(0, i) })
  var sheet = Sheet(notes), piles: List<List<Int>> = List.filled_by(length, i => [i])
  for (number, flap) in tries {
    fold = Fold { axis, crease: Int(number) % length, flap }
    if not sheet.outline().allows(fold) { continue }
    sheet.fold(fold)
    fold_strip(edit piles, fold.crease, flap)
  }

  for i, note in notes { expect piles[sheet.place(note.home).along(axis)].has(i) }
  for at, pile in piles {
    expect sheet.outline().along(axis).has(at) == not pile.is_empty()
  }

  while not sheet.is_flat() { sheet.unfold() }
  expect sheet == Sheet(notes)
}
