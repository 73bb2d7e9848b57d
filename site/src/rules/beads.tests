import ./folding { Fold }

test "notes on one cell share a bead only if they share a voice" {
  first = Cell { column: 0, row: 6 }
  last = Cell { column: 63, row: 6 }
  var sheet = Sheet([
    Note { voice: :road, home: first },
    Note { voice: :road, home: last },
    Note { voice: :river, home: last },
  ])
  sheet.fold(Fold { axis: :sideways, crease: 32, flap: :high })
  expect tally(sheet, sheet.notes).map((bead, count) => (bead.voice, bead.cell, count))
    == [(:road, first, 2), (:river, first, 1)]
}
