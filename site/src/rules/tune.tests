test "a figure is written out from its bar's first column and its base" {
  notes = write_out(:road, [("0......2", 6), (".3......", 9)])
  expect notes.map(note => (note.home.column, note.home.row)) == [(0, 6), (7, 8), (9, 12)]
}

test "a seed always gives the same tune, and most seeds give different ones" {
  expect compose(7) == compose(7)
  expect Set.of(List.filled_by(20, seed => compose(seed).part(:road))).size >= 18
}

test "each voice is a single line from the first bar to the last" (seed: u32, voice: Voice) {
  columns = compose(seed).part(voice).map(note => note.home.column)
  for i in 1..columns.size { expect columns[i - 1] < columns[i] }
  expect columns[0] < 8 and columns[columns.size - 1] >= 56
}

test "the road starts and ends on its keynote, and climbs two octaves between" (seed: u32) {
  rows = compose(seed).part(:road).map(note => note.home.row)
  expect rows.first() == 6 and rows.last() == 6 and rows.any(row => row >= 16)
}

// The proofs take it that composing doesn't panic, as it would over a note that's off the table.
test "every map that an address can name has a tune, in three voices" {
  for number in 1..=9999 {
    notes = compose(number).notes
    expect Voice.all.all(voice => notes.any(note => note.voice == voice))
    expect composed_road(number).notes() == notes.filter(note => note.voice == :road)
  }
}
