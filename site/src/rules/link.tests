import ./creases { folds_of }
import ./folding { Outline, Span, whole_table }
import ./meddling { Meddling, make_move, scribble }
import ./tune { composed_road }

test "an address has the road, the voices and the folds, in that order" {
  var drawn = Road.empty()
  for (column, row) in [(0, 6), (1, 19), (63, 0)] { drawn.rows[column] = row }
  folds: List<Fold> = [
    Fold { axis: :sideways, crease: 32, flap: :high },
    Fold { axis: :upright, crease: 10, flap: :high },
    Fold { axis: :sideways, crease: 8, flap: :low },
    Fold { axis: :upright, crease: 5, flap: :low },
  ]
  expect Link { number: 314, drawing: drawn, voices: :river, folds }.address()
    == "?map=314&road=gt{"x".repeat(61)}a&voices=2&folds=l32d10r8u5"
  expect Link { number: 314 }.address() == "?map=314"
}

test "a link opens already folded, and with Self-playing off just if it has voices or folds" {
  query = Query {
    road: each(none, some("a".repeat(64))),
    voices: each(none, some("2"), some("3"), some("railway")),
    folds: each(none, some("r32")),
  }

  show = Show.open(Link.read(2718, query) else panic("it was refused"))
  expect show.is_self_playing == (query.voices is none and query.folds is none)
  expect Link.to(show).query() == query
  expect show.sheet.outline().columns
    == Span { from: if query.folds is none { 0 } else { 32 }, to: 64 }
}

test "a link that spells out the composed road has no drawing" {
  expect Link.read(314, Query { road: write_road(composed_road(314)) }) == Link { number: 314 }
}

test "a road is 64 letters, from a to t or x" {
  text = "a".repeat(62) + each("a", "aaa", "au", "aA", "a`", "a ", "é")
  expect Link.read(314, Query { road: text, voices: "2", folds: "l32" }) is none
}

test "voices are 2, 3 or railway" {
  expect Link.read(314, Query {
    voices: each("", "1", "4", "02", "+2", "2 ", "river", "Railway"),
    folds: "l32",
  }) is none
}

test "folds that are misspelled, or that the page couldn't have made, are refused" {
  text = each(
    "",
    "l",
    "32",
    "L32",
    "l032",
    "l+32",
    "l32,",
    "l32d",
    "l320",
    "l99",
    "l99999999999999999999",
    "l0",
    "l64",
    "l32l32",
    "l8",
    "l33",
    "d8",
    "d20",
    "d10d15",
    "l32l16l8l3",
  )
  expect Link.read(314, Query { folds: text }) is none
}

test "whatever folds are accepted are spelled as the page would spell them" (picks: List<u8>) {
  pieces = ["l", "r", "u", "d", "32", "10", "1", "6", "0", "5", "l32", "d10", "é"]
  text = picks.first_items(4).map(pick => pieces[Int(pick) % pieces.size]).join("")
  if read_folds(text) is some(folds) { expect write_folds(folds) == text }
}

fn read_back_every_run(folds: List<Fold>, outline: Outline, axis: Axis) {
  for fold in Side.all.flat_map(flap => folds_of(outline, axis, flap)) {
    longer = folds + [fold]
    expect read_folds(write_folds(longer)) == longer
    read_back_every_run(longer, outline.after(fold), axis)
  }
}

test "every run of folds along one axis is read back" {
  set_time_limit(120s)
  read_back_every_run([], whole_table, each(Axis.sideways, :upright))
}

test "after any meddling, a map's link opens to the same notes, voices and folds" (
  number: MapNumber,
  seed: u8?,
  start: u16,
  moves: Meddling,
) {
  var show = Show(number)
  if seed is some(it) { show.redraw(scribble(it)) }
  for _ in 0..start % 800 { show.advance() }
  for (move, pause) in moves {
    make_move(edit show, move)
    for _ in 0..pause { show.advance() }
    opened = Show.open(Link.read(show.number, Link.to(show).query()) else panic("it was refused"))
    expect opened.sheet.notes == show.sheet.notes.sorted_by(note => Int(note.voice))
    expect opened.sheet.folds == show.sheet.folds and opened.tune == show.tune
  }
}
