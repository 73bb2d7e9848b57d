import ./tune { composed_road }

fn cell(column: Int, row: Int) -> Cell { Cell { column, row } }

fn places(sketch: Sketch) -> List<(Int, Int)> {
  sketch.road.notes().map(note => (note.home.column, note.home.row))
}

fn dragged(stops: [Cell]) -> Sketch {
  var sketch = Sketch(314, Road.empty())
  sketch.begin_drag(stops[0])
  for stop in stops[1..] { sketch.drag_to(stop) }
  sketch
}

test "a click puts, moves or removes a note, and Undo goes back as far as the start" {
  var sketch = Sketch(314, composed_road(314))
  sketch.replace_road(Road.empty())
  sketch.click(cell(1, 15))
  sketch.click(cell(1, 3))
  expect places(sketch) == [(1, 3)]
  sketch.click(cell(1, 3))
  expect places(sketch).is_empty()
  for _ in 0..2 { sketch.undo() }
  expect places(sketch) == [(1, 15)]
  for _ in 0..3 { sketch.undo() }
  expect sketch.road == composed_road(314) and not sketch.can_undo()
}

test "a drag in one move fills the columns between, whichever way it goes" {
  (from, to) = each((cell(10, 2), cell(15, 4)), (cell(15, 4), cell(10, 2)))
  expect places(dragged([from, to])) == [(10, 2), (11, 2), (12, 3), (13, 3), (14, 4), (15, 4)]
}

test "a drag that doubles back draws over itself, and is one step" {
  var sketch = dragged([cell(1, 5), cell(4, 5), cell(4, 9), cell(3, 9)])
  expect places(sketch) == [(1, 5), (2, 5), (3, 9), (4, 9)]
  sketch.undo()
  expect places(sketch).is_empty() and not sketch.can_undo()
}

test "a drag that strays off the map keeps to its edge" {
  expect places(dragged([cell(-2, 15), cell(3, 20)])) == [(0, 17), (1, 18), (2, 19), (3, 19)]
  expect places(dragged([cell(61, 1), cell(70, -8)])) == [(61, 1), (62, 0), (63, 0)]
}

test "a drag that's undone halfway draws no more" {
  var sketch = dragged([cell(1, 5), cell(4, 5)])
  sketch.undo()
  sketch.drag_to(cell(9, 5))
  expect places(sketch).is_empty()
}

test "the cursor starts at the bottom left, and stays on the map" {
  var sketch = Sketch(314, Road.empty())
  for (columns, rows) in [(-1, 0), (0, -1)] { sketch.move_cursor(columns, rows) }
  expect sketch.cursor == cell(0, 0)
  for (columns, rows) in [(1, 0), (0, 1)].repeat(70) { sketch.move_cursor(columns, rows) }
  expect sketch.cursor == cell(63, 19)
}
