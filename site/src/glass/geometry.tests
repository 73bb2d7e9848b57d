fn square(left: F64, bottom: F64) -> List<Point> {
  Rect { low: point(left, bottom), high: point(left + 4.0, bottom + 4.0) }.corners()
}

test "two squares share a corner, or nothing" {
  shared = overlap(square(0.0, 0.0), square(2.0, 3.0))
  expect shared.size == 4 and middle_of(shared) == point(3.0, 3.5)
  expect overlap(square(0.0, 0.0), square(5.0, 0.0)).is_empty()
}

test "a line that leaves a shape and comes back is cut in two" {
  line = [point(1.0, 2.0), point(2.0, 6.0), point(3.0, 2.0)]
  expect stretches_inside(line, square(0.0, 0.0))
    == [[point(1.0, 2.0), point(1.5, 4.0)], [point(2.5, 4.0), point(3.0, 2.0)]]
}

test "a curve passes through each of its stops" {
  stops = [point(0.0, 0.0), point(20.0, 90.0), point(60.0, 30.0)]
  expect stops.all(stop => curve_through(stops).has(stop))
}
