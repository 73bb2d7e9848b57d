// Points, lines and convex shapes on the table, where y points up as the pitch does.
import ../rules/folding { Axis, Cell, Outline }

pub const column_width = 20.0
pub const row_height = 30.0

pub data Point { x: F64 = 0.0, y: F64 = 0.0 }
pub Point is vector

pub data Rect { low: Point, high: Point }

// The points that lie behind a line. `outward` points away from them.
data HalfPlane { through: Point, outward: Point }

pub fn point(x: F64, y: F64) -> Point { Point { x, y } }
pub fn direction(angle: F64) -> Point { point(angle.cos(), angle.sin()) }

pub fn Point.along(self, axis: Axis) -> F64 {
  if axis == :sideways { @x } else { @y }
}

pub fn Point.length(self) -> F64 { (@x * @x + @y * @y).sqrt() }
pub fn Point.distance_to(self, other: Point) -> F64 { (other - self).length() }
pub fn Point.toward(self, other: Point, share: F64) -> Point { self + (other - self) * share }
pub fn Point.quarter_turn(self) -> Point { point(@y, -@x) }

pub fn Rect.size(self) -> Point { @high - @low }
pub fn Rect.center(self) -> Point { @low.toward(@high, 0.5) }

pub fn Rect.including(self, other: Rect) -> Rect {
  Rect {
    low: point(min(@low.x, other.low.x), min(@low.y, other.low.y)),
    high: point(max(@high.x, other.high.x), max(@high.y, other.high.y)),
  }
}

// Like every shape here, these go counterclockwise.
pub fn Rect.corners(self) -> List<Point> {
  [@low, point(@high.x, @low.y), @high, point(@low.x, @high.y)]
}

// The corners with more points between them, so that the sides can be bent.
pub fn Rect.rim(self) -> List<Point> {
  corners = @corners()
  List.filled_by(32, i => corners[i / 8].toward(corners[(i / 8 + 1) % 4], F64(i % 8) / 8.0))
}

pub fn rect_of(outline: Outline) -> Rect {
  Rect {
    low: point(F64(outline.columns.from) * column_width, F64(outline.rows.from) * row_height),
    high: point(F64(outline.columns.to) * column_width, F64(outline.rows.to) * row_height),
  }
}

pub fn center_of(cell: Cell) -> Point {
  point((F64(cell.column) + 0.5) * column_width, (F64(cell.row) + 0.5) * row_height)
}

// This may be off the table.
pub fn cell_at(at: Point) -> Cell {
  Cell {
    column: (at.x / column_width).floor().to_int_clamped(),
    row: (at.y / row_height).floor().to_int_clamped(),
  }
}

pub fn middle_of(corners: [Point]) -> Point {
  point(corners.sum(corner => corner.x), corners.sum(corner => corner.y)) / F64(corners.size)
}

// The part of a shape that's nearer to `site` than to `rival`.
pub fn nearer_part(shape: [Point], site: Point, rival: Point) -> List<Point> {
  HalfPlane { through: site.toward(rival, 0.5), outward: rival - site }.cut_shape(shape)
}

// What two shapes have in common, which may be nothing.
pub fn overlap(take shape: List<Point>, other: [Point]) -> List<Point> {
  for side in sides_of(other) { shape = side.cut_shape(shape) }
  shape
}

// The stretches of a line that are inside a shape.
pub fn stretches_inside(line: [Point], shape: [Point]) -> List<List<Point>> {
  var stretches: List<List<Point>> = [line.list()]
  for side in sides_of(shape) {
    stretches = stretches.flat_map(stretch => side.cut_line(stretch))
  }

  stretches
}

// A Catmull-Rom curve, which passes through every stop. They go from left to right, and so does it.
pub fn curve_through(stops: [Point]) -> List<Point> {
  pieces = 6
  var curve = stops.first_items(1).list()
  for i in 1..stops.size {
    (from, to) = (stops[i - 1], stops[i])
    leaving = from + no_wider_than((to - stops[max(i - 2, 0)]) / 6.0, to.x - from.x)
    arriving = to - no_wider_than((stops[min(i + 1, stops.size - 1)] - from) / 6.0, to.x - from.x)
    for piece in 1..=pieces {
      curve.push(bezier(from, leaving, arriving, to, F64(piece) / F64(pieces)))
    }
  }

  curve
}

fn no_wider_than(step: Point, width: F64) -> Point { step * min(width / step.x, 1.0) }

pub fn bezier(a: Point, b: Point, c: Point, d: Point, t: F64) -> Point {
  u = 1.0 - t
  a * (u * u * u) + b * (3.0 * u * u * t) + c * (3.0 * u * t * t) + d * (t * t * t)
}

fn sides_of(shape: [Point]) -> List<HalfPlane> {
  List.filled_by(shape.size, i => {
    HalfPlane {
      through: shape[i],
      outward: (shape[(i + 1) % shape.size] - shape[i]).quarter_turn(),
    }
  })
}

fn HalfPlane.excess(self, at: Point) -> F64 {
  (at.x - @through.x) * @outward.x + (at.y - @through.y) * @outward.y
}

fn HalfPlane.has(self, at: Point) -> Bool { @excess(at) < 0.0 }

fn HalfPlane.crossing(self, from: Point, to: Point) -> Point {
  from.toward(to, @excess(from) / (@excess(from) - @excess(to)))
}

fn HalfPlane.cut_shape(self, shape: [Point]) -> List<Point> {
  var kept = List<Point>()
  for i, corner in shape {
    next = shape[(i + 1) % shape.size]
    if @has(corner) { kept.push(corner) }
    if @has(corner) != @has(next) { kept.push(@crossing(corner, next)) }
  }

  kept
}

fn HalfPlane.cut_line(self, line: [Point]) -> List<List<Point>> {
  var stretches = List<List<Point>>(), stretch = List<Point>()
  for i, at in line {
    if i > 0 and @has(line[i - 1]) != @has(at) { stretch.push(@crossing(line[i - 1], at)) }
    if @has(at) {
      stretch.push(at)
    } else if not stretch.is_empty() {
      stretches.push(stretch.take())
    }
  }

  if not stretch.is_empty() { stretches.push(stretch) }
  stretches
}
