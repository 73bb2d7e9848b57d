// Dragging one part of the map toward another folds it there.
import browser
import ../glass/geometry { Point, Rect, point, rect_of }
import ../rules/creases
import ../rules/folding { Axis, Fold, Outline, Side }
import ./camera { Camera }
import ./ink { Pen, lead }
import ./pose { crease_position }

// Anything shorter, in pixels, is a click or a change of mind.
const shortest_drag = 24.0

// The points are on the canvas.
pub data Drag { pointer: Int, from: Point, to: Point }

// The fold that comes nearest to laying the start of the drag on its end.
pub fn Drag.fold(self, camera: Camera, outline: Outline) -> Fold? {
  moved = @to - @from
  if moved.length() < shortest_drag { return none }
  axis: Axis = if moved.x.abs() >= moved.y.abs() { :sideways } else { :upright }
  (from, to) = (camera.to_table(@from).along(axis), camera.to_table(@to).along(axis))
  flap: Side = if from < to { :low } else { :high }
  creases.folds_of(outline, axis, flap)
    .min_by(fold => (crease_position(fold) - (from + to) / 2.0).abs())
}

// Marks the flap and the crease of a fold that's about to be made.
pub fn draw_preview(pen: Pen, camera: Camera, outline: Outline, fold: Fold) {
  Rect { low, high } = rect_of(outline)
  at = crease_position(fold)
  (start, end) = match fold.axis {
    :sideways => (point(at, low.y), point(at, high.y))
    :upright => (point(low.x, at), point(high.x, at))
  }

  flap = if fold.flap == :low { Rect { low, high: end } } else { Rect { low: start, high } }
  ink.trace_shape(pen, flap.corners().map(corner => camera.to_screen(corner)))
  ink.fill(pen, "rgb(255 250 235 / 0.35)")
  ink.trace_line(pen, [camera.to_screen(start), camera.to_screen(end)])
  ink.stroke(pen, lead, 8.0)
  pen.set_line_dash([12, 12])
  ink.stroke(pen, "white", 4.0)
  pen.set_line_dash(List<F64>())
}
