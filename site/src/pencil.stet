// Tells a click from a drag, for a mouse or a finger that's drawing.
import ./drawing
import ./glass/geometry { Point, point }
import ./picture/pose { Pose }
import ./rules/folding { Axis, Cell, whole_table }

// A click may wobble into the next cell by less than this many pixels.
const shortest_drag = 6.0

// `start` is the cell that a click would be in, or that a drag would begin from.
data Press { pointer: Int, from: Point, start: Cell, is_drag: Bool = false }

var pressed: Press? = none

pub live is_dragging = drawing.is_ready and @pressed?.is_drag == true

pub fn put_down(event: PointerEvent, pose: Pose) {
  // A second finger means a pinch or a slip.
  if @pressed is not none { return cancel() }
  at = point(event.x, event.y)
  @pressed = Press { pointer: event.id, from: at, start: pose.cell_under(at) }
  move(event, pose)
}

pub fn move(event: PointerEvent, pose: Pose) {
  if not drawing.is_ready { return cancel() }
  at = point(event.x, event.y)
  cell = pose.cell_under(at)
  drawing.point_at(cell)
  var press = @pressed else return
  if press.pointer != event.id { return }

  if not press.is_drag and cell != press.start and at.distance_to(press.from) >= shortest_drag {
    press.is_drag = reaches_the_map(press.start, cell)
    if press.is_drag { drawing.make(:begin_drag(press.start)) } else { press.start = cell }
    @pressed = press
  }

  if press.is_drag { drawing.make(:drag_to(cell)) }
}

pub fn lift(event: PointerEvent, pose: Pose) {
  if @pressed?.pointer != event.id { return }
  move(event, pose)
  press = @pressed.take() else return
  if not press.is_drag and whole_table.has(press.start) { drawing.make(:click(press.start)) }
}

pub fn cancel() { @pressed = none }

fn reaches_the_map(from: Cell, to: Cell) -> Bool {
  Axis.all.all(axis => {
    (span, a, b) = (whole_table.along(axis), from.along(axis), to.along(axis))
    span.from <= max(a, b) and min(a, b) < span.to
  })
}
