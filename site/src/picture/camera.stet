// Fits the map to the canvas, and moves in as the map gets smaller.
import ../glass/geometry { Point, Rect, column_width, point, rect_of }
import ../rules/folding { panel_columns, whole_table }

const panel_width = F64(panel_columns) * column_width

// `frame` is the part of the table that's in the picture. `viewport` is the canvas's size, and
// `scale` is how many of its pixels one unit of the table takes.
pub type Camera {
  pub readonly frame: Rect,
  pub readonly viewport: Point,
  pub readonly scale: Point,
}

pub fn Camera.new(frame: Rect, viewport: Point) -> Camera {
  // The margins are for the hands, and for the names of the notes.
  room = point(viewport.x * 0.8, viewport.y * 0.84)
  table = rect_of(whole_table).size()
  flat = min(room.x / table.x, room.y / table.y)

  // The camera doesn't quite keep up, so that a folded map still looks smaller than a flat one.
  width = max(frame.size().x, panel_width)
  fit = min(room.x / width, room.y / frame.size().y)
  zoom = flat * (fit / flat).pow(0.85)

  // The map stretches a little into whatever room is spare, and bulges when it's crammed.
  spare = point(room.x / width, room.y / frame.size().y) / fit
  bulge = (width / frame.size().x).pow(0.52)
  Camera { frame, viewport, scale: point(stretch(spare.x) * bulge, stretch(spare.y)) * zoom }
}

fn stretch(spare: F64) -> F64 { min(spare.sqrt(), 1.7) }

pub fn Camera.moved_toward(self, target: Rect, share: F64) -> Camera {
  low = @frame.low.toward(target.low, share)
  Camera(Rect { low, high: @frame.high.toward(target.high, share) }, @viewport)
}

pub fn Camera.to_screen(self, at: Point) -> Point {
  offset = at - @frame.center()
  @viewport / 2.0 + point(offset.x * @scale.x, -offset.y * @scale.y)
}

pub fn Camera.to_table(self, pixel: Point) -> Point {
  offset = pixel - @viewport / 2.0
  @frame.center() + point(offset.x / @scale.x, -offset.y / @scale.y)
}

// How much wider a crammed map is at this height than at its ends.
pub fn Camera.paunch(self, y: F64) -> F64 {
  cramming = max(1.0 - @frame.size().x / panel_width, 0.0)
  from_waist = 2.0 * (y - @frame.center().y) / @frame.size().y
  1.0 + 0.4 * cramming * cramming * max(1.0 - from_waist * from_waist, 0.0)
}

// What lines and beads are scaled by. They grow more slowly than the map does.
pub fn Camera.weight(self) -> F64 { min(@scale.x, @scale.y).pow(0.65) }
