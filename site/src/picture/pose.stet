// How the map hangs in the air at one instant: rippling in the wind, and perhaps with a flap up.
import math { pi }
import ../glass/geometry { Point, cell_at, column_width, point, row_height }
import ../rules/acts { Act }
import ../rules/folding { Cell, Fold }
import ./camera { Camera }

// The angle is 0 while the flap lies open, and pi once it's folded over.
pub data Flap { fold: Fold, angle: F64 }

pub data Pose {
  camera: Camera,
  flap: Flap? = none,
  // How far the ripples have run, and how many pixels high they are.
  ripple_phase: F64 = 0.0,
  ripple_height: F64 = 0.0,
  // How many widths of the canvas the wind has carried the map to the right.
  drift: F64 = 0.0,
}

pub fn flap_during(act: Act, progress: F64) -> Flap? {
  (fold, closed) = match act {
    :fold(fold, :botched) => (fold, ease(progress) + 0.3 * struggle(progress))
    :fold(fold, :slapped) => (fold, progress * progress)
    :fold(fold, _) => (fold, ease(progress))
    :unfold(fold, :by_hand | :sprung) => (fold, 1.0 - ease(progress))
    // The last rip is over early, which leaves a moment to take in the damage.
    :unfold(fold, :last_rip) => (fold, (1.0 - progress).powi(4))
    :unfold(fold, _) => (fold, (1.0 - progress).powi(2))
    else => return none
  }

  Flap { fold, angle: pi * closed }
}

pub fn drift_during(act: Act, progress: F64) -> F64 {
  match act {
    :blow_away => progress * progress
    :blow_in => -(1.0 - progress) * (1.0 - progress)
    else => 0.0
  }
}

pub fn ease(progress: F64) -> F64 { progress * progress * (3.0 - 2.0 * progress) }

// The flap gets most of the way over, is blown back, and has to be forced.
fn struggle(progress: F64) -> F64 { (2.0 * pi * progress).sin() * (pi * progress).sin() * 1.8 }

pub fn Pose.lifts(self, cell: Cell) -> Bool { @flap is some(flap) and flap.fold.lifts(cell) }

// Where a point of the table's map appears on the canvas. A point on the crease belongs to both
// sides, so the caller says which it means.
pub fn Pose.project(self, at: Point, is_lifted: Bool = false) -> Point {
  (turned, height) = if is_lifted and @flap is some(flap) { @turn(flap, at) } else { (at, 0.0) }
  viewport = @camera.viewport
  flat = @camera.to_screen(turned) - viewport / 2.0
  ripple = @ripple_height * @wave(flat).sin()
  distance = 2.2 * max(viewport.x, viewport.y)
  seen = point(flat.x * @camera.paunch(turned.y), flat.y + ripple)
    * (distance / (distance - height - 4.0 * ripple))
  viewport / 2.0 + seen + point(viewport.x * 1.05, -0.5 * seen.x - 0.3 * viewport.y) * @drift
}

// The cell that's seen at a pixel, while no flap is up. Ripples move nearby points nearly alike.
pub fn Pose.cell_under(self, pixel: Point) -> Cell {
  rippled_by = @project(@camera.to_table(pixel)) - pixel
  cell_at(@camera.to_table(pixel - rippled_by))
}

// How much lighter or darker the glass is at a point of the canvas. The sun is behind the middle of
// the map, and each ripple catches it on one side.
pub fn Pose.daylight(self, pixel: Point) -> F64 {
  from_middle = pixel - @camera.viewport / 2.0
  5.0 - 34.0 * from_middle.length() / @camera.viewport.length() + 2.5 * @wave(from_middle).cos()
}

fn Pose.wave(self, from_middle: Point) -> F64 {
  (from_middle.x * 9.0 + from_middle.y * 3.0) / @camera.viewport.x - @ripple_phase
}

// Swings a point about the crease. This gives the point that's beneath it, and its height in
// pixels.
fn Pose.turn(self, flap: Flap, at: Point) -> (Point, F64) {
  axis = flap.fold.axis
  crease = crease_position(flap.fold)
  reach = at.along(axis) - crease
  along = crease + reach * flap.angle.cos()
  height = reach.abs() * flap.angle.sin() * @camera.scale.along(axis)
  (if axis == :sideways { point(along, at.y) } else { point(at.x, along) }, height)
}

pub fn crease_position(fold: Fold) -> F64 {
  F64(fold.crease) * point(column_width, row_height).along(fold.axis)
}
