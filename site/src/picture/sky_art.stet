// Draws the gale itself: long curls of air, and leaves of glass that tumble along in it.
import browser
import math { pi, tau }
import random { Rng }
import ../glass/color { tint }
import ../glass/geometry { Point, direction, point }
import ./ink { Pen, lead }

// `travel` is how many widths of the canvas the air has moved.
pub data Wind { strength: F64 = 0.0, travel: F64 = 0.0 }

pub fn Wind.blow(edit self, strength: F64, seconds: F64) {
  @strength += (strength - @strength) * min(6.0 * seconds, 1.0)
  @travel += seconds * (0.04 + 1.7 * @strength)
}

// The same seed deals out the same curls and leaves in every frame, so they need no state.
pub fn draw(pen: Pen, viewport: Point, wind: Wind) {
  var rng = random.new(1)
  for _ in 0..16 { draw_curl(pen, viewport, wind, edit rng) }
  for _ in 0..20 { draw_leaf(pen, viewport, wind, edit rng) }
}

// Things wrap round well outside the canvas.
fn carried(viewport: Point, wind: Wind, edit rng: Rng) -> Point {
  across = (rng.float() * 1.6 + wind.travel * (0.7 + 0.8 * rng.float())).floor_mod(1.6) - 0.3
  down = rng.float() + 0.04 * (across * 7.0 + rng.float() * tau).sin()
  point(across * viewport.x, down * viewport.y)
}

// A curl runs nearly straight, and then turns ever more tightly.
fn draw_curl(pen: Pen, viewport: Point, wind: Wind, edit rng: Rng) {
  steps = 40
  stride = viewport.x * (0.003 + 0.004 * rng.float())
  tightness = if rng.chance(0.5) { -9.0 } else { 0.0 }
  var points: List<Point> = [carried(viewport, wind, edit rng)]
  for step in 0..steps {
    share = F64(step) / F64(steps)
    heading = 0.16 * (points[step].x * 0.012).sin() + tightness * share.powi(6)
    points.push(points[step] + direction(heading) * (stride * (1.0 - 0.6 * share)))
  }

  ink.trace_line(pen, points)
  ink.stroke(pen, "rgb(190 205 255 / {0.14 + 0.4 * wind.strength})", 1.0 + 2.0 * wind.strength)
}

fn draw_leaf(pen: Pen, viewport: Point, wind: Wind, edit rng: Rng) {
  center = carried(viewport, wind, edit rng)
  spin = wind.travel * (6.0 + 14.0 * rng.float()) + rng.float() * pi
  along = direction(spin) * (8.0 + 9.0 * rng.float())
  across = along.quarter_turn() * (0.5 * (spin * 1.7).cos())
  outline = [(1.0, 0.0), (0.3, 0.8), (-0.4, 1.0), (-1.0, 0.0), (-0.4, -1.0), (0.3, -0.8)]
  ink.trace_shape(pen, outline.map(((u, v)) => center + along * u + across * v))
  ink.fill(pen, tint(30.0 + 100.0 * rng.float(), 55.0, 76.0).css(opacity: 0.85))
  ink.add_line(pen, [center + along, center - along * 1.3])
  ink.stroke(pen, lead, 1.0)
}
