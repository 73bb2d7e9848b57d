// Where the two hands are. The left one is on the low side, and the right one on the high.
import ../glass/geometry { Point, direction, point, rect_of }
import ../rules/folding { Side, panel_columns }
import ../rules/show { Show }
import ./pose { Flap, Pose, ease }

// `tip` is where the fingers end, on the canvas. `lift` is 0 when they point across the map and
// about 1.6 when they point up, and `spread` is 1 when they're splayed in alarm.
pub data Hand { side: Side, tip: Point, lift: F64 = 1.05, spread: F64 = 0.0 }

pub fn length_in(viewport: Point) -> F64 { min(viewport.x * 0.07 + 30.0, viewport.y * 0.24) }

// This is 1 for the hand whose fingers point right, and -1 for the other.
pub fn inward(side: Side) -> F64 {
  if side == :low { 1.0 } else { -1.0 }
}

pub fn Hand.move_toward(edit self, target: Hand, share: F64) {
  @tip = @tip.toward(target.tip, share)
  @lift += (target.lift - @lift) * share
  @spread += (target.spread - @spread) * share
}

// Where a hand would like to be, when the act has got this far.
pub fn wanted(side: Side, show: Show, progress: F64, pose: Pose) -> Hand {
  match show.act {
    :fold(_, :neat | :botched | :crammed) | :unfold(_, :by_hand) => folding(side, show, pose)
    :fold(_, :slapped) | :unfold(_, _) | :blow_away | :blow_in => flailing(side, pose)
    :lift_corner => pressing(side, show, pose, gap: 0.2 + 1.1 * ease(min(2.5 * progress, 1.0)))
    :play(_) | :join(_) if show.sheet.outline().columns.size() >= panel_columns =>
      holding(side, show, pose)
    :play(_) | :join(_) | :chord =>
      pressing(side, show, pose, gap: 0.2 + 0.03 * (90.0 * progress).sin())
  }
}

// A point on the map's left or right edge, this share of the way up.
fn on_edge(side: Side, show: Show, height: F64) -> Point {
  rect = rect_of(show.sheet.outline())
  point(if side == :low { rect.low.x } else { rect.high.x }, rect.low.y + rect.size().y * height)
}

fn grip(side: Side, edge: Point, pose: Pose) -> Hand {
  Hand { side, tip: edge + point(inward(side) * 0.04, -0.2) * length_in(pose.camera.viewport) }
}

fn holding(side: Side, show: Show, pose: Pose) -> Hand {
  grip(side, pose.project(on_edge(side, show, 0.5)), pose)
}

// For a sideways fold one hand carries the flap over, and for an upright one they both do.
fn folding(side: Side, show: Show, pose: Pose) -> Hand {
  Flap { fold, .. } = pose.flap else panic("a fold has a flap")
  if fold.axis == :sideways and fold.flap != side { return holding(side, show, pose) }
  height = if fold.axis == :sideways { 0.5 } else if fold.flap == :high { 0.95 } else { 0.05 }
  grip(side, pose.project(on_edge(side, show, height), is_lifted: true), pose)
}

// The gap between the hand and the map is in hand lengths.
fn pressing(side: Side, show: Show, pose: Pose, gap: F64) -> Hand {
  away = point(inward(side) * gap, 0.5) * length_in(pose.camera.viewport)
  Hand { side, tip: pose.project(on_edge(side, show, 0.5)) - away, lift: 1.5, spread: 0.5 * gap }
}

fn flailing(side: Side, pose: Pose) -> Hand {
  viewport = pose.camera.viewport
  wave = direction(pose.ripple_phase * 0.6 + inward(side))
  aloft = point(viewport.x * (0.5 - 0.4 * inward(side)), viewport.y * 0.3)
  Hand {
    side,
    tip: aloft + wave * (0.35 * length_in(viewport)),
    lift: 1.5 + 0.6 * wave.x,
    spread: 1.0,
  }
}
