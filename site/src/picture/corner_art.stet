// Draws the corner that begins to lift once the map has been put away, and the light under it.
import ../glass/color { tint }
import ../glass/geometry { Rect, point }
import ./ink { Pen }
import ./pose { Pose, ease }

pub fn draw(pen: Pen, pose: Pose, wad: Rect, progress: F64) {
  // Nothing happens until the hands have dared to let go.
  peel = ease(max(progress - 0.2, 0.0) / 0.8)
  if peel == 0.0 { return }

  corner = pose.project(wad.high)
  along = pose.project(wad.high - point(0.5 * peel * wad.size().x, 0.0))
  down = pose.project(wad.high - point(0.0, 0.3 * peel * wad.size().y))
  hinge = along.toward(down, 0.5)
  flutter = 0.12 * (46.0 * progress).sin()
  tip = corner.toward(hinge, peel * (1.7 + flutter))
    - point(0.0, 0.8 * peel * along.distance_to(down))

  leading = 2.0 * pose.camera.weight()
  ink.pane(pen, [along, corner, down], "#ffd76b", leading)
  ink.shine(pen, hinge, 0.85 * along.distance_to(down), tint(84.0, 48.0, 85.0), 0.7 * peel)
  ink.pane(pen, [along, tip, hinge], "#7fcf6a", leading)
  ink.pane(pen, [hinge, tip, down], "#4db3ee", leading)
}
