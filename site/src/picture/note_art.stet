// Draws what has to do with the music: the stave, the playhead and the beads.
import browser
import ../glass/color { Color, hsl }
import ../glass/geometry { Point, center_of, column_width, point, rect_of }
import ../rules/beads { Bead }
import ../rules/folding { Cell, table_rows }
import ../rules/scale
import ../rules/sheet { Voice }
import ../rules/show { Show }
import ./camera { Camera }
import ./ink { Pen, lead }
import ./pose { Pose }

table color_of(voice: Voice) -> Color {
  :road    => hsl(352.0, 95.0, 52.0)
  :river   => hsl(186.0, 95.0, 46.0)
  :railway => hsl(38.0, 100.0, 50.0)
}

// Each row has a line across the sky, with the name of its pitch.
pub fn draw_stave(pen: Pen, camera: Camera, show: Show, lights: Map<Bead, F64>) {
  margin = min(camera.viewport.x * 0.012, 16.0)
  pen.font = "{(camera.scale.y * 15.0).clamp(9.0, 14.0).round()}px Georgia, serif"
  pen.text_baseline = :middle
  for row in 0..table_rows {
    y = camera.to_screen(center_of(Cell { column: 0, row })).y
    light =
      lights.map((bead, level) => if bead.cell.row == row { level } else { 0.0 }).max() else 0.0
    ink.trace_line(pen, [point(margin + 32.0, y), point(camera.viewport.x, y)])
    ink.stroke(pen, "rgb(220 215 255 / {0.06 + 0.2 * light})", 1.0)
    pen.fill_style = "rgb(255 241 207 / {0.45 + 0.55 * light})"
    pen.fill_text(scale.name_of(scale.pitch_of(row, show.tune.transposition)), margin, y)
  }
}

// The playhead is a sunbeam, which crosses the middle of a column just as that column sounds.
pub fn draw_playhead(pen: Pen, pose: Pose, show: Show, tick_progress: F64) {
  column = show.column() else return
  if show.act == :chord { return }
  rect = rect_of(show.sheet.outline())
  x = min((F64(column) + 0.5 + tick_progress) * column_width, rect.high.x)
  weight = pose.camera.weight()
  overshoot = point(0.0, 10.0 * weight)
  top = pose.project(point(x, rect.high.y)) - overshoot
  ink.trace_line(pen, [top, pose.project(point(x, rect.low.y)) + overshoot])
  ink.stroke(pen, "rgb(255 244 214 / 0.16)", 18.0 * weight)
  ink.stroke(pen, "rgb(255 250 235 / 0.85)", 2.0)
  ink.shine(pen, top, 22.0 * weight, hsl(45.0, 100.0, 80.0), 1.0)
}

// The voices go from the largest shape to the smallest, so that all three show on one cell.
pub fn draw_beads(pen: Pen, pose: Pose, counts: Map<Bead, Int>, lights: Map<Bead, F64>) {
  for voice in reverse Voice.all {
    for bead, count in counts {
      if bead.voice != voice { continue }
      center = pose.project(center_of(bead.cell), is_lifted: pose.lifts(bead.cell))
      radius = pose.camera.weight() * (6.6 + 0.7 * F64(count).log2())
      draw_bead(pen, voice, center, radius, lights.get(bead) else 0.0)
    }
  }
}

fn draw_bead(pen: Pen, voice: Voice, center: Point, size: F64, light: F64) {
  color = color_of(voice)
  radius = size * (1.0 + 0.35 * light * light)
  if light > 0.0 {
    ink.shine(pen, center, size * 5.5, color.lighter(18.0), 0.8 * light * light)
  }

  match voice {
    :road => ink.trace_circle(pen, center, radius)
    :river => trace_square(pen, center, point(0.0, 1.55 * radius))
    :railway => trace_square(pen, center, point(1.05 * radius, 1.05 * radius))
  }

  ink.fill(pen, color.lighter(light * (98.0 - color.lightness)).css())
  ink.stroke(pen, lead, size * 0.26)
  ink.trace_circle(pen, center - point(0.3, 0.35) * radius, radius * 0.2)
  ink.fill(pen, "rgb(255 255 255 / 0.7)")
}

fn trace_square(pen: Pen, center: Point, to_corner: Point) {
  to_next = to_corner.quarter_turn()
  ink.trace_shape(pen, [center + to_corner, center + to_next, center - to_corner, center - to_next])
}
