// Draws what has to do with the music: the stave, the playhead, the beads and the cursor.
import browser
import ../glass/color { Color, tint }
import ../glass/geometry { Point, Rect, center_of, column_width, point, rect_of, row_height }
import ../rules/beads { Bead }
import ../rules/folding { Cell, table_rows }
import ../rules/scale
import ../rules/show { Show }
import ../rules/voices { Voice }
import ./camera { Camera }
import ./ink { Pen, lead }
import ./pose { Pose }

table color_of(voice: Voice) -> Color {
  :road    => tint(22.0, 92.0, 63.0)
  :river   => tint(215.0, 46.0, 74.0)
  :railway => tint(68.0, 56.0, 76.0)
}

// Each row has a line across the sky, which brightens while that pitch sounds.
pub fn draw_stave(pen: Pen, camera: Camera, lights: Map<Bead, F64>) {
  for row in 0..table_rows {
    y = height_of(row, camera)
    ink.trace_line(pen, [point(48.0, y), point(camera.viewport.x, y)])
    ink.stroke(pen, "rgb(220 215 255 / {0.06 + 0.2 * light_in(row, lights)})", 1.0)
  }
}

// Each name is on a dark plate, so that it can be read over a sleeve or a glove.
pub fn draw_pitch_names(pen: Pen, camera: Camera, show: Show, lights: Map<Bead, F64>) {
  size = min(camera.scale.y * 16.0, camera.viewport.x * 0.028).clamp(9.0, 15.0)
  pen.font = "{size.round()}px Georgia, serif"
  pen.text_baseline = :middle
  left = min(camera.viewport.x * 0.012, 16.0)
  pen.begin_path()
  for row in 0..table_rows {
    top = height_of(row, camera) - 0.7 * size
    pen.round_rect(left - 0.3 * size, top, 2.5 * size, 1.3 * size, 0.3 * size)
  }

  ink.fill(pen, lead)

  // On the smallest screens there's room to name only every other row.
  is_cramped = row_height * camera.scale.y < 0.7 * size
  for row, name in pitch_names(show) {
    if is_cramped and row % 2 == 1 { continue }
    pen.fill_style = "rgb(255 241 207 / {0.7 + 0.3 * light_in(row, lights)})"
    pen.fill_text(name, left, height_of(row, camera))
  }
}

fn pitch_names(show: Show) -> List<Text> {
  List.filled_by(table_rows, row => scale.name_of(scale.pitch_of(row, show.tune.transposition)))
}

expect pitch_names(Show(1))[..10].join(" ") == "B1 F♯2 D3 F♯3 A3 B3 D4 E4 F♯4 A4"

fn height_of(row: Int, camera: Camera) -> F64 {
  camera.to_screen(center_of(Cell { column: 0, row })).y
}

fn light_in(row: Int, lights: Map<Bead, F64>) -> F64 {
  lights.map((bead, light) => if bead.cell.row == row { light } else { 0.0 }).max() else 0.0
}

// The playhead is a sunbeam, which crosses the middle of a column just as that column sounds.
pub fn draw_playhead(pen: Pen, pose: Pose, show: Show, tick_progress: F64) {
  column = show.column() else return
  if show.act == :chord { return }
  rect = rect_of(show.sheet.outline())
  x = min((F64(column) + 0.5 + tick_progress) * column_width, rect.high.x)
  weight = pose.camera.weight()
  overshoot = point(0.0, 10.0 * weight)
  top = pose.project(point(x, rect.high.y)) - overshoot
  ink.trace_line(pen, [top, pose.project(point(x, rect.low.y)) + overshoot])
  ink.stroke(pen, "rgb(255 244 214 / 0.16)", 18.0 * weight)
  ink.stroke(pen, "rgb(255 250 235 / 0.85)", 2.0)
  ink.shine(pen, top, 22.0 * weight, tint(90.0, 28.0, 92.0), 1.0)
}

// This frames a cell, and leaves its bead in view.
pub fn draw_cursor(pen: Pen, pose: Pose, cell: Cell, style: Str) {
  (center, reach) = (center_of(cell), point(column_width, row_height) * 0.6)
  corners = Rect { low: center - reach, high: center + reach }.corners()
  ink.trace_shape(pen, corners.map(corner => pose.project(corner)))
  ink.stroke(pen, lead, 7.0 * pose.camera.weight())
  ink.stroke(pen, style, 3.5 * pose.camera.weight())
}

pub fn draw_beads(pen: Pen, pose: Pose, counts: Map<Bead, Int>, lights: Map<Bead, F64>) {
  for voice in reverse Voice.all {
    for bead, count in counts {
      if bead.voice != voice { continue }
      center = pose.project(center_of(bead.cell), is_lifted: pose.lifts(bead.cell))
      radius = pose.camera.weight() * (6.6 + 0.7 * F64(count).log2()) * nesting(bead, counts)
      draw_bead(pen, voice, center, radius, lights.get(bead) else 0.0)
    }
  }
}

// Beads that share a cell are set one inside another, with the earliest voice in the middle.
fn nesting(bead: Bead, counts: Map<Bead, Int>) -> F64 {
  sharers = Voice.all.filter(voice => counts.has(Bead { voice, cell: bead.cell }))
  inside = sharers.count(voice => Int(voice) < Int(bead.voice))
  1.0 + 0.55 * F64(inside) - 0.22 * F64(sharers.size - 1)
}

fn draw_bead(pen: Pen, voice: Voice, center: Point, size: F64, light: F64) {
  color = color_of(voice)
  radius = size * (1.0 + 0.5 * light * light)
  if light > 0.0 {
    ink.shine(pen, center, size * 5.5, color.toward_white(0.45), 0.85 * light * light)
  }

  match voice {
    :road => ink.trace_circle(pen, center, radius)
    :river => trace_square(pen, center, point(0.0, 1.55 * radius))
    :railway => trace_square(pen, center, point(1.05 * radius, 1.05 * radius))
  }

  ink.fill(pen, color.toward_white(min(1.3 * light, 1.0)).css())
  ink.stroke(pen, lead, size * 0.26)
  ink.trace_circle(pen, center - point(0.3, 0.35) * radius, radius * 0.2)
  ink.fill(pen, "rgb(255 255 255 / 0.7)")
}

fn trace_square(pen: Pen, center: Point, to_corner: Point) {
  to_next = to_corner.quarter_turn()
  ink.trace_shape(pen, [center + to_corner, center + to_next, center - to_corner, center - to_next])
}
