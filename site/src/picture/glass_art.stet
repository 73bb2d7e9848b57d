// Draws piles of glass, with the routes and the names that are on them.
import browser
import math { tau }
import ../glass/geometry { Point, center_of, middle_of, point, rect_of }
import ../glass/landscape { Pane, label_height }
import ../glass/piles { Label, Pile }
import ../rules/beads { Bead }
import ../rules/sheet { Sheet }
import ../rules/voices { Voice }
import ./ink { Pen, lead }
import ./pose { Pose }

// How far across the table a sounding note lights the panes around it.
const light_reach = 46.0

pub fn draw(pen: Pen, pose: Pose, piles: [Pile], sheet: Sheet, lights: Map<Bead, F64>) {
  for pile in piles { draw_thickness(pen, pose, pile) }
  for pile in piles { draw_shards(pen, pose, pile, lights) }
  for pile in piles {
    ink.trace_shape(pen, project(pose, pile, rect_of(pile.outline).rim()))
    ink.stroke(pen, lead, 3.6 * pose.camera.weight())
  }

  for is_buried in [true, false] {
    draw_paint(pen, pose, piles, is_buried)
    draw_routes(pen, pose, piles, sheet, is_buried)
  }
}

fn project(pose: Pose, pile: Pile, points: [Point]) -> List<Point> {
  is_lifted = pose.lifts(pile.corner())
  points.map(at => pose.project(at, is_lifted: is_lifted))
}

// The edges of the layers underneath stick out, since nobody folds a map straight.
fn draw_thickness(pen: Pen, pose: Pose, pile: Pile) {
  weight = pose.camera.weight()
  corners = project(pose, pile, rect_of(pile.outline).rim())
  for layer in reverse 1..=(F64(pile.depth).log2() * 1.5).to_int_clamped() {
    slip = F64(layer) * weight
    slipped = List.filled_by(corners.size, i => {
      corners[i]
        + (
          geometry.direction(F64(layer) * 2.4 + tau * F64(i) / F64(corners.size)) + point(0.3, 0.6)
        ) * slip
    })

    color = pile.shards[layer * 7 % pile.shards.size].color
    ink.pane(pen, slipped, color.lighter(12.0).css(), weight)
  }
}

fn draw_shards(pen: Pen, pose: Pose, pile: Pile, lights: Map<Bead, F64>) {
  leading = pose.camera.weight() * 2.2 / F64(min(pile.depth, 3)).pow(0.8)
  for shard in pile.shards {
    corners = project(pose, pile, shard.corners)
    color = shard.color.lighter(light_on(shard, lights) * 24.0 + pose.daylight(corners[0]))
    ink.pane(pen, corners, color.lighter(-3.5).css(), leading)

    // Glass is thinnest, and so brightest, away from the lead.
    heart = middle_of(corners).toward(corners[0], 0.2)
    ink.trace_shape(pen, corners.map(corner => corner.toward(heart, 0.3)))
    ink.fill(pen, color.css())
  }
}

fn light_on(shard: Pane, lights: Map<Bead, F64>) -> F64 {
  middle = middle_of(shard.corners)
  var brightest = 0.0
  for bead, light in lights {
    brightest =
      max(brightest, light * (1.0 - middle.distance_to(center_of(bead.cell)) / light_reach))
  }

  brightest
}

// Makes one path of all of a voice's lines that are on top, or of all those that are buried.
fn trace_lines(pen: Pen, pose: Pose, piles: [Pile], voice: Voice?, is_buried: Bool) {
  pen.begin_path()
  for pile in piles {
    for trace in pile.traces {
      if trace.line.voice == voice and (trace.under > 0) == is_buried {
        ink.add_line(pen, project(pose, pile, trace.line.points))
      }
    }
  }
}

// Buried routes get thinner and fainter as the piles deepen, or they'd hide the glass.
fn draw_routes(pen: Pen, pose: Pose, piles: [Pile], sheet: Sheet, is_buried: Bool) {
  depth = F64(piles.map(pile => pile.depth).max() else return)
  width = if is_buried { 4.2 / depth.pow(0.33) } else { 6.2 / depth.pow(0.15) }
  pen.save()
  if is_buried { pen.global_alpha *= min(1.5 / depth.pow(0.3), 1.0) }
  for voice in reverse Voice.all {
    if not sheet.has_voice(voice) { continue }
    trace_lines(pen, pose, piles, voice, is_buried)
    stroke_route(pen, voice, width * pose.camera.weight())
  }

  pen.restore()
}

fn stroke_route(pen: Pen, voice: Voice, width: F64) {
  ink.stroke(pen, lead, width * 1.7)
  match voice {
    :road => ink.stroke(pen, "#fff1cf", width)
    :river => ink.stroke(pen, "#35b4ff", width * 1.1)
    :railway => {
      pen.set_line_dash([width * 1.1, width * 2.0])
      ink.stroke(pen, "#ffc94d", width * 0.6)
      pen.set_line_dash(List<F64>())
    }
  }
}

fn draw_paint(pen: Pen, pose: Pose, piles: [Pile], is_buried: Bool) {
  paint = if is_buried { "rgb(24 12 30 / 0.4)" } else { "rgb(24 12 30 / 0.8)" }
  trace_lines(pen, pose, piles, none, is_buried)
  ink.stroke(pen, paint, 1.5 * pose.camera.weight())
  for pile in piles {
    for label in pile.labels {
      if (label.under > 0) == is_buried { draw_label(pen, pose, pile, label) }
    }
  }
}

// A name is painted on the glass, so it's mirrored and foreshortened with it.
fn draw_label(pen: Pen, pose: Pose, pile: Pile, label: Label) {
  steps = [Point {}, point(label.facing.x, 0.0), point(0.0, -label.facing.y)]
  seen = project(pose, pile, steps.map(step => label.at + step))
  (right, down) = (seen[1] - seen[0], seen[2] - seen[0])
  pen.save()
  pen.transform(right.x, right.y, down.x, down.y, seen[0].x, seen[0].y)
  pen.global_alpha *= if label.under > 0 { 0.3 } else { 0.95 }
  pen.font = "italic bold 15px Georgia, serif"
  pen.text_align = :center
  pen.text_baseline = :middle
  half = pen.measure_text(label.text).width / 2.0 + 8.0
  pen.begin_path()
  pen.rect(-half, -label_height / 2.0, 2.0 * half, label_height)
  ink.fill(pen, "#fbeecb")
  ink.stroke(pen, lead, 2.0)
  pen.fill_style = lead
  pen.fill_text(label.text, 0, 1)
  pen.restore()
}
