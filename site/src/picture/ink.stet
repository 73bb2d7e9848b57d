// The few strokes that everything on the canvas is drawn with.
import browser
import math { tau }
import ../glass/color { Color }
import ../glass/geometry { Point }

pub type Pen = CanvasRenderingContext2D

pub const lead = "#15101f"

pub fn add_line(pen: Pen, points: [Point]) {
  for i, at in points {
    if i == 0 { pen.move_to(at.x, at.y) } else { pen.line_to(at.x, at.y) }
  }
}

pub fn trace_line(pen: Pen, points: [Point]) {
  pen.begin_path()
  add_line(pen, points)
}

pub fn trace_shape(pen: Pen, corners: [Point]) {
  trace_line(pen, corners)
  pen.close_path()
}

pub fn trace_circle(pen: Pen, center: Point, radius: F64) {
  pen.begin_path()
  pen.arc(center.x, center.y, radius, 0, tau)
}

pub fn fill(pen: Pen, style: Str) {
  pen.fill_style = style
  pen.fill()
}

pub fn stroke(pen: Pen, style: Str, width: F64) {
  pen.stroke_style = style
  pen.line_width = width
  pen.stroke()
}

// A piece of glass, with lead around it.
pub fn pane(pen: Pen, corners: [Point], style: Str, leading: F64) {
  trace_shape(pen, corners)
  fill(pen, style)
  stroke(pen, lead, leading)
}

// Adds a pool of light that fades toward its edge.
pub fn shine(pen: Pen, center: Point, radius: F64, color: Color, strength: F64) {
  light = pen.create_radial_gradient(center.x, center.y, 0, center.x, center.y, radius)
  light.add_color_stop(0, color.css(opacity: strength))
  light.add_color_stop(0.4, color.css(opacity: strength * 0.35))
  light.add_color_stop(1, color.css(opacity: 0.0))
  pen.global_composite_operation = :lighter
  pen.fill_style = light
  pen.fill_rect(center.x - radius, center.y - radius, 2.0 * radius, 2.0 * radius)
  pen.global_composite_operation = :source_over
}
