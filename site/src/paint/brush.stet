// Small strokes that the other painters share.
import browser
import math { tau }
import ../rules/vector { Vector }
import ./camera

pub type Pen = CanvasRenderingContext2D

pub fn trace_line(pen: Pen, points: [Vector]) {
  pen.begin_path()
  for point in points { pen.line_to(point.x, point.y) }
}

pub fn trace_oval(pen: Pen, center: Vector, half_width: F64, half_height: F64) {
  pen.begin_path()
  pen.ellipse(center.x, center.y, half_width, half_height, 0, 0, tau)
}

// A level circle over a place on the floor.
pub fn trace_disc(pen: Pen, center: Vector, radius: F64, above: F64 = 0.0) {
  size = radius * camera.scale_at(center)
  trace_oval(pen, camera.project(center, above: above), size, size * camera.squash_at(center))
}

pub fn fill(pen: Pen, color: Str) {
  pen.fill_style = color
  pen.fill()
}

pub fn stroke(pen: Pen, color: Str, width: F64) {
  pen.stroke_style = color
  pen.line_width = width
  pen.stroke()
}

pub fn polygon(pen: Pen, points: [Vector], color: Str) {
  trace_line(pen, points)
  fill(pen, color)
}

pub fn line(pen: Pen, points: [Vector], color: Str, width: F64) {
  trace_line(pen, points)
  stroke(pen, color, width)
}

pub fn block(pen: Pen, x: F64, y: F64, width: F64, height: F64, color: Str) {
  pen.fill_style = color
  pen.fill_rect(x, y, width, height)
}

// Shades the traced shape as something round that's lit from the left.
pub fn shade_round(pen: Pen, left: F64, right: F64) {
  light = pen.create_linear_gradient(left, 0, right, 0)
  light.add_color_stop(0, "rgb(255 255 255 / 0)")
  light.add_color_stop(0.25, "rgb(255 255 255 / 0.3)")
  light.add_color_stop(0.55, "rgb(140 120 120 / 0.05)")
  light.add_color_stop(1, "rgb(50 30 40 / 0.38)")
  pen.fill_style = light
  pen.fill()
}

// A number from 0 to 1 that looks random, and is the same in every frame.
pub fn scatter(seed: Int) -> F64 { ((F64(seed) * 12.9898).sin() * 43758.5453).floor_mod(1.0) }

fn set_type(pen: Pen, size: F64) { pen.font = "bold {size.round()}px system-ui, sans-serif" }

// The width and height that `write` needs for some words, with their edge.
pub fn measure(pen: Pen, words: Str, size: F64) -> Vector {
  set_type(pen, size)
  Vector(pen.measure_text(words).width + size / 2.0, size * 1.25)
}

// Centered words, with a dark edge that keeps them legible on anything.
pub fn write(
  pen: Pen,
  words: Str,
  center: Vector,
  size: F64,
  color: Str,
  edge: Str = "rgb(35 22 16 / 0.85)",
) {
  set_type(pen, size)
  pen.text_align = :center
  pen.text_baseline = :middle
  pen.stroke_style = edge
  pen.line_width = size / 4.0
  pen.stroke_text(words, center.x, center.y)
  pen.fill_style = color
  pen.fill_text(words, center.x, center.y)
}

pub fn stroke_dashed(pen: Pen, color: Str, width: F64, dash: F64, gap: F64) {
  pen.save()
  pen.set_line_dash([dash, gap])
  stroke(pen, color, width)
  pen.restore()
}
