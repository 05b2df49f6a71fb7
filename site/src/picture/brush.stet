// Small strokes that all the drawings share.
import browser
import math { tau }
import ../rules/point { Point }

pub type Pen = CanvasRenderingContext2D

pub fn trace_path(pen: Pen, points: [Point]) {
  pen.begin_path()
  for point in points { pen.line_to(point.x, point.y) }
}

pub fn stroke(pen: Pen, color: Str, width: F64) {
  pen.stroke_style = color
  pen.line_width = width
  pen.line_cap = :round
  pen.line_join = :round
  pen.stroke()
}

pub fn fill(pen: Pen, color: Str) {
  pen.fill_style = color
  pen.fill()
}

pub fn line(pen: Pen, points: [Point], color: Str, width: F64) {
  trace_path(pen, points)
  stroke(pen, color, width)
}

pub fn polygon(pen: Pen, corners: [Point], color: Str) {
  trace_path(pen, corners)
  fill(pen, color)
}

pub fn oval(pen: Pen, center: Point, across: F64, up: F64, color: Str, tilt: F64 = 0.0) {
  pen.begin_path()
  pen.ellipse(center.x, center.y, across, up, tilt, 0, tau)
  fill(pen, color)
}

pub fn disc(pen: Pen, center: Point, radius: F64, color: Str) {
  oval(pen, center, radius, radius, color)
}

pub fn box(pen: Pen, left: F64, bottom: F64, width: F64, height: F64, color: Str) {
  pen.fill_style = color
  pen.fill_rect(left, bottom, width, height)
}

// Fills what follows with a blend from one height to another.
pub fn use_blend(pen: Pen, low: F64, low_color: Str, high: F64, high_color: Str) {
  blend = pen.create_linear_gradient(0, low, 0, high)
  blend.add_color_stop(0, low_color)
  blend.add_color_stop(1, high_color)
  pen.fill_style = blend
}

// Draws around an origin of its own, turned clockwise by `angle`.
pub fn placed(pen: Pen, origin: Point, angle: F64, scale: F64, draw: fn()) {
  pen.save()
  (cos, sin) = (angle.cos() * scale, angle.sin() * scale)
  pen.transform(cos, -sin, sin, cos, origin.x, origin.y)
  draw()
  pen.restore()
}

// The wall's y goes up, so text has to be turned back over.
pub fn label(pen: Pen, text: Str, center: Point, size: F64, color: Str) {
  placed(pen, center, 0.0, size / 20.0, () => {
    pen.scale(1, -1)
    pen.font = "italic 600 20px Georgia, 'Liberation Serif', serif"
    pen.text_align = :center
    pen.text_baseline = :middle
    pen.fill_style = color
    pen.fill_text(text, 0, 0)
  })
}

// A number from 0 to 1 that looks random, but is the same for a key on every frame.
pub fn scatter(key: Int) -> F64 { ((F64(key) * 12.9898).sin() * 43758.5453).floor_mod(1.0) }
