// The part of the world that the canvas shows, in the wall's centimeters.
import browser
import ../rules/point { Point }

pub const left = -20.0
pub const bottom = -24.0
pub const width = 360.0
pub const height = 270.0

// Makes a pen draw in the wall's own coordinates, where y goes up.
pub fn fit(pen: CanvasRenderingContext2D) {
  scale = F64(pen.canvas.width) / width
  pen.set_transform(scale, 0, 0, -scale, -left * scale, (bottom + height) * scale)
}

// The place that's shown at these shares of the way across and down the canvas.
pub fn place_at(across: F64, down: F64) -> Point {
  Point(left + across * width, bottom + (1.0 - down) * height)
}

pub fn flood(pen: CanvasRenderingContext2D) {
  pen.fill_rect(left, bottom - 1.0, width, height + 1.0)
}
