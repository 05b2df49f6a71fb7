// Dusk, a short night and dawn, which pass at the end of each day.
import browser
import ../rules/calendar { sunset }
import ../rules/point { Point }
import ../rules/wall
import ./backdrop
import ./brush { Pen, scatter }
import ./frame

// This is 0 by day and 1 at night.
pub fn darkness(time_of_day: F64) -> F64 {
  ramp = min((time_of_day - sunset + 0.16) / 0.2, (1.0 - time_of_day) / 0.14).clamp(0.0, 1.0)
  ramp * ramp * (3.0 - 2.0 * ramp)
}

expect darkness(0.0) == 0.0 and darkness(0.5) == 0.0 and darkness(0.82) == 1.0

// The sun leaves the wall and the window lights up. This goes behind the plants.
pub fn draw_behind(pen: Pen, shadow_edge: [Point], dark: F64) {
  if dark == 0.0 { return }
  pen.save()
  pen.global_alpha = dark
  backdrop.clip_to_wall(pen)
  brush.polygon(
    pen,
    shadow_edge + [Point(450.0, wall.height), Point(-50.0, wall.height)],
    "#8b8ee868",
  )
  brush.placed(pen, backdrop.window_center, 0.0, 1.0, () => backdrop.draw_panes(pen, "#ffd050"))
  pen.restore()
}

pub fn draw_over(pen: Pen, dark: F64) {
  if dark == 0.0 { return }
  pen.save()
  pen.global_composite_operation = :multiply
  afterglow = 4.0 * dark * (1.0 - dark)
  (red, green, blue) = (
    255.0 - 140.0 * dark + 50.0 * afterglow,
    255.0 - 130.0 * dark,
    255.0 - 75.0 * dark - 35.0 * afterglow,
  )
  pen.fill_style = "rgb({red} {green} {blue})"
  frame.flood(pen)
  pen.global_composite_operation = :lighter
  pen.global_alpha = dark * dark
  glow(pen, backdrop.window_center, 52.0)
  for lamp in 0..10 {
    at = Point(16.0 + F64(lamp) * 32.0, wall.height - 5.0)
    glow(pen, at, 15.0)
    brush.disc(pen, at, 1.3, "#ffe9b0")
  }

  for star in 0..40 {
    at = Point(frame.left + scatter(star) * frame.width, 227.0 + scatter(star + 40) * 19.0)
    brush.disc(pen, at, 0.2 + 0.3 * scatter(star + 80), "#ffffff")
  }

  pen.restore()
}

fn glow(pen: Pen, at: Point, radius: F64) {
  light = pen.create_radial_gradient(at.x, at.y, 0, at.x, at.y, radius)
  light.add_color_stop(0, "#ffa8308c")
  light.add_color_stop(1, "#ffa83000")
  pen.fill_style = light
  pen.fill_rect(at.x - radius, at.y - radius, radius * 2.0, radius * 2.0)
}
