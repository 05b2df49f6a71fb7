// All that stays still for a year: the sky, the wall with its shadow, and the balustrade.
import browser
import ../rules/point { Point }
import ../rules/shadow { Shadow }
import ../rules/wall
import ./brush { Pen, box, disc, line, oval, polygon, scatter }
import ./frame

pub const window_center = Point(260.0, 68.0)

pub fn draw(pen: Pen, shadow: Shadow) {
  draw_sky(pen)
  draw_town(pen)
  draw_plaster(pen)
  for corner in [Point(14.0, 176.0), Point(268.0, 158.0), Point(48.0, 58.0)] {
    draw_bare_bricks(pen, corner)
  }

  brush.placed(pen, window_center, 0.0, 1.0, () => draw_window(pen))
  draw_shadow(pen, shadow)
  draw_roof_tiles(pen)
  draw_balustrade(pen)
}

fn draw_sky(pen: Pen) {
  brush.use_blend(pen, 40.0, "#f6ead2", 246.0, "#8cc4e4")
  frame.flood(pen)
  for cloud in [Point(30.0, 232.0), Point(196.0, 236.0), Point(322.0, 196.0), Point(-22.0, 160.0)] {
    for puff, radius in [3.5, 6.0, 4.8, 3.0] {
      center = cloud.plus(Point(F64(puff) * 7.0, radius * 0.7))
      oval(pen, center, radius * 1.6, radius * 0.7, "#f4f9fb")
    }
  }
}

fn draw_town(pen: Pen) {
  for (left, top, color) in [
    (-26.0, 104.0, "#c3c6d4"), (316.0, 122.0, "#c3c6d4"), (-16.0, 66.0, "#b3a5b4"),
    (324.0, 78.0, "#b3a5b4"), (-27.0, 28.0, "#96869a"), (314.0, 36.0, "#96869a"),
  ] {
    box(pen, left, frame.bottom, 28.0, top - frame.bottom, color)
    gable = [
      Point(left - 2.0, top - 0.5),
      Point(left + 14.0, top + 9.0),
      Point(left + 30.0, top - 0.5),
    ]
    polygon(pen, gable, color)
    for pane in 0..6 {
      (x, y) = (left + 4.0 + F64(pane % 3) * 8.0, top - 12.0 - F64(pane / 3) * 13.0)
      box(pen, x, y, 3.5, 6.0, "#ffffff45")
    }
  }
}

fn draw_plaster(pen: Pen) {
  brush.use_blend(pen, 0.0, "#f7e2c4", wall.height, "#ffe6ab")
  pen.fill_rect(0, frame.bottom, wall.width, wall.height - frame.bottom)
  for fleck in 0..700 {
    at = Point(2.0 + scatter(fleck) * (wall.width - 4.0), scatter(fleck + 1000) * wall.height)
    size = 0.2 + scatter(fleck + 2000) * 0.5
    oval(pen, at, size * 1.8, size, if fleck % 2 == 0 { "#b9803a1c" } else { "#ffffff50" })
  }
}

fn draw_bare_bricks(pen: Pen, corner: Point) {
  for (column, row) in [(0.5, 0.0), (1.5, 0.0), (0.0, 1.0), (1.0, 1.0), (2.0, 1.0), (1.5, 2.0)] {
    box(pen, corner.x + column * 11.0, corner.y + row * 5.0, 10.0, 4.0, "#dd96603d")
  }
}

fn draw_window(pen: Pen) {
  box(pen, -14.0, -19.0, 28.0, 38.0, "#fffaf0")
  draw_panes(pen, "#7f9db8")
  for left in [-26.0, 14.5] {
    box(pen, left, -19.0, 11.5, 38.0, "#a5c8d2")
    for slat in 0..11 {
      box(pen, left + 1.5, -16.5 + F64(slat) * 3.2, 8.5, 0.9, "#83aab8")
    }
  }

  box(pen, -18.0, -23.0, 36.0, 1.5, "#00000020")
  box(pen, -19.0, -21.5, 38.0, 2.8, "#fffaf0")
}

// These are drawn around the window's center.
pub fn draw_panes(pen: Pen, color: Str) {
  for pane in 0..6 {
    box(pen, -12.0 + F64(pane % 2) * 12.7, -17.0 + F64(pane / 2) * 11.7, 11.3, 10.6, color)
  }
}

fn draw_shadow(pen: Pen, shadow: Shadow) {
  pen.save()
  clip_to_wall(pen)
  line(pen, shadow.edge, "#ffc46b70", 1.6)
  brush.trace_path(pen, shadow.edge + [Point(400.0, frame.bottom), Point(-50.0, frame.bottom)])
  brush.use_blend(pen, 0.0, "#8d8ccb78", 150.0, "#8b8ee872")
  pen.fill()
  pen.restore()
}

pub fn clip_to_wall(pen: Pen) {
  pen.begin_path()
  pen.rect(0, frame.bottom, wall.width, wall.height - frame.bottom)
  pen.clip()
}

fn draw_roof_tiles(pen: Pen) {
  for tile in 0..40 {
    disc(pen, Point(4.0 + F64(tile) * 8.0, wall.height - 1.5), 4.0, "#e6c592")
  }

  box(pen, -4.0, wall.height, wall.width + 8.0, 5.5, "#9e4a30")
  for tile in 0..41 {
    x = F64(tile) * 8.0
    color = "hsl(17 62% {54.0 + scatter(tile) * 9.0}%)"
    line(pen, [Point(x, wall.height + 1.0), Point(x, wall.height + 4.0)], color, 7.2)
    oval(pen, Point(x - 1.4, wall.height + 3.0), 0.7, 2.6, "#ffffff38")
  }
}

fn draw_balustrade(pen: Pen) {
  box(pen, 0.0, frame.bottom - 1.0, wall.width, -frame.bottom, "#6d6180")
  baluster = Path2D("M-4-6h8v-2h-2c-2-6 5-10 3-18h-10c-2 8 5 12 3 18h-2z")
  pen.fill_style = "#cfc2c2"
  for post in 0..21 {
    brush.placed(pen, Point(F64(post) * 16.0, 0.0), 0.0, 1.0, () => pen.fill(baluster))
  }

  box(pen, -7.0, -6.5, wall.width + 14.0, 2.0, "#aa9ca6")
  box(pen, -10.0, -4.8, wall.width + 20.0, 4.8, "#e2d6d0")
  box(pen, -10.0, -0.9, wall.width + 20.0, 0.9, "#f5ede4")
}
