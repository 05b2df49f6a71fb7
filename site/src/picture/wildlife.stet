// A cat, swifts and bees. They only keep the gardener company, and play no part in the rules.
import browser
import ../rules/garden { Garden }
import ../rules/point { Point }
import ./backdrop
import ./brush { Pen, disc, oval }
import ./frame

const fur = "#3c3548"

// The cat sits on the window sill, and watches the pointer.
pub fn draw_cat(pen: Pen, pointer: Point?, seconds: F64) {
  seat = backdrop.window_center.plus(Point(4.0, -18.7))
  gaze = Point(0.0, 0.0).toward((pointer else seat).minus(seat.plus(Point(0.0, 15.0))), 0.5)
  brush.placed(pen, seat, 0.0, 1.0, () => {
    swish = (seconds * 1.3).sin() * 3.0
    pen.begin_path()
    pen.move_to(4, 1.2)
    pen.bezier_curve_to(11, 1, 6.0 - swish, -7, 8.0 + swish, -12)
    brush.stroke(pen, fur, 1.9)
    pen.fill_style = fur
    pen.fill(
      Path2D(
        "M-5 0C-8 5-4 9-3 12C-5 13-5 16-4.4 21L-1.6 18.5H1.6L4.4 21C5 16 5 13 3 12C4 9 8 5 5 0z"
      )
    )
    for eye in [Point(-1.9, 15.4), Point(1.9, 15.4)] {
      disc(pen, eye, 1.05, "#e6ec8a")
      oval(pen, eye.plus(gaze), 0.4, 0.7, fur)
    }
  })
}

pub fn draw_swifts(pen: Pen, seconds: F64) {
  for bird in [0.0, 1.0, 2.4] {
    x = frame.left - 10.0 + (seconds * 26.0 + 90.0 + bird * 13.0).floor_mod(frame.width * 2.0)
    body = Point(x, 236.0 + 5.0 * (seconds * 0.8 + bird * 2.0).sin())
    lift = 0.6 + 1.2 * (seconds * 8.0 + bird).sin()
    brush.line(pen, [body.plus(Point(-2.6, lift)), body, body.plus(Point(2.6, lift))], fur, 0.55)
  }
}

// Once four of a vine's flowers have set seed, a bee visits those four in turn.
pub fn draw_bees(pen: Pen, garden: Garden, seconds: F64) {
  for vine in garden.balcony.vines {
    seeded = vine.joints.filter(joint => joint.has_seed())
    if seeded.size < 4 { continue }
    trip = seconds / 2.5 + F64(vine.pot) * 0.37
    leg = trip.floor().to_int_clamped()
    flown = min((trip - trip.floor()) * 1.6, 1.0)
    wander = Point((trip * 9.0).cos() * 7.0, (trip * 13.0).sin() * 4.0)
    at = seeded[leg % 4].at.blend(seeded[(leg + 1) % 4].at, flown).plus(wander)
    oval(pen, at.plus(Point(0.0, 1.4)), 1.2, 0.9 + 0.4 * (seconds * 50.0).sin(), "#ffffffd0")
    oval(pen, at, 1.8, 1.15, "#33281a")
    oval(pen, at, 0.7, 1.1, "#ffc928")
  }
}
