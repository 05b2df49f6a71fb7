// On the very first morning, the wall itself shows what to do.
import browser
import ../rules/point { Point }
import ../rules/support { Support }
import ./brush { Pen }
import ./supports

pub fn draw(pen: Pen, seconds: F64) {
  brush.label(pen, "Lead them up into the sun", Point(160.0, 176.0), 13.0, "#a8681c")
  brush.label(
    pen,
    "Only flowers above the shadow set seed for next year.",
    Point(160.0, 160.0),
    7.5,
    "#96601e",
  )
  brush.label(pen, "Drag to place a pole", Point(88.0, 84.0), 7.5, "#4a4170")

  drawn = if seconds == 0.0 { 1.0 } else { min(seconds.floor_mod(3.0) / 1.6, 1.0) }
  foot = Point(43.0, 25.0)
  hand = foot.blend(Point(48.0, 92.0), drawn)
  pen.global_alpha = 0.35
  supports.draw(pen, Support(:pole, foot, hand))
  pen.global_alpha = 1
  brush.disc(pen, hand, 3.2, "#ffffffc0")
  brush.stroke(pen, "#4a4170", 0.5)
}
