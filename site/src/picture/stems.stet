// A vine's stem, which passes behind and in front of what it climbs, and its tendrils.
import browser
import ../rules/climbing { Track }
import ../rules/point { Point }
import ../rules/support { Support }
import ../rules/vine { Vine }
import ./brush { Pen }

pub type Layer = behind | in_front

// Like a screw's thread, a right-handed twiner crosses the front of its support going to the right.
fn layer_of(vine: Vine, index: Int, supports: Map<Int, Support>) -> Layer {
  :twining(hand) = vine.genes.family.habit else return :in_front
  hold = vine.joints[index].hold else return :in_front
  right = Track(supports[hold.support_id], hold).forward.turned_right()
  goes_right = vine.joints[index].at.minus(vine.joints[index - 1].at).dot(right) > 0.0
  if goes_right == (hand == :right) { :in_front } else { :behind }
}

// `progress` is how much of the last segment has grown, from 0 to 1.
pub fn draw(pen: Pen, vine: Vine, supports: Map<Int, Support>, layer: Layer, progress: F64) {
  last = vine.joints.size - 1
  var is_pen_down = false
  pen.begin_path()
  for index in 1..=last {
    is_shown = layer_of(vine, index, supports) == layer
    from = vine.joints[index - 1].at
    to = from.blend(vine.joints[index].at, if index == last { progress } else { 1.0 })
    if is_shown and not is_pen_down { pen.move_to(from.x, from.y) }
    if is_shown { pen.line_to(to.x, to.y) }
    is_pen_down = is_shown
  }

  brush.stroke(pen, "#2c5e2e", 1.35)
  if layer == :in_front { brush.stroke(pen, "#78b648", 0.7) }
}

pub fn draw_tendrils(pen: Pen, vine: Vine, supports: Map<Int, Support>) {
  if vine.genes.twines() { return }
  for joint in vine.joints {
    hold = joint.hold else continue
    track = Track(supports[hold.support_id], hold)
    start = track.start.plus(track.forward.times(track.along(joint.at)))
    across = track.forward.turned_right().times(track.radius + 0.6)
    coil = List.filled_by(6, turn => {
      side = if turn % 2 == 0 { 1.0 } else { -1.0 }
      start.plus(track.forward.times(F64(turn) * 0.6)).plus(across.times(side))
    })

    brush.line(pen, [joint.at] + coil, "#4f9130", 0.45)
  }
}

// A twiner ends in a pointed bud, and the others in a pair of curled feelers.
pub fn draw_tip(pen: Pen, vine: Vine, progress: F64) {
  last = vine.joints.size - 1
  if last < 2 { return }
  at = vine.joints[last - 1].at.blend(vine.tip().at, progress)
  brush.placed(pen, at, at.minus(vine.joints[last - 2].at).angle(), 1.0, () => {
    if not vine.genes.twines() { draw_feelers(pen) }
    brush.oval(pen, Point(0.0, 0.0), 1.0, 1.8, "#c3e86b")
    brush.stroke(pen, "#2c5e2e", 0.3)
  })
}

fn draw_feelers(pen: Pen) {
  pen.begin_path()
  for side in [-1.0, 1.0] {
    pen.move_to(0, 0)
    pen.bezier_curve_to(0, 5.0, side * 4.6, 4.4, side * 2.2, 2.0)
  }

  brush.stroke(pen, "#3d7d2c", 0.4)
}
