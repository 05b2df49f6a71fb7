// Works out where a stem's free joints should be one tick from now. This only proposes a pose, and
// the balcony refuses any that would stretch or crush the stem, or move a hold.
import math { pi }
import ./point { Point }
import ./shoot
import ./vine { Vine, segment_length }
import ./wall

// How many radians a stem bends at each joint, when it's too long to hold itself up.
const droop_per_joint = 0.34

// How many centimeters a short segment of a slack span gains in a tick.
const filling_per_tick = 0.1

// A segment that's laid this much longer than it was can't come out shorter by rounding.
const rounding_margin = 1e-9

// A tip that's following a support keeps still, and any other circles.
pub fn next_pose(vine: Vine, clock: Int, is_following: Bool) -> List<Point> {
  var pose = vine.joints.map(joint => joint.at)
  for (first, last) in ropes(vine) { sag(edit pose[first..last + 1]) }

  if not is_following {
    droop(edit pose, vine)
    circle(edit pose, vine, clock)
  }

  pose
}

// Whether a stem that has let go of some holds will go on lying as it would have with them, up to
// its last. Only ropes move there, so each that has come or gone has to be one that keeps still.
pub fn will_lie_the_same(was: Vine, now: Vine) -> Bool {
  (before, after) = (ropes(was), ropes(now))
  changed = (before + after).filter(rope => before.has(rope) != after.has(rope))
  changed.all(((first, last)) => is_at_rest(was.joints[first..last + 1].map(joint => joint.at)))
}

// A rope moves by its own shape alone, so one that keeps still for a tick does so for good.
fn is_at_rest(rope: List<Point>) -> Bool {
  var next = copy rope
  sag(edit next)
  next == rope
}

// A stem is stiff for as far as it can reach. Between holds that are farther apart, it's a rope.
// This gives the joints at the two ends of each.
fn ropes(vine: Vine) -> List<(Int, Int)> {
  var found = List<(Int, Int)>(), last_hold = 0
  for index, joint in vine.joints {
    if joint.hold is none { continue }
    if index - last_hold > shoot.longest(vine.genes) { found.push((last_hold, index)) }
    last_hold = index
  }

  found
}

// Lets a rope belly out a little further, unless it's already taut. It's laid out from each end in
// turn, and the two are spliced at the first segment where they meet without harming it.
fn sag(edit rope: [Point], filling: F64 = filling_per_tick) {
  last = rope.size - 1
  fall = falling_step(rope[0], rope[last])
  lengths = List.filled_by(last, index => rope[index].distance_to(rope[index + 1]))
  var from_start = rope.map(point => point), from_end = rope.map(point => point)
  for index in 1..last {
    share = F64(index) / F64(last)
    smoothed = rope[index].blend(rope[index - 1].blend(rope[index + 1], 0.5), 0.2)
    fallen = wall.keep_inside(smoothed.plus(fall.times(share * (1.0 - share))))
    from_start[index] = lay(from_start[index - 1], fallen, lengths[index - 1] + filling)
  }

  for index in reverse 1..last {
    from_end[index] = lay(from_end[index + 1], from_start[index], lengths[index] + filling)
  }

  var is_cramped = false
  for splice in 0..last {
    gap = from_start[splice].distance_to(from_end[splice + 1])
    if gap < min(lengths[splice], vine.shortest_segment) {
      is_cramped = true
    } else if gap <= vine.longest_segment {
      for index in 1..last {
        rope[index] = if index <= splice { from_start[index] } else { from_end[index] }
      }

      return
    }
  }

  // A straight rope has no room to fill out until it has bowed.
  was_filling =
    filling > rounding_margin and lengths.any(length => length + rounding_margin < segment_length)
  if is_cramped and was_filling { sag(edit rope, filling: rounding_margin) }
}

// Lays one segment of a rope toward its goal. A short one opens to its full length if it's pulled.
fn lay(from: Point, goal: Point, least: F64) -> Point {
  length = if least >= segment_length { least } else { max(least, from.distance_to(goal)) }
  wall.stride(from, goal, min(length, segment_length))
}

// A rope falls away from the line between its ends, so even an upright one bows to a side.
fn falling_step(from: Point, to: Point) -> Point {
  across = Point.heading(to.minus(from).angle()).turned_right()
  across.times(if across.y > 0.0 { -1.2 } else { 1.2 }).plus(Point(0.0, -0.4))
}

// The slack between the last hold and the shoot arches over, hangs down and trails on the floor.
fn droop(edit pose: [Point], vine: Vine) {
  anchor = vine.anchor()
  angles = resting_angles(pose[anchor], shoot.base(vine) - anchor, falling_side(vine))
  for offset, goal in angles {
    index = anchor + 1 + offset
    angle = segment_before(vine, index).angle()
    eased = angle + (goal - angle) * 0.07 / (1.0 + F64(offset) / 30.0)
    from = pose[index - 1]
    pose[index] = wall.stride(from, from.plus(Point.heading(eased)), segment_length)
  }
}

// This is 1 if the stem leans to the right as it leaves its last hold, and -1 if to the left.
fn falling_side(vine: Vine) -> F64 {
  anchor = vine.anchor()
  from = vine.joints[anchor].at
  lean = vine.joints[min(anchor + 2, shoot.base(vine))].at.x - from.x
  away_from_edges(from, if lean < 0.0 { -1.0 } else { 1.0 }, 28.0)
}

fn away_from_edges(at: Point, side: F64, margin: F64) -> F64 {
  if at.x < margin { 1.0 } else if at.x > wall.width - margin { -1.0 } else { side }
}

// The angle of each slack segment once it has come to rest. The last few curl back up.
fn resting_angles(from: Point, count: Int, first_side: F64) -> List<F64> {
  var angles = List<F64>(), at = from, side = first_side
  for index in 0..count {
    side = away_from_edges(at, side, 8.0)
    bend = droop_per_joint * F64(min(index + 1, count - index))
    hanging = pi - 0.36 + 0.2 * (F64(index) * 0.45).sin()
    above_floor = pi / 2.0 + (at.y - 4.0) * 0.14
    angle = side * min(bend, min(hanging, above_floor))
    angles.push(angle)
    at = at.plus(Point.heading(angle).times(segment_length))
  }

  angles
}

fn circle(edit pose: [Point], vine: Vine, clock: Int) {
  base = shoot.base(vine)
  count = pose.size - 1 - base
  for offset in 0..count {
    index = base + 1 + offset
    goal = shoot.segment(vine.genes, shoot.phase_at(vine, clock), offset, count)
    eased = segment_before(vine, index).toward(goal, 0.09)
    pose[index] = wall.keep_inside(pose[index - 1].plus(eased))
  }
}

fn segment_before(vine: Vine, index: Int) -> Point {
  vine.joints[index].at.minus(vine.joints[index - 1].at)
}
