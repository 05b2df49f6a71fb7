// The balcony's measurements, in centimeters.
import ./point { Point }

pub const width = 320.0
pub const height = 216.0
pub const pot_count = 6

const soil_level = 22.0

// A shoot may wave this far above the top of the wall.
const headroom = 28.0

pub type Pot = Int where 0 <= it < pot_count

pub const pots: List<Pot> = List.filled_by(pot_count, pot => Pot(pot))

// No two of the seeds or vines that have these pots share one.
pub spec fn are_unshared(taken: [Pot]) -> Bool {
  every later in 0..taken.size {
    every earlier in 0..later { taken[earlier] != taken[later] }
  }
}

// Where the vine in a pot comes out of the soil.
pub fn root_of(pot: Pot) -> Point { Point(35.0 + 50.0 * F64(pot), soil_level) }

// The nearest place at which the end of a support can be fixed.
pub fn nearest_fixing(point: Point) -> Point {
  Point(point.x.clamp(6.0, width - 6.0), point.y.clamp(4.0, height - 10.0))
}

// The nearest place to which a stem can go.
pub fn keep_inside(point: Point) -> Point {
  Point(point.x.clamp(0.0, width), point.y.clamp(1.0, height + headroom))
}

// Goes exactly `length` centimeters toward `goal`, or past it. A step that meets an edge slides
// along it, since stopping there would crush a stem.
pub fn stride(from: Point, goal: Point, length: F64) -> Point {
  distance = from.distance_to(goal)
  free = if distance < 1e-9 {
    from.plus(Point(0.0, length))
  } else {
    from.blend(goal, length / distance)
  }

  stopped = keep_inside(free)
  if stopped == free { return free }
  step = stopped.minus(from)
  (to_edge, along) = if stopped.y != free.y {
    (Point(0.0, step.y), Point(if free.x < from.x { -1.0 } else { 1.0 }, 0.0))
  } else {
    (Point(step.x, 0.0), Point(0.0, if free.y < from.y { -1.0 } else { 1.0 }))
  }

  slide = along.times(max(0.0, length * length - to_edge.dot(to_edge)).sqrt())
  onward = from.plus(to_edge).plus(slide)
  is_cornered = keep_inside(onward).minus(onward).dot(along) != 0.0
  keep_inside(if is_cornered { from.plus(to_edge).minus(slide) } else { onward })
}
