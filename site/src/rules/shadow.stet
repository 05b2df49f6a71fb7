// The houses across the street throw their shadow on the wall. All that's above it is in sunlight.
import random { Rng }
import ./point { Point }
import ./wall

// The corners of the shadow's upper edge, from left to right.
pub data Shadow { edge: List<Point> }

// The street grows a little taller in each of the first years.
pub fn Shadow.for_year(year: Int, edit rng: Rng) -> Shadow {
  lowest_eaves = 92.0 + 8.0 * F64(year.clamp(1, 6) - 1)
  var edge = List<Point>(), left = -F64(rng.below(40))
  while left <= wall.width {
    right = left + F64(64 + rng.below(36))
    edge.extend(roof(left, right, lowest_eaves + F64(rng.below(30)), edit rng))
    left = right
  }

  Shadow { edge }
}

// A house has either a gable, or a flat roof with a chimney.
fn roof(left: F64, right: F64, eaves: F64, edit rng: Rng) -> List<Point> {
  middle = (left + right) / 2.0
  if rng.chance(0.55) {
    return [Point(left, eaves), Point(middle, eaves + 20.0), Point(right, eaves)]
  }

  [
    Point(left, eaves), Point(middle, eaves), Point(middle, eaves + 15.0),
    Point(middle + 10.0, eaves + 15.0), Point(middle + 10.0, eaves), Point(right, eaves),
  ]
}

pub fn Shadow.is_sunlit(self, point: Point) -> Bool {
  next = @edge.find_where(corner => corner.x > point.x) else return false
  if next == 0 { return false }
  (left, right) = (@edge[next - 1], @edge[next])
  point.y > left.blend(right, (point.x - left.x) / (right.x - left.x)).y
}
