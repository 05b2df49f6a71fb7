// A place on the wall, or a step between two places. It's in centimeters, from the wall's left
// edge and up from the floor.
pub data Point { x: F64, y: F64 }

pub fn Point.new(x: F64, y: F64) -> Point { Point { x, y } }

// A step of one centimeter, at an angle that's measured clockwise from straight up.
pub fn Point.heading(angle: F64) -> Point { Point(angle.sin(), angle.cos()) }

pub fn Point.angle(self) -> F64 { @x.atan2(@y) }

// Unlike `==`, this tells 0.0 from -0.0, so a proof can use either point in place of the other.
pub fn Point.is_exactly(self, other: Point) -> Bool {
  @x.bits() == other.x.bits() and @y.bits() == other.y.bits()
}

pub fn Point.plus(self, other: Point) -> Point { Point(@x + other.x, @y + other.y) }

pub fn Point.minus(self, other: Point) -> Point { Point(@x - other.x, @y - other.y) }

pub fn Point.times(self, factor: F64) -> Point { Point(@x * factor, @y * factor) }

pub fn Point.dot(self, other: Point) -> F64 { @x * other.x + @y * other.y }

pub fn Point.turned_right(self) -> Point { Point(@y, -@x) }

pub fn Point.distance_to(self, other: Point) -> F64 {
  step = other.minus(self)
  step.dot(step).sqrt()
}

// The point that's the given share of the way to `other`.
pub fn Point.blend(self, other: Point, share: F64) -> Point {
  @plus(other.minus(self).times(share))
}

// Goes toward `goal`, and stops there or after `limit` centimeters.
pub fn Point.toward(self, goal: Point, limit: F64) -> Point {
  distance = @distance_to(goal)
  if distance <= limit { goal } else { @blend(goal, limit / distance) }
}

expect Point(1.0, 1.0).distance_to(Point(4.0, 5.0)) == 5.0
expect Point(0.0, 0.0).toward(Point(6.0, 8.0), 5.0) == Point(3.0, 4.0)
expect Point(2.0, 2.0).toward(Point(2.0, 2.0), 5.0) == Point(2.0, 2.0)
expect Point(0.0, 1.0).turned_right() == Point(1.0, 0.0)
