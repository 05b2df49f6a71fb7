fn point_at(place: (u8, u8)) -> Point { Point(F64(place.0), F64(place.1)) }

test "a tip touches a thick pole from farther away than a string" {
  (foot, head) = (Point(50.0, 20.0), Point(50.0, 90.0))
  expect Support(:pole, foot, head).touches(Point(53.3, 40.0))
  expect not Support(:pole, foot, head).touches(Point(53.5, 40.0))
  expect Support(:string, foot, head).touches(Point(48.0, 40.0))
  expect not Support(:string, foot, head).touches(Point(47.8, 40.0))
}

test "a support can't be touched beyond its ends" {
  pole = Support(:pole, Point(50.0, 20.0), Point(50.0, 90.0))
  expect not pole.touches(Point(50.0, 94.0))
  expect not pole.touches(Point(50.0, 16.0))
}

test "steepness begins at 30 degrees, whichever way a support is drawn" {
  origin = Point(0.0, 0.0)
  side = each(-100.0, 100.0)
  expect Support(:cane, origin, Point(side, 58.0)).is_steep()
  expect Support(:cane, Point(side, 58.0), origin).is_steep()
  expect not Support(:cane, origin, Point(side, 57.0)).is_steep()
}

test "the distance agrees with a walk along the support" (a: (u8, u8), b: (u8, u8), c: (u8, u8)) {
  (from, to, tip) = (point_at(a), point_at(b), point_at(c))
  var nearest = F64.infinity()
  for step in 0..=1000 {
    share = F64(step) / 1000.0
    x = from.x + (to.x - from.x) * share
    y = from.y + (to.y - from.y) * share
    nearest = min(nearest, (x - tip.x).hypot(y - tip.y))
  }

  expect Support(:cane, from, to).distance_to(tip).is_near(nearest, 0.2)
}
