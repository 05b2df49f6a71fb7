expect stride(Point(50.0, 50.0), Point(50.0, 51.0), 2.0) == Point(50.0, 52.0)
expect stride(Point(50.0, 4.0), Point(49.0, -9.0), 5.0) == Point(46.0, 1.0)
expect stride(Point(317.0, 50.0), Point(330.0, 51.0), 5.0) == Point(320.0, 54.0)

test "a stride keeps its length and stays inside, in every corner" {
  (corner, inward) = each(
    (Point(0.0, 1.0), Point(0.5, 0.5)),
    (Point(320.0, 1.0), Point(-0.5, 0.5)),
    (Point(0.0, 244.0), Point(0.5, -0.5)),
    (Point(320.0, 244.0), Point(-0.5, -0.5)),
  )
  from = corner.plus(Point(inward.x * F64(each(0..6)), inward.y * F64(each(0..6))))
  for dx in -3..=3 {
    for dy in -3..=3 {
      to = stride(from, from.plus(Point(F64(dx), F64(dy))), 2.0)
      expect from.distance_to(to).is_near(2.0, 1e-9) and keep_inside(to) == to
    }
  }
}
