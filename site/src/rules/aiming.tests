fn poles_at_50_and_60() -> Map<Int, Support> {
  Map.of([50, 60], x => (x, Support(:pole, Point(F64(x), 20.0), Point(F64(x), 90.0))))
}

test "a draft snaps to a nail, and is cut to its material's length" {
  string = draft(:string, Point(47.0, 92.0), Point(300.0, 90.0), poles_at_50_and_60())
  expect (string.foot, string.head) == (Point(50.0, 90.0), Point(130.0, 90.0))
}

test "any drag gives a support on the wall" (material: Material, from: (i16, i16), to: (i16, i16)) {
  start = Point(F64(from.0), F64(from.1))
  support = draft(material, start, Point(F64(to.0), F64(to.1)), poles_at_50_and_60())
  expect support.length() < material.longest + 0.001
  for end in [support.foot, support.head] { expect 0.0 < end.x < 320.0 and 0.0 < end.y < 216.0 }
}

test "the shears find the nearest support, if any is near" {
  expect support_at(Point(56.0, 40.0), poles_at_50_and_60()) == 60
  expect support_at(Point(54.0, 40.0), poles_at_50_and_60()) == 50
  expect support_at(Point(70.0, 40.0), poles_at_50_and_60()) is none
}

// They're cut to different lengths, so only rounding tells their distances apart.
test "of supports that lie over each other, the shears find the newest" (
  materials: [Material; 3],
  from: (u8, u8),
  to: (u8, u8),
  share: u8,
) {
  (start, end) = (Point(F64(from.0), F64(from.1)), Point(F64(to.0), F64(to.1)))
  stack = Map.of(each([0, 1, 2], [2, 0, 1]), id => (id, draft(materials[id], start, end, Map())))
  common = draft(:string, start, end, Map())
  at = common.foot.blend(common.head, F64(share) / 255.0)
  aside = Point.heading(common.head.minus(common.foot).angle()).turned_right()
  expect support_at(at.plus(aside.times(each(0.0, 3.0))), stack) == 2
}

expect pot_at(Point(90.0, 10.0)) == 1
expect pot_at(Point(110.0, 10.0)) is none and pot_at(Point(85.0, 30.0)) is none
