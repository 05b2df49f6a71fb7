import ./genes { Family, Genes }
import ./vine { Hold }

// A stem that goes straight from its root at (135, 22), with a reach of 30 cm.
fn straight(family: Family, segments: Int, angle: F64 = 0.0) -> Vine {
  var vine = Vine(2, Genes { family, reach: 30, grip: 5 })
  for _ in 0..segments {
    vine.extend(vine.tip().at.plus(Point.heading(angle).times(2.0)))
  }

  vine
}

// Returns the tip's path.
fn move(edit vine: Vine, circles: Int) -> List<Point> {
  var path = List<Point>()
  for clock in 0..circles * shoot.ticks_per_circle {
    pose = next_pose(vine, clock, false)
    expect vine.can_bend(pose)
    vine.bend(pose)
    path.push(vine.tip().at)
  }

  path
}

test "a twiner's tip turns the way of its hand at every tick" {
  (family, turns_left) =
    each((Family.morning_glory, true), (Family.runner_bean, true), (Family.honeysuckle, false))
  var vine = straight(family, each(6, 15, 40))
  _ = move(edit vine, 2)
  path = move(edit vine, 1)
  for i in 2..path.size {
    to_the_right = path[i - 1].minus(path[i - 2]).turned_right()
    expect (path[i].minus(path[i - 1]).dot(to_the_right) < 0.0) == turns_left
  }
}

test "the tip passes every point of the ring that's predicted for it" {
  var vine = straight(each(Family.all), 12)
  _ = move(edit vine, 1)
  path = move(edit vine, 1)
  for point in shoot.ring(vine.genes, Point(135.0, 22.0), 12) {
    expect path.any(tip => tip.distance_to(point) < 0.5)
  }
}

test "a long stem with no hold falls to the floor, at its full length" {
  var vine = straight(:sweet_pea, 70)
  _ = move(edit vine, 2)
  expect vine.joints.all(joint => joint.at.y < 45.0)
  expect vine.joints[40].at.y < 6.0
  for i in 1..=55 {
    expect segment_before(vine, i).distance_to(Point(0.0, 0.0)).is_near(2.0, 0.01)
  }
}

test "a long span between two holds sags, and a short one stays stiff" {
  (segments, sags) = each((14, false), (40, true))
  var vine = straight(:sweet_pea, segments, angle: 1.2)

  // A taut rope can't sag, so this one gets a tenth of slack, as a released coil has.
  for edit joint in vine.joints { joint.at = joint.at.blend(wall.root_of(2), 0.1) }

  vine.joints[segments].hold = Hold { support_id: 0, way: :to_head }
  middle = vine.joints[segments / 2].at
  _ = move(edit vine, 1)
  drop = middle.y - vine.joints[segments / 2].at.y
  expect if sags { drop > 5.0 } else { drop == 0.0 }
}

// A stem that's led from its root, by so many segments in each of these steps.
fn led(pot: wall.Pot, legs: [(Int, Point)]) -> Vine {
  var vine = Vine(pot, Genes { family: :sweet_pea, reach: 30, grip: 5 })
  for (segments, step) in legs {
    for _ in 0..segments { vine.extend(vine.tip().at.plus(step)) }
  }

  vine
}

fn hold_by_tip(edit vine: Vine) {
  vine.joints[vine.joints.size - 1].hold = Hold { support_id: 0, way: :to_head }
}

fn lengths(vine: Vine) -> List<F64> {
  List.filled_by(vine.joints.size - 1, i => vine.joints[i].at.distance_to(vine.joints[i + 1].at))
}

const up = Point(0.0, 2.0)
const down = Point(0.0, -2.0)

test "a slack span keeps its length as it falls to the floor, even in a corner" {
  across = Point(each(-2.0, 2.0), 0.0)
  var vine = led(each(0, 2, 5), [(50, up), (5, across), (50, down)])
  hold_by_tip(edit vine)
  for _ in 0..20 {
    _ = move(edit vine, 1)
    expect lengths(vine).sum().is_near(210.0, 1.0)
    expect lengths(vine).all(length => length >= 1.8)
  }

  expect vine.joints.all(joint => joint.at.y <= 22.0)
}

test "a stem with no hold keeps its length as it falls against a side" {
  (pot, side) = each((0, -2.0), (5, 2.0))
  var vine = led(pot, [(10, down), (17, Point(side, 0.0)), (60, up)])
  for clock in 0..300 {
    vine.bend(next_pose(vine, clock, false))

    // The last 15 segments are the shoot.
    expect lengths(vine)[..72].all(length => length.is_near(2.0, 0.01))
  }

  expect vine.joints.all(joint => joint.at.y < 45.0)
}

test "a span that an earlier version saved crushed gets its length back" {
  var vine = led(2, [(10, down), (85, Point(each(0.0, 0.1), 0.0)), (10, up)])
  hold_by_tip(edit vine)
  _ = move(edit vine, 5)
  expect lengths(vine).sum().is_near(210.0, 1.0)
}

test "each segment of a shoot is seen at nearly its full length in every circle" {
  // The second shoot rises from the wall's very corner, so it brushes the side and the top.
  var vine = led(0, each([(0, up), (0, up)], [(14, Point(-2.0, 0.0)), (92, up)]))
  vine.genes.reach = 56
  hold_by_tip(edit vine)
  for _ in 0..28 { vine.extend(vine.tip().at) }

  _ = move(edit vine, 1)
  var longest = List.filled(vine.joints.size - 1, 0.0)
  for clock in 0..shoot.ticks_per_circle {
    vine.bend(next_pose(vine, clock, false))
    for i, length in lengths(vine) { longest[i] = max(longest[i], length) }
  }

  expect longest.all(length => length >= 1.9)
}
