import ./genes { Family, Genes }
import ./vine { Hold }

// A stem that goes straight from its root at (135, 22), with a reach of 30 cm.
fn straight(family: Family, segments: Int, angle: F64 = 0.0) -> Vine {
  var vine = Vine(2, Genes { family, reach: 30, grip: 5 })
  for _ in 0..segments {
    vine.extend(vine.tip().at.plus(Point.heading(angle).times(2.0)))
  }

  vine
}

// Returns the tip's path.
fn move(edit vine: Vine, circles: Int) -> List<Point> {
  var path = List<Point>()
  for clock in 0..circles * shoot.ticks_per_circle {
    pose = next_pose(vine, clock, false)
    expect vine.can_bend(pose)
    vine.bend(pose)
    path.push(vine.tip().at)
  }

  path
}

test "a twiner's tip turns the way of its hand at every tick" {
  (family, turns_left) =
    each((Family.morning_glory, true), (Family.runner_bean, true), (Family.honeysuckle, false))
  var vine = straight(family, each(6, 15, 40))
  _ = move(edit vine, 2)
  path = move(edit vine, 1)
  for i in 2..path.size {
    to_the_right = path[i - 1].minus(path[i - 2]).turned_right()
    expect (path[i].minus(path[i - 1]).dot(to_the_right) < 0.0) == turns_left
  }
}

test "the tip passes every point of the ring that's predicted for it" {
  var vine = straight(each(Family.all), 12)
  _ = move(edit vine, 1)
  path = move(edit vine, 1)
  for point in shoot.ring(vine.genes, Point(135.0, 22.0), 12) {
    expect path.any(tip => tip.distance_to(point) < 0.5)
  }
}

test "a long stem with no hold falls to the floor, at its full length" {
  var vine = straight(:sweet_pea, 70)
  _ = move(edit vine, 2)
  expect vine.joints.all(joint => joint.at.y < 45.0)
  expect vine.joints[40].at.y < 6.0
  for i in 1..=55 {
    expect segment_before(vine, i).distance_to(Point(0.0, 0.0)).is_near(2.0, 0.01)
  }
}

test "a long span between two holds sags, and a short one stays stiff" {
  (segments, sags) = each((14, false), (40, true))
  var vine = straight(:sweet_pea, segments, angle: 1.2)

  // A taut rope can't sag, so this one gets a tenth of slack, as a released coil has.
  for edit joint in vine.joints { joint.at = joint.at.blend(wall.root_of(2), 0.1) }

  vine.joints[segments].hold = Hold { support_id: 0, way: :to_head }
  middle = vine.joints[segments / 2].at
  _ = move(edit vine, 1)
  drop = middle.y - vine.joints[segments / 2].at.y
  expect if sags { drop > 5.0 } else { drop == 0.0 }
}
