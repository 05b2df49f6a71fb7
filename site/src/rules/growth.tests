import ./balcony { Seed }
import ./fixtures { flower_count, stem_length, upright }
import ./genes { Family }

// Most supports here go almost to the roof.
const top = 200.0

// One vine, whose root is at (135, 22).
fn planted(family: Family, reach: genes.Reach = 30, grip: genes.Grip = 3) -> Balcony {
  var balcony = Balcony()
  balcony.sow([Seed { pot: 2, genes: Genes { family, reach, grip } }])
  balcony
}

fn grow(edit balcony: Balcony, segments: Int) {
  for clock in 0..segments * 26 {
    for index in 0..balcony.vines.size { advance(edit balcony, index, clock, clock % 26 == 0) }
  }
}

fn first_activity(balcony: Balcony) -> Activity { activity(balcony.vines[0], balcony.supports) }

test "each habit climbs its own support, and strays past the other's" {
  (family, material, climbs) = each(
    (Family.honeysuckle, Material.pole, true),
    (Family.honeysuckle, Material.string, false),
    (Family.sweet_pea, Material.string, true),
    (Family.sweet_pea, Material.pole, false),
  )
  var balcony = planted(family)
  balcony.add(upright(material, each(125.0, 135.0, 147.0), to: top))
  grow(edit balcony, 70)
  expect first_activity(balcony) == (if climbs { :climbing(material) } else { :straying })
  expect (balcony.vines[0].tip().at.y > 115.0) == climbs
}

test "a long reach crosses a gap that a short one can't" {
  (reach, crosses) = each((20, false), (56, true))
  var balcony = planted(:runner_bean, reach: reach)
  balcony.add(upright(:pole, 135.0, to: 60.0))
  balcony.add(upright(:pole, 140.0, from: 92.0, to: top))
  grow(edit balcony, 70)
  expect balcony.vines[0].joints.any(joint => joint.holds(1)) == crosses
}

test "tendrils follow a level string toward its farther end" {
  var balcony = planted(:passionflower)
  balcony.add(Support(:string, Point(20.0, 34.0), Point(160.0, 36.0)))
  grow(edit balcony, 50)
  expect first_activity(balcony) == :climbing(:string)
  holds = balcony.vines[0].joints.filter(joint => joint.hold is not none)
  expect holds.size == 6
  for i in 1..holds.size { expect holds[i].at.x < holds[i - 1].at.x - 8.0 }
}

test "a vine always goes on along a support that's tied to the end of its own" {
  (family, material, degrees) = each(
    (Family.honeysuckle, Material.pole, -55.0),
    (Family.honeysuckle, Material.string, 55.0),
    (Family.sweet_pea, Material.string, -108.0),
    (Family.sweet_pea, Material.string, 150.0),
  )
  nail = Point(135.0, F64(each(80..104)))
  end = nail.plus(Point.heading(degrees.to_radians()).times(50.0))
  var balcony = planted(family, grip: 7)
  balcony.add(upright(material, 135.0, to: nail.y))
  balcony.add(Support(material, nail, end))
  grow(edit balcony, 90)
  expect balcony.vines[0].joints.any(joint => joint.holds(1) and joint.at.distance_to(end) < 3.0)
}

test "a vine whose pole is taken falls with every segment, and can climb another" {
  var balcony = planted(:morning_glory)
  balcony.add(upright(:pole, 138.0, to: top))
  grow(edit balcony, 60)
  balcony.remove(0)
  grow(edit balcony, 10)
  expect stem_length(balcony.vines[0]) == 140.0
  expect balcony.vines[0].tip().at.y < 45.0
  balcony.add(upright(:pole, balcony.vines[0].tip().at.x, to: top))
  grow(edit balcony, 10)
  expect first_activity(balcony) == :climbing(:pole)
}

test "a short reach flowers more thickly" {
  // Joints 24 to 86 can flower, and they do so at every sixth or every ninth.
  (reach, flowers) = each((32, 11), (56, 7))
  var balcony = planted(:sweet_pea, reach: reach)
  balcony.add(upright(:string, 135.0, to: top))
  grow(edit balcony, 90)
  expect flower_count(balcony.vines[0]) == flowers
}

test "two vines on one string have fewer flowers than they would apart" {
  var balcony = planted(:sweet_pea, reach: 32)
  seed = Seed { pot: 2, genes: balcony.vines[0].genes }
  balcony.sow([seed, seed])
  balcony.add(upright(:string, 135.0, to: top))
  grow(edit balcony, 90)

  // Alone, each would have 11. Together they take turns.
  expect balcony.vines.map(flower_count) == [8, 8]
}

// A support is offered near the tip, since one that's placed anywhere would seldom be found.
type Step = offer(Material, i8, i8) | remove(u8) | wait

// If the balcony refused a proposal, the rules would hold, but the vine would freeze.
test "no pose or segment is refused, on any trellis" (seed: Seed, steps: [Step; 10]) {
  var balcony = Balcony(), clock = 0
  balcony.sow([seed])
  for step in steps {
    tip = balcony.vines[0].tip().at
    match step {
      :offer(material, dx, dy) => {
        end = wall.nearest_fixing(tip.plus(Point(F64(dx), F64(dy).abs())))
        balcony.add(Support(material, wall.nearest_fixing(tip), end))
      }
      :remove(pick) => balcony.remove(pick % max(1, balcony.next_support_id))
      :wait => {}
    }

    for _ in 0..60 {
      vine = balcony.vines[0]
      expect vine.can_bend(posture.next_pose(vine, clock, false))
      advance(edit balcony, 0, clock, clock % 4 == 0)
      clock += 1
    }
  }

  expect balcony.vines[0].joints.size == 151
}
