import ./balcony { Seed }
import ./garden { Garden, grow_days, sown_with }
import ./support { Material }

// The passionflower in the fourth pot climbs the example string to this nail.
const nail = Point(214.0, 88.0)

fn tied(material: Material, x: F64, y: F64) -> Support { Support(material, nail, Point(x, y)) }

// What the passionflower goes on along from the nail.
fn followed(supports: [Support]) -> Support? {
  var garden = Garden(1)
  for support in supports { garden.place(support) }

  grow_days(edit garden, 2)
  held = garden.balcony.vines[3].joints.filter_map(joint => joint.hold?.support_id)
  garden.balcony.supports[try held.first_where(id => id != 1)]
}

test "at a nail, tendrils take a string up before a longer one down" {
  (up, down) = (tied(:string, 214.0, 148.0), tied(:string, 262.0, 26.0))
  expect followed(each([up, down], [down, up])) == up
}

test "tendrils go down if there's no other way that they can grip" {
  (pole, down) = (tied(:pole, 214.0, 148.0), tied(:string, 262.0, 26.0))
  expect followed(each([pole, down], [down, pole])) == down
  expect followed([down]) == down
}

test "of a string up and a level one, tendrils take the longer" {
  (up, level) = (tied(:string, 214.0, 148.0), tied(:string, 292.0, 88.0))
  expect followed(each([up, level], [level, up])) == level
}

test "of any fan of strings, tendrils take the longest that doesn't lead down, or else the longest" (
  angles: [i16; 3],
  height: u8,
) {
  var garden = sown_with([Seed { pot: 2, genes: Genes { family: :sweet_pea, reach: 30, grip: 1 } }])
  hub = Point(135.0, 90.0 + F64(height) / 25.0)
  garden.place(Support(:string, wall.root_of(2), hub))
  while garden.age < 420 { garden.grow() }

  // They're 30, 45 and 60 cm long, and tied in either order.
  ends = [0, 1, 2].map(i => hub.plus(Point.heading(F64(angles[i])).times(30.0 + 15.0 * F64(i))))
  for i in each([0, 1, 2], [2, 1, 0]) { garden.place(Support(:string, hub, ends[i])) }

  grow_days(edit garden, 1)
  joint = garden.balcony.vines[0].joints.first_where(joint => (joint.hold?.support_id else 0) > 0)
    else panic("The vine stopped at the nail.")
  taken = garden.balcony.supports[joint.hold?.support_id else 0]
  best = ends.last_where(end => end.y >= joint.at.y - 5.0) else ends[2]
  expect taken == Support(:string, hub, best)
}

test "a string leads down if it ends more than 5 cm below the tip" {
  (drop, taken_id) = each((5.0, 1), (5.01, 0))
  pea = Vine(2, Genes { family: :sweet_pea, reach: 30, grip: 1 })
  tip = pea.tip().at
  ends = [tip.plus(Point(0.0, 30.0)), tip.plus(Point(60.0, -drop))]
  strings = Map.of([0, 1], id => (id, Support(:string, tip, ends[id])))
  expect next_hold(pea, strings)?.support_id == taken_id
}
