import ./garden { Garden, grow_days }
import ./support { Material }

// The passionflower in the fourth pot climbs the example string to this nail.
const nail = Point(214.0, 88.0)

fn tied(material: Material, x: F64, y: F64) -> Support { Support(material, nail, Point(x, y)) }

// What the passionflower goes on along from the nail.
fn followed(supports: [Support]) -> Support? {
  var garden = Garden(1)
  for support in supports { garden.place(support) }

  grow_days(edit garden, 2)
  held = garden.balcony.vines[3].joints.filter_map(joint => joint.hold?.support_id)
  garden.balcony.supports[try held.first_where(id => id != 1)]
}

test "at a nail, tendrils take a string up before a longer one down" {
  (up, down) = (tied(:string, 214.0, 148.0), tied(:string, 262.0, 26.0))
  expect followed(each([up, down], [down, up])) == up
}

test "tendrils go down if there's no other way that they can grip" {
  (pole, down) = (tied(:pole, 214.0, 148.0), tied(:string, 262.0, 26.0))
  expect followed(each([pole, down], [down, pole])) == down
  expect followed([down]) == down
}

test "of a string up and a level one, tendrils take the longer" {
  (up, level) = (tied(:string, 214.0, 148.0), tied(:string, 292.0, 88.0))
  expect followed(each([up, level], [level, up])) == level
}
