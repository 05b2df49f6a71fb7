import ./garden { Garden, grow_days }
import ./support { Material }

fn sway_one_circle(edit garden: Garden) {
  for _ in 0..shoot.ticks_per_circle { garden.sway() }
}

test "a seedling catches a support just when its ring says that it will" {
  var garden = Garden(1)
  sway_one_circle(edit garden)
  vine = garden.balcony.vines[each(0, 1)]
  ring = rings(vine, garden.balcony.supports)[0]
  x = vine.joints[0].at.x + F64(each(-20..=20))
  support = Support(each(Material.all), Point(x, 10.0), Point(x, 80.0))
  garden.place(support)
  sway_one_circle(edit garden)
  expect garden.balcony.vines[vine.pot].tip().holds(2) == ring.would_catch(support, vine.genes)
}

test "a climbing vine's rings are above the end of its support" {
  var garden = Garden(1)
  sway_one_circle(edit garden)
  ahead = rings(garden.balcony.vines[2], garden.balcony.supports)
  expect ahead.size == 2
  for ring in ahead {
    expect not ring.is_current and ring.points.all(point => point.y > 82.0)
  }
}

// Whether the picture would show this vine's own ring in green.
fn is_green(garden: Garden, index: Int, draft: Support) -> Bool {
  vine = garden.balcony.vines[index]
  rings(vine, garden.balcony.supports)
    .any(ring => ring.is_current and ring.would_catch(draft, vine.genes))
}

fn upright(material: Material, x: F64) -> Support {
  Support(material, Point(x, 10.0), Point(x, 85.0))
}

fn second_morning() -> Garden {
  var garden = Garden(1)
  grow_days(edit garden, 1)
  garden
}

fn holds_within_a_day(take garden: Garden, index: Int, support: Support, grows: Bool) -> Bool {
  id = garden.balcony.next_support_id
  garden.place(support)
  for _ in 0..420 {
    if grows { garden.grow() } else { garden.sway() }
  }

  garden.balcony.vines[index].joints.any(joint => joint.holds(id))
}

test "a drooping vine's ring isn't green for a support that it will miss" {
  (index, support, grows) =
    each((0, upright(:pole, 54.0), true), (1, upright(:string, 67.0), false))
  garden = second_morning()
  expect not is_green(garden, index, support) or holds_within_a_day(garden, index, support, grows)
}

test "a pole through a drooping vine's ring turns it green, and is taken" {
  (garden, pole) = (second_morning(), upright(:pole, 30.0))
  expect is_green(garden, 0, pole) and holds_within_a_day(garden, 0, pole, each(true, false))
}
