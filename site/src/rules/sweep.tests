import ./garden { Garden }
import ./support { Material }

fn sway_one_circle(edit garden: Garden) {
  for _ in 0..shoot.ticks_per_circle { garden.sway() }
}

test "a seedling catches a support just when its ring says that it will" {
  var garden = Garden(1)
  sway_one_circle(edit garden)
  vine = garden.balcony.vines[each(0, 1)]
  ring = rings(vine, garden.balcony.supports)[0]
  x = vine.joints[0].at.x + F64(each(-20..=20))
  support = Support(each(Material.all), Point(x, 10.0), Point(x, 80.0))
  garden.place(support)
  sway_one_circle(edit garden)
  expect garden.balcony.vines[vine.pot].tip().holds(2) == ring.would_catch(support, vine.genes)
}

test "a climbing vine's rings are above the end of its support" {
  var garden = Garden(1)
  sway_one_circle(edit garden)
  ahead = rings(garden.balcony.vines[2], garden.balcony.supports)
  expect ahead.size == 2
  for ring in ahead {
    expect not ring.is_current and ring.points.all(point => point.y > 82.0)
  }
}
