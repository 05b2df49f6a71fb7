import ../rules/garden { grow_days, with_trellis }

test "all season, each twiner is drawn crossing the front of its pole the way of its hand" {
  var garden = with_trellis([])
  for x in [35.0, 135.0] {
    garden.place(Support(:pole, Point(x, 200.0), Point(x, 22.0)))
  }

  grow_days(edit garden, 10)

  // The morning glory is right-handed, and the honeysuckle is left-handed.
  (pot, pole_x, rightward_layer) = each((0, 35.0, Layer.in_front), (2, 135.0, Layer.behind))
  vine = garden.balcony.vines[pot]
  var crossings = 0
  for index in 1..vine.joints.size {
    (from, to) = (vine.joints[index - 1], vine.joints[index])
    if to.hold is none or (from.at.x < pole_x) == (to.at.x < pole_x) { continue }
    crossings += 1
    expect (layer_of(vine, index, garden.balcony.supports) == rightward_layer)
      == (from.at.x < pole_x)
  }

  expect crossings >= 15
}
