import ./fixtures { upright }

const bean = Genes { family: :runner_bean, reach: 30, grip: 3 }

// One bean, whose stem goes straight up from (35, 22) to (35, 26).
fn sprouted() -> Balcony {
  var balcony = Balcony()
  balcony.sow([Seed { pot: 0, genes: bean }])
  balcony.extend(0, Point(35.0, 24.0))
  balcony.extend(0, Point(35.0, 26.0))
  balcony
}

fn held_ids(balcony: Balcony) -> List<Int?> {
  balcony.vines[0].joints.map(joint => joint.hold?.support_id)
}

fn grab(edit balcony: Balcony, support_id: Int) {
  balcony.attach(0, Hold { support_id, way: :to_head })
}

test "a tip takes a pole that it touches, but not a far one, a string or a missing one" {
  var balcony = sprouted()
  balcony.add(upright(:pole, 39.0))
  balcony.add(upright(:string, 35.0))
  balcony.add(upright(:pole, 38.0))
  for id in [0, 1, 7] { grab(edit balcony, id) }
  expect held_ids(balcony) == [none, none, none]
  grab(edit balcony, 2)
  expect held_ids(balcony) == [none, none, 2]
}

test "removing a support lets go of it alone, even if that's done twice" {
  var balcony = sprouted()
  balcony.add(upright(:pole, 34.0))
  balcony.add(upright(:pole, 36.0))
  grab(edit balcony, 0)
  balcony.extend(0, Point(35.0, 28.0))
  grab(edit balcony, 1)
  for _ in 0..2 {
    balcony.remove(0)
    expect held_ids(balcony) == [none, none, none, 1]
    expect balcony.vines[0].joints.map(joint => joint.at.y) == [22.0, 24.0, 26.0, 28.0]
  }
}

test "a stem bends, but isn't stretched, uprooted or pulled off its hold" {
  var balcony = sprouted()
  balcony.add(upright(:pole, 36.0))
  grab(edit balcony, 0)
  before = balcony
  balcony.bend(0, [Point(35.0, 22.0), Point(39.0, 24.0), Point(35.0, 26.0)])
  balcony.bend(0, [Point(35.5, 22.0), Point(35.0, 24.0), Point(35.0, 26.0)])
  balcony.bend(0, [Point(35.0, 22.0), Point(35.0, 24.0), Point(34.5, 26.0)])
  balcony.bend(0, [Point(35.0, 22.0)])
  balcony.extend(0, Point(35.0, 29.0))
  expect balcony == before
  balcony.bend(0, [Point(35.0, 22.0), Point(35.5, 24.0), Point(35.0, 26.0)])
  expect balcony.vines[0].joints[1].at == Point(35.5, 24.0)
}

test "only the flower above the shadow sets a seed" {
  var balcony = sprouted()
  balcony.bloom(0, 1)
  balcony.bloom(0, 2)
  shadow = Shadow { edge: [Point(0.0, 25.0), Point(99.0, 25.0)] }
  for _ in 0..149 { balcony.shine(shadow) }
  expect balcony.vines[0].seed_count() == 0
  balcony.shine(shadow)
  expect balcony.vines[0].joints.map(joint => joint.has_seed()) == [false, false, true]
}

test "a stem may be squeezed by a tenth but no more, unless it's the circling shoot" {
  var balcony = sprouted()
  is_held = each(true, false)
  balcony.add(upright(:pole, 36.0))
  if is_held { grab(edit balcony, 0) }
  for (y, is_allowed) in [(23.85, true), (23.75, not is_held)] {
    balcony.bend(0, [Point(35.0, 22.0), Point(35.0, y), Point(35.0, 26.0)])
    expect (balcony.vines[0].joints[1].at.y == y) == is_allowed
  }
}

test "a balcony that was saved with a crushed stem can still be read" {
  var balcony = sprouted()
  for _ in 0..40 { balcony.extend(0, Point(35.0, 26.0)) }
  expect json.try_decode<Balcony>(json.encode(balcony)) == balcony
}
