import json
import math { tau }
import random { Rng }
import ./balcony { Seed }
import ./fixtures { between, hold_count, upright }
import ./garden { Garden, grow_days, sown_with }
import ./wall
import ./support { Material }

fn sway_one_circle(edit garden: Garden) {
  for _ in 0..shoot.ticks_per_circle { garden.sway() }
}

test "a seedling catches a support just when its ring says that it will" {
  var garden = Garden(1)
  sway_one_circle(edit garden)
  vine = garden.balcony.vines[each(0, 1)]
  ring = rings(vine, garden.balcony.supports)[0]
  x = vine.joints[0].at.x + F64(each(-20..=20))
  support = Support(each(Material.all), Point(x, 10.0), Point(x, 80.0))
  garden.place(support)
  sway_one_circle(edit garden)
  expect garden.balcony.vines[vine.pot].tip().holds(2) == ring.meets(support, vine.genes)
}

test "a climbing vine's rings are above the end of its support" {
  var garden = Garden(1)
  sway_one_circle(edit garden)
  ahead = rings(garden.balcony.vines[2], garden.balcony.supports)
  expect ahead.size == 2
  for ring in ahead {
    expect not ring.is_current and ring.points.all(point => point.y > 82.0)
  }
}

// Whether the picture would show this vine's own ring in green.
fn is_green(garden: Garden, index: Int, draft: Support) -> Bool {
  garden.promised_by(draft).has(garden.balcony.vines[index].pot)
}

fn second_morning() -> Garden {
  var garden = Garden(1)
  grow_days(edit garden, 1)
  garden
}

fn holds_within_a_day(take garden: Garden, index: Int, support: Support, grows: Bool) -> Bool {
  id = garden.balcony.next_support_id
  garden.place(support)
  for _ in 0..420 {
    if grows { garden.grow() } else { garden.sway() }
  }

  garden.balcony.vines[index].joints.any(joint => joint.holds(id))
}

test "a drooping vine's ring isn't green for a support that it will miss" {
  (index, support, grows) =
    each((0, upright(:pole, 54.0), true), (1, upright(:string, 67.0), false))
  garden = second_morning()
  expect not is_green(garden, index, support) or holds_within_a_day(garden, index, support, grows)
}

test "a pole through a drooping vine's ring turns it green, and is taken" {
  (garden, pole) = (second_morning(), upright(:pole, 30.0))
  expect is_green(garden, 0, pole) and holds_within_a_day(garden, 0, pole, each(true, false))
}

test "on any new balcony, the README's first pole turns pot 1's ring green, and is taken" {
  set_time_limit(120s)
  pole = between(:pole, (44, 24), (44, 90))

  // Luck gives the morning glory one of eight reaches and four grips, and each pair is tried.
  var tried = Set<(Int, Int)>(), luck: u32 = 0
  while tried.size < 8 * 4 {
    luck += 1
    genes = Garden(luck).balcony.vines[0].genes
    if tried.has((genes.reach, genes.grip)) { continue }
    tried.add((genes.reach, genes.grip))
    var garden = Garden.with_head_start(luck)
    expect garden.balcony.vines.filter(vine => vine.genes.can_grip(pole)).map(vine => vine.pot + 1)
      == [1, 3, 5]

    // The gardener may let go at any point of the tip's circle.
    for _ in 0..10 {
      expect is_green(garden, 0, pole) and holds_within_a_day(garden, 0, pole, false)
      for _ in 0..17 { garden.sway() }
    }
  }
}

// One vine, at any moment of a week in which it has been led about, cut down, watered and left dry.
fn tended(seed: Seed, edit rng: Rng) -> Garden {
  var garden = sown_with([seed])
  for _ in 0..rng.below(9) {
    tip = wall.nearest_fixing(garden.balcony.vines[0].tip().at)
    end = wall.nearest_fixing(tip.plus(Point(F64(rng.below(100) - 50), F64(rng.below(80)))))
    material = if seed.genes.twines() { Material.pole } else { Material.string }
    garden.place(Support(material, tip, end)) catch :too_short | :none_left_today {}
    if rng.chance(0.5) { garden.pour(seed.pot) }
    for _ in 0..rng.below(420) { garden.grow() }

    if rng.chance(0.3) { garden.remove(rng.below(garden.balcony.next_support_id + 1)) }
  }

  // The tests have up to two supports to place.
  while garden.supports_left() < 2 { garden.grow() }

  garden
}

fn current_ring(garden: Garden) -> Ring? {
  rings(garden.balcony.vines[0], garden.balcony.supports).first_where(ring => ring.is_current)
}

// A support of any kind and slope, which crosses the ring, grazes it or just misses it.
fn drawn_near(ring: Ring, edit rng: Rng) -> Support {
  from = ring.points[rng.below(ring.points.size)].plus(Point.heading(rng.float() * tau).times(3.0))
  to = from.plus(Point.heading(rng.float() * tau).times(8.0 + rng.float() * 70.0))
  Support(Material.all[rng.below(3)], wall.nearest_fixing(from), wall.nearest_fixing(to))
}

test "a green ring's tip takes hold within a day, whatever else is done but a cut" (
  seed: Seed,
  luck: u32,
) {
  set_time_limit(120s)
  var rng = random.new(luck)
  before = tended(seed, edit rng)
  ring = current_ring(before) else return
  for _ in 0..12 {
    support = drawn_near(ring, edit rng)
    if not is_green(before, 0, support) { continue }
    var garden = copy before
    expect garden.place(support) succeeds
    share_grown = [0.0, 0.5, 1.0][rng.below(3)]
    (reload_at, water_at, place_at) = (rng.below(200), rng.below(200), rng.below(200))
    refits_at = List.filled_by(rng.below(4), _ => rng.below(200))
    for tick in 0..420 {
      if hold_count(garden, 0) > hold_count(before, 0) { break }
      if tick == reload_at { garden = json.decode<Garden>(json.encode(garden)) }
      if tick == water_at { garden.pour(seed.pot) }
      if tick == place_at {
        garden.place(drawn_near(ring, edit rng)) catch :too_short {}
      }

      if refits_at.has(tick) {
        // Only the supports that were placed in this test are refitted.
        ids = garden.balcony.supports.keys().filter(id => id >= before.balcony.next_support_id)
        _ = garden.refit(ids[rng.below(ids.size)], Material.all[rng.below(3)]) catch :promised(_)
            | :none_left_today {
          false
        }
      }

      if rng.chance(share_grown) { garden.grow() } else { garden.sway() }
    }

    expect hold_count(garden, 0) > hold_count(before, 0)
  }
}

test "a support across the middle half of a settled ring turns it green" (seed: Seed, luck: u32) {
  set_time_limit(120s)
  var rng = random.new(luck), garden = tended(seed, edit rng)
  for _ in 0..600 + rng.below(170) { garden.sway() }

  ring = current_ring(garden) else return
  (xs, ys) =
    (ring.points.map(point => point.x).sorted(), ring.points.map(point => point.y).sorted())
  (left, width) = (xs[0], xs[xs.size - 1] - xs[0])

  // A tip that still holds the end of its last support has no ring yet.
  if width == 0.0 { return }
  for share in [0.25, 0.75, 0.25 + rng.float() / 2.0] {
    foot = Point(left + share * width, ys[0] - 6.0)
    head = Point(left + (0.25 + rng.float() / 2.0) * width, ys[ys.size - 1] + 6.0)
    for material in Material.all {
      support = Support(material, foot, head)
      expect is_green(garden, 0, support) == seed.genes.can_grip(support)
    }
  }
}

test "a vine with nothing in its ring grows on, as it does once its support is taken back" (
  seed: Seed,
  luck: u32,
) {
  set_time_limit(120s)
  var rng = random.new(luck), untouched = tended(seed, edit rng)
  for _ in 0..420 { untouched.sway() }

  ring = current_ring(untouched) else return
  (support, id) = (drawn_near(ring, edit rng), untouched.balcony.next_support_id)
  var garden = copy untouched
  garden.place(support) catch :too_short { return }
  expect ring.meets(support, seed.genes) or not garden.is_waiting(seed.pot)
  garden.remove(id)
  for _ in 0..100 {
    garden.grow()
    untouched.grow()
  }

  expect garden.balcony.vines == untouched.balcony.vines
}

test "a promised tip waits through a cut elsewhere, and only until it has taken hold" {
  var garden = second_morning()
  garden.place(upright(:pole, 30.0))
  garden.remove(1)
  joints = garden.balcony.vines[0].joints.size
  while garden.balcony.vines[0].tip().hold is none {
    expect garden.growth_progress(garden.balcony.vines[0]) == 1.0
    garden.grow()
  }

  expect garden.balcony.vines[0].joints.size == joints
  for _ in 0..14 + garden.balcony.vines[0].genes.grip { garden.grow() }

  expect garden.balcony.vines[0].joints.size == joints + 1
}

test "a tip that has just finished its support is promised nothing, since it may be dry" {
  var garden = Garden(1)
  garden.pour(2)
  while garden.balcony.vines[2].tip().at.y < 80.5 { garden.grow() }

  (vine, pole) = (garden.balcony.vines[2], upright(:pole, 140.0))
  expect current_ring_meets(vine, pole, garden.balcony.supports) and not is_green(garden, 2, pole)
}

test "no ring is green once today's supports are used up" {
  var garden = second_morning()
  for x in [200.0, 210.0, 220.0] {
    expect is_green(garden, 0, upright(:pole, 30.0))
    garden.place(upright(:cane, x))
  }

  expect not is_green(garden, 0, upright(:pole, 30.0))
}
