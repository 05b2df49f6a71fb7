import json
import random
import ./balcony { Balcony, Seed }
import ./fixtures { any_morning, hold_count, newest_id, refusal_of, second_year, upright }
import ./garden { Garden, Refusal, grow_days, sown_with, tall, with_stack, with_trellis }
import ./genes { Family, Genes, Grip, Reach }
import ./growth
import ./point { Point }
import ./support { Material, Support }
import ./wall { Pot }

// A support that's above every seedling's ring.
fn high(material: Material, length: F64 = 60.0) -> Support {
  upright(material, 60.0, from: 100.0, to: 100.0 + length)
}

test "a refit keeps both ends, and makes the support the newest and one of today's" {
  var garden = with_stack(high(:pole), 2)
  expect garden.refit(2, :string)
  expect garden.balcony.supports
    == Map.of([3, 4], id => (id, high(if id == 3 { :pole } else { :string })))
  expect garden.supports_left() == 2
  expect garden.refit(4, :cane)
  expect garden.supports_left() == 2
  var tomorrow = copy garden
  garden.remove(5)
  expect garden.supports_left() == 3
  grow_days(edit tomorrow, 1)
  expect tomorrow.supports_left() == 3
  expect tomorrow.refit(5, :pole)
  expect tomorrow.supports_left() == 2
}

test "with none left today, only today's supports can be refitted, however full the wall is" {
  var garden = with_stack(high(:pole), 60)
  for id in 2..5 { expect garden.refit(id, :cane) }

  before = garden
  expect garden.refit(5, :cane) fails Refusal.none_left_today
  expect garden == before
  expect garden.refit(newest_id(garden), :string)
  expect (garden.balcony.supports.size, garden.supports_left()) == (60, 0)
}

test "the same material, or a support that's gone, changes nothing and is never refused" {
  var garden = with_stack(high(:pole), 1)
  grow_days(edit garden, each(0, 10))
  before = garden
  expect not garden.refit(2, :pole) and not garden.refit(0, :cane)
  expect garden == before
}

test "no support is refitted after the season, even one of the last day's" {
  var garden = with_trellis([])
  grow_days(edit garden, 9)
  garden.place(high(:pole))
  grow_days(edit garden, 1)
  expect garden.refit(2, :cane) fails Refusal.season_over
}

test "a support that's over 80 cm, to the nearest centimeter, can only be a cane" {
  material = each(Material.pole, Material.string)
  var short = with_stack(high(:cane, length: 80.49), 1)
  expect short.refit(2, material)
  var long = with_stack(high(:cane, length: 80.5), 1)
  expect long.refit(2, material) fails Refusal.too_long
  long = with_stack(high(material, length: 80.5), 1)
  expect long.refit(2, :cane)
}

const top = 100.0

// One vine in the second pot, which has caught support 0 and then grown for this many ticks.
fn climbing(
  family: Family,
  grip: Grip,
  material: Material,
  ticks: Int,
  reach: Reach = 30,
) -> Garden {
  var garden = sown_with([Seed { pot: 1, genes: Genes { family, reach, grip } }])
  garden.place(Support(material, Point(85.0, 22.0), Point(90.0, top)))
  garden.pour(1)
  while garden.balcony.vines[0].tip().hold is none { garden.sway() }

  for _ in 0..ticks { garden.grow() }

  garden
}

test "a support can't become what the vine on it couldn't grip" {
  (family, grip, from, to) = each(
    (Family.runner_bean, Grip(3), Material.pole, Material.cane),
    (Family.runner_bean, Grip(6), Material.cane, Material.string),
    (Family.sweet_pea, Grip(3), Material.string, Material.cane),
    (Family.sweet_pea, Grip(6), Material.string, Material.pole),
  )

  // It's partway up, or has gone past the top.
  var garden = climbing(family, grip, from, each(200, 1000))
  before = garden
  expect garden.refit(0, to) fails Refusal.cannot_grip(1)
  expect garden == before
}

test "a pole that has only just been caught can be a cane once its vine has climbed a little" {
  var garden = climbing(:runner_bean, 4, :pole, 0)
  before = garden
  expect garden.refit(0, :cane) fails Refusal.would_slip_or_sag(1)
  expect garden == before
  garden = climbing(:runner_bean, 4, :pole, 60)
  expect garden.refit(0, :cane)
}

test "wherever a vine has got to, a refit leaves its stem still, and it climbs on to the top" {
  set_time_limit(120s)
  (family, from, to) =
    (each(Family.runner_bean, Family.sweet_pea), each(Material.all), each(Material.all))
  if from == to { return }
  reach = each(Reach(30), Reach(56))
  var before = climbing(family, 7, from, 0, reach: reach), tries = 0, refusals = 0
  while growth.activity(before.balcony.vines[0], before.balcony.supports) is :climbing(_) {
    var garden = copy before
    was = garden.balcony.vines[0]
    for _ in 0..21 { before.grow() }

    tries += 1
    _ = garden.refit(0, to) catch :would_slip_or_sag(_) {
      expect harmed_by(garden, 0, to) == [1]
      refusals += 1
      continue
    }

    for j, joint in garden.balcony.vines[0].joints {
      expect joint.at == was.joints[j].at and joint.flower == was.joints[j].flower
      expect joint.holds(1)
        == (was.joints[j].holds(0) and garden.balcony.supports[1].touches(joint.at))
    }

    expect json.try_decode<Garden>(json.encode(garden)) == garden
    while growth.activity(garden.balcony.vines[0], garden.balcony.supports) == :climbing(to) {
      garden.grow()
    }

    vine = garden.balcony.vines[0]
    expect vine.joints[vine.anchor()].at.y > top - 2.0
  }

  // Such a sweet pea would lose its lowest holds, and can't reach from its pot to the others.
  always_sags = family == :sweet_pea
    and to.radius < from.radius
    and (reach == 30 or (from == :pole and to == :string))
  expect tries > 20 and (refusals == tries) == always_sags
  expect refusals == 0 or to.radius < from.radius
}

// In the second year, the snake gourd in pot 6 has climbed the newest support, which is a pole.
fn gourd_on_a_pole() -> Garden {
  var garden = second_year()
  expect garden.refit(id_with_foot(garden, Point(288.0, 24.0)), :pole)
  grow_days(edit garden, 3)
  garden
}

fn id_with_foot(garden: Garden, foot: Point) -> Int {
  supports = garden.balcony.supports
  supports.keys().first_where(id => supports[id].foot == foot) else panic("no such support")
}

fn five_seconds_later(take garden: Garden) -> Garden {
  for _ in 0..300 { garden.sway() }

  garden
}

test "a pole can't become a string that the snake gourd's stem would fall away from" {
  var garden = gourd_on_a_pole()
  before = garden
  expect garden.refit(newest_id(garden), :string) fails Refusal.would_slip_or_sag(5)
  expect garden == before and garden.supports_left() == 3
}

test "the same pole can become a cane, where some holds let go but the stem stays put" {
  before = gourd_on_a_pole()
  var garden = copy before
  expect garden.refit(newest_id(garden), :cane)
  expect garden.supports_left() == 2 and hold_count(garden, 5) < hold_count(before, 5)
  expect five_seconds_later(garden).balcony.vines[5].joints.map(joint => joint.at)
    == five_seconds_later(before).balcony.vines[5].joints.map(joint => joint.at)
}

// Where a stem lies at each tick of the next five seconds, from its root to this joint.
fn course(take balcony: Balcony, index: Int, last: Int, clock: Int) -> List<List<Point>> {
  List.filled_by(300, tick => {
    growth.advance(edit balcony, index, clock + tick + 1, false)
    balcony.vines[index].joints[..last + 1].map(joint => joint.at)
  })
}

// The pots whose vines would be the worse for a refit. It's forced through, and watched.
fn harmed_by(garden: Garden, id: Int, material: Material) -> List<Pot> {
  var forced = copy garden.balcony, harmed = List<Pot>()
  forced.refit(id, material)
  for index, was in garden.balcony.vines {
    if not was.is_on(id) { continue }
    (now, last) = (forced.vines[index], was.anchor())
    if not now.is_on(garden.balcony.next_support_id)
        or now.joints[last].hold is none
        or course(forced, index, last, garden.clock)
          != course(garden.balcony, index, last, garden.clock) {
      harmed.push(was.pot)
    }
  }

  harmed
}

test "in any garden, a refit is refused as too thin just if a stem would come off or lie otherwise" {
  set_time_limit(120s)
  var rng = random.new(each(0..4)), refused = 0, loosened = 0
  for _ in 0..40 {
    garden = any_morning(edit rng)
    for id, support in garden.balcony.supports {
      for material in Material.all {
        if material == support.material or support.is_too_long_for(material) { continue }
        var tried = copy garden
        harmed = harmed_by(garden, id, material)
        expect refusal_of(edit tried, id, material)
          == harmed.first().map(pot => Refusal.would_slip_or_sag(pot))
        if not harmed.is_empty() { refused += 1 }
        if any v in 0..3 { hold_count(tried, v) < hold_count(garden, v) } { loosened += 1 }
      }
    }
  }

  expect refused > 10 and loosened > 10
}

// A bean with grip 4, whose ring was green for pole 0. Its tip has yet to come round.
fn promised_a_pole() -> Garden {
  var garden =
    sown_with([Seed { pot: 1, genes: Genes { family: :runner_bean, reach: 30, grip: 4 } }])
  expect garden.promised_by(upright(:pole, 95.0)) == [1]
  garden.place(upright(:pole, 95.0))
  garden
}

fn ticks_until_held(take garden: Garden) -> Int {
  start = garden.clock
  while garden.balcony.vines[0].tip().hold is none and not garden.is_over() { garden.grow() }

  garden.clock - start
}

test "a refit is refused if it would leave a promised tip nothing to take" {
  var garden = promised_a_pole()
  before = garden
  expect garden.refit(0, :string) fails Refusal.promised(1)
  expect garden == before

  // Another pole can keep the promise in its place.
  garden.place(upright(:pole, 75.0))
  expect garden.refit(0, :string)
  expect ticks_until_held(garden) <= 420
}

test "a promised tip waits a little longer for a support that's been made thinner" {
  var garden = promised_a_pole()
  for_the_pole = ticks_until_held(garden)
  expect garden.refit(0, :cane)
  expect for_the_pole < ticks_until_held(garden) < for_the_pole + 10
}

test "refits can't put a promised hold off for more than a day" {
  var garden = promised_a_pole(), grippable = 0, other = 1, swaps = 0
  garden.place(upright(:string, 75.0))

  // Just as the tip comes to the pole, the pole and the string change places.
  while garden.balcony.vines[0].tip().hold is none {
    if ticks_until_held(garden) == 1 {
      expect garden.refit(other, :pole)
      other = newest_id(garden)
      if (garden.refit(grippable, :string) catch :promised(1) { false }) {
        (grippable, other) = (other, newest_id(garden))
        swaps += 1
      }
    }

    garden.sway()
  }

  expect swaps >= 3 and garden.clock <= 420
}

test "a garden that was saved before there were refits opens, and keeps its promises" {
  saved = json.encode(promised_a_pole()).replace(`,"promised_until":[0,420,0,0,0,0]`, "")
  expect not saved.contains("promised_until")
  var garden = json.decode<Garden>(saved)
  expect garden.refit(0, :string) fails Refusal.promised(1)
  garden.place(high(:pole))
  expect garden.refit(1, :string)
  expect ticks_until_held(garden) == ticks_until_held(promised_a_pole())
}

test "a garden that was saved with a promise's end for every pot keeps just the one that was made" {
  saved = json.encode(promised_a_pole()).replace("[0,420,0,0,0,0]", "[420,420,420,420,420,420]")
  expect saved.contains(`"promised_until":[420,420,420,420,420,420]`)
  var garden = json.decode<Garden>(saved)
  expect wall.pots.filter(pot => garden.is_waiting(pot)) == [1]
  expect garden.refit(0, :string) fails Refusal.promised(1)
  expect garden.refit(0, :cane)
  expect ticks_until_held(promised_a_pole()) < ticks_until_held(garden) <= 420
}

// The model's wall is a list of these, from the oldest to the newest.
data Standing { support: Support, day: Int }

// When README.md says that a refit is refused, on a wall that no vine is near. It needn't know
// about ids.
fn model_refusal(wall: [Standing], place: Int, material: Material, day: Int) -> Refusal? {
  support = wall[place].support
  if day == 10 { return :season_over }
  if wall[place].day != day and wall.count(other => other.day == day) == 3 {
    return :none_left_today
  }

  if material != :cane and support.head.y - support.foot.y >= 80.5 { :too_long } else { none }
}

test "a season of placing, cutting and refitting agrees with a model that dates each support" {
  set_time_limit(120s)
  var rng = random.new(each(0..20)), day = 0, refits = 0

  // The only vine is far from the supports.
  var garden = sown_with([Seed { pot: 5, genes: Genes { family: :sweet_pea, reach: 20, grip: 1 } }])
  var wall = List<Standing>()
  for step in 1..=220 {
    ids = garden.balcony.supports.keys().sorted()
    (material, move) = (Material.all[rng.below(3)], rng.below(6))
    if move < 2 or wall.is_empty() {
      support = high(
        material,
        length: if material == :cane {
          79.0 + F64(rng.below(4))
        } else {
          60.0 + F64(rng.below(20))
        },
      )
      if day < 10 and wall.count(other => other.day == day) < 3 {
        garden.place(support)
        wall.push(Standing { support, day })
      } else {
        expect garden.place(support) fails _
      }
    } else if move == 2 and rng.chance(0.5) {
      place = rng.below(wall.size)
      garden.remove(ids[place])
      _ = wall.remove(place)
    } else {
      place = rng.below(wall.size)
      was = wall[place].support
      if was.material == material {
        expect not garden.refit(ids[place], material)
      } else if model_refusal(wall, place, material, day) is some(refusal) {
        expect refusal_of(edit garden, ids[place], material) == refusal
      } else {
        expect garden.refit(ids[place], material)
        _ = wall.remove(place)
        wall.push(Standing { support: Support { ..was, material }, day })
        refits += 1
      }
    }

    supports = garden.balcony.supports
    expect supports.keys().sorted().map(id => supports[id]) == wall.map(other => other.support)
    expect garden.supports_left()
      == (if day == 10 { 0 } else { 3 - wall.count(other => other.day == day) })
    if step % 20 == 0 and day < 10 {
      grow_days(edit garden, 1, is_watered: false)
      day += 1
    }
  }

  expect refits > 10
}

test "a seedling takes a refitted string within the day, wherever its tip had circled to" {
  set_time_limit(120s)
  var morning = second_year()
  pole = id_with_foot(morning, Point(232.0, 10.0))
  for _ in 0..17 {
    var garden = copy morning
    expect garden.refit(pole, :string)
    grow_days(edit garden, 1)
    expect garden.balcony.vines[4].is_on(newest_id(garden))
    for _ in 0..10 { morning.sway() }
  }
}
