import ./fixtures { flower_count, stem_length }
import ./support { Material }

pub fn grow_days(edit garden: Garden, days: Int, is_watered: Bool = true) {
  for _ in 0..days {
    for pot in wall.pots {
      if is_watered { garden.pour(pot) }
    }

    for _ in 0..ticks_per_day { garden.grow() }
  }
}

pub fn sown_with(seeds: [Seed]) -> Garden {
  var balcony = Balcony()
  balcony.sow(seeds)
  spring(1, balcony, Garden(1).shadow, [], [])
}

// A garden one tick before its harvest, whose vines have these many seeds and one unripe flower.
pub fn with_seeds(counts: [Int]) -> Garden {
  var garden = Garden(1)
  ripen(edit garden, counts)
  garden
}

fn ripen(edit garden: Garden, counts: [Int]) {
  for index, count in counts {
    for joint in 1..=count { garden.balcony.bloom(index, joint) }
  }

  no_shadow = Shadow { edge: [Point(0.0, 0.0), Point(wall.width, 0.0)] }
  for _ in 0..vine.ripening_ticks { garden.balcony.shine(no_shadow) }

  for index in 0..counts.size { garden.balcony.bloom(index, 0) }

  garden.age = calendar.season_end - 1
}

// Takes a garden that has just been sown to a harvest of these many seeds from each vine.
pub fn end_season(edit garden: Garden, counts: [Int]) {
  ripen(edit garden, counts)
  garden.grow()
}

pub fn at_harvest(counts: [Int]) -> Garden {
  var garden = Garden(1)
  end_season(edit garden, counts)
  garden
}

// A support that goes from a pot to the top of the wall.
pub fn tall(material: Material, pot: Pot) -> Support {
  root = wall.root_of(pot)
  Support(material, root, Point(root.x + 12.0, 206.0))
}

// The first three pots each get one, and the two examples are taken down.
pub fn with_trellis(materials: [Material]) -> Garden {
  var garden = Garden(1)
  for id in 0..2 { garden.remove(id) }

  for pot, material in materials { garden.place(tall(material, pot)) }

  garden
}

// More of one support than a season would allow, each over the last.
pub fn with_stack(support: Support, count: Int) -> Garden {
  var garden = with_trellis([])
  for _ in 0..count { garden.balcony.add(support) }

  garden.first_id_today = garden.balcony.next_support_id
  garden
}

test "three supports may be placed each day, and only today's are given back" {
  var garden = Garden(1)
  for pot in 0..3 { garden.place(tall(:cane, pot)) }
  garden.remove(0)
  expect garden.place(tall(:cane, 3)) fails Refusal.none_left_today
  garden.remove(2)
  garden.remove(2)
  expect garden.supports_left() == 1
  grow_days(edit garden, 1)
  garden.remove(3)
  expect garden.supports_left() == 3
}

test "a stub is refused, and so is any support on a full wall or after the season" {
  var garden = Garden(1)
  expect garden.place(Support(:pole, Point(9.0, 9.0), Point(9.0, 20.0))) fails Refusal.too_short
  for _ in 0..57 { garden.balcony.add(tall(:cane, 0)) }
  grow_days(edit garden, 1)
  garden.place(tall(:cane, 1))
  expect garden.place(tall(:cane, 1)) fails Refusal.wall_full
  grow_days(edit garden, 9)
  expect garden.place(tall(:cane, 1)) fails Refusal.season_over
}

test "a dry vine stops growing, and goes on when it's watered" {
  var garden = Garden(1)
  grow_days(edit garden, 1, is_watered: false)
  before = garden.balcony.vines
  grow_days(edit garden, 1, is_watered: false)
  garden.pour(4)
  grow_days(edit garden, 1, is_watered: false)
  for i, vine in garden.balcony.vines {
    expect (stem_length(vine) > stem_length(before[i])) == (i == 4)
  }
}

test "with nothing to climb there are flowers but no seeds, and the year begins again" {
  var garden = with_trellis([])
  spring_vines = garden.balcony.vines
  grow_days(edit garden, 10)
  expect garden.balcony.vines.all(vine => flower_count(vine) > 0) and garden.seed_count() == 0
  garden.replant()
  expect (garden.year(), garden.age) == (1, 0) and garden.balcony.vines == spring_vines
}

test "poles select the twiners, and strings select the tendrils" {
  material = each(Material.pole, Material.string)
  var garden = with_trellis([material; 3])
  grow_days(edit garden, 10)
  garden.replant()
  expect garden.year() == 2 and garden.balcony.vines.size == 6
  expect garden.balcony.vines.all(vine => vine.genes.twines() == (material == :pole))
}

test "a season can't be replanted until it's over" {
  var garden = with_trellis([:pole])
  grow_days(edit garden, 9)
  before = garden
  garden.replant()
  expect garden == before
}

test "the first screen shows both habits climbing, and no seed yet" {
  garden = Garden.with_head_start(u32(each(0..30)))
  expect garden.is_untouched() and garden.seed_count() == 0
  expect garden.balcony.vines.filter(vine => vine.anchor() > 30).map(vine => Int(vine.pot))
    == [2, 3]
  for vine in garden.balcony.vines[2..4] {
    expect growth.activity(vine, garden.balcony.supports) == :searching
  }
}

test "a full pot lasts three days" {
  var garden = Garden(1)
  garden.pour(0)
  grow_days(edit garden, 2, is_watered: false)
  for _ in 1..ticks_per_day { garden.grow() }
  expect not garden.is_dry(0)
  garden.grow()
  expect garden.is_dry(0)
}

test "a strong grip climbs more slowly" {
  var garden = sown_with([
    Seed { pot: 0, genes: Genes { family: :sweet_pea, reach: 30, grip: 1 } },
    Seed { pot: 3, genes: Genes { family: :sweet_pea, reach: 30, grip: 7 } },
  ])
  for pot in [0, 3] { garden.place(tall(:string, pot)) }
  for _ in 0..200 { garden.sway() }
  grow_days(edit garden, 1)

  // Each was 28 cm long, and grew 2 cm in every 15 or 21 of the day's 420 ticks.
  expect garden.balcony.vines.map(stem_length) == [84.0, 68.0]
}

test "any one of a dozen supports can be taken down, and the others keep their holds" {
  var garden = with_trellis([])
  for day in 0..4 {
    for pot in 0..3 {
      garden.place(tall(if day < 2 { :pole } else { :string }, day % 2 * 3 + pot))
    }

    grow_days(edit garden, 1)
  }

  before = garden.balcony
  expect before.vines.all(vine => vine.anchor() > 0)
  for id in 2..14 {
    var after = copy garden
    after.remove(id)
    expect after.balcony.supports.keys().sorted() == before.supports.keys().filter(key => key != id)
    for v, vine in after.balcony.vines {
      expect vine.joints.map(joint => joint.hold)
        == before.vines[v].joints.map(joint => if joint.holds(id) { none } else { joint.hold })
    }
  }
}

type SeedCount = Int where 0 <= it <= 14

test "any harvest is sown, and each family gets the pots that it won" (counts: [SeedCount; 6]) {
  var garden = with_seeds(counts.map(count => Int(count)))
  garden.grow()
  won = harvest.pots_won(garden.balcony.vines)
  garden.replant()
  for i, family in Family.all {
    expect garden.balcony.vines.count(vine => vine.genes.family == family)
      == (if counts.all(count => count == 0) { 1 } else { won[i] })
  }
}

test "a single seed makes a year of one vine, which can be tried again" {
  var garden = with_seeds([0, 0, 0, 0, 0, 1])
  for id in 0..2 { garden.remove(id) }

  for _ in 0..2 {
    grow_days(edit garden, 10)
    garden.replant()
    expect (garden.year(), garden.age) == (2, 0)
    expect garden.balcony.vines.map(vine => Int(vine.pot)) == [5]
  }
}

test "a saved garden is refused if it has no vines, or two in one pot" {
  garden = Garden(1)
  saved = json.encode(garden)
  expect json.try_decode<Garden>(saved) == garden
  expect json.try_decode<Garden>(saved.replace(`"pot":1`, `"pot":0`)) is none
  bare = saved.replace(json.encode(garden.balcony), json.encode(Balcony()))
  expect json.try_decode<Garden>(bare) is none
}

test "a garden that was saved before tips could wait still opens, and none is waiting" {
  garden = Garden(1)
  saved = json.encode(garden).replace(`,"grows_again_at":[0,0,0,0,0,0]`, "")
  expect not saved.contains("grows_again_at")
  expect json.try_decode<Garden>(saved) == garden
}

test "a saved garden is refused if a vine would wait for more than a day" {
  (ticks, opens) = each((420, true), (421, false))
  saved = json.encode(Garden(1)).replace(`"grows_again_at":[0,`, `"grows_again_at":[` + "{ticks},")
  expect (json.try_decode<Garden>(saved) is not none) == opens
}

test "a saved garden is refused if a promise would run for more than a day" {
  (ticks, opens) = each((420, true), (421, false))
  saved = json.encode(Garden(1)).replace(`"promised_until":[0,`, `"promised_until":[` + "{ticks},")
  expect (json.try_decode<Garden>(saved) is not none) == opens
}

test "a saved garden is refused if more than three of its supports are today's" {
  (first_id, opens) = each((3, true), (2, false), (6, true), (7, false))
  saved = json.encode(with_stack(tall(:cane, 0), 4))
  edited = saved.replace(`"first_id_today":6`, `"first_id_today":` + "{first_id}")
  expect (json.try_decode<Garden>(edited) is not none) == opens
}
