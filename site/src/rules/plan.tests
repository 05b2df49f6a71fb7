import json
import ./fixtures { first_plan, keep_spares, played_for, spare_of }
import ./garden { Garden, at_harvest, end_season }
import ./genes { Genes }
import ./point { Point }
import ./support { Material }

// Pots are numbered from 1 in these lines, as they are on the page.
fn line(pot: Pot, genes: Genes) -> Text {
  "{pot + 1} {genes.family.name} {genes.reach}/{genes.grip}"
}

fn planned(garden: Garden) -> List<Text> {
  garden.planned_seeds().map(seed => line(seed.pot, seed.genes))
}

fn growing(garden: Garden) -> List<Text> {
  garden.balcony.vines.map(vine => line(vine.pot, vine.genes))
}

fn marked(garden: Garden) -> List<Int> {
  seeds = garden.planned_seeds().filter(seed => has_nothing_to_grip(seed, garden.balcony.supports))
  seeds.map(seed => seed.pot + 1)
}

fn first_lines() -> List<Text> { wall.pots.map(pot => line(pot, first_plan[pot])) }

test "a plan that isn't changed gives the year that sowing gave before there were plans" {
  var garden = played_for(10)
  expect planned(garden) == first_lines() and marked(garden) == [2, 5]
  garden.replant()
  expect growing(garden) == first_lines()
  expect garden.shadow.edge.size == 24
  expect garden.shadow.edge[22] == Point(333.0, 124.0)
}

test "the marks follow swaps and cuts, and the swapped seeds come up" {
  var garden = played_for(10)
  garden.revise(:swap(1, 4))
  expect marked(garden) == []

  // This is the string from (86, 24) to (76, 100).
  garden.remove(3)
  expect marked(garden) == [2]
  shown = planned(garden)
  expect (shown[1], shown[4]) == ("2 passionflower 32/3", "5 morning_glory 34/4")
  garden.replant()
  expect growing(garden) == shown and garden.plan == Plan([])
}

test "an empty pot can be swapped, and starting again undoes every swap" {
  var garden = at_harvest([2, 0, 1, 0, 0, 0])
  before = garden
  for (a, b) in [(0, 3), (4, 5), (2, 2)] { garden.revise(:swap(a, b)) }
  expect garden.planned_seeds().map(seed => seed.pot + 1) == [2, 3, 4]
  garden.revise(:start_again)
  expect garden == before
}

test "the plan can't be changed during a season" {
  var garden = Garden(1)
  expect garden.revise(:swap(0, 1)) fails Objection.season_not_over
}

// The morning glory's stem leaves the soil at (35, 22), and it reaches 30 cm.
fn is_marked_with(material: Material, from: (F64, F64), to: (F64, F64)) -> Bool {
  var supports = Map<Int, Support>()
  supports[0] = Support(material, Point(from.0, from.1), Point(to.0, to.1))
  seed = Seed { pot: 0, genes: Genes { family: :morning_glory, reach: 30, grip: 3 } }
  has_nothing_to_grip(seed, supports)
}

test "a mark goes by the nearest part of a center line, and only of a support that suits" {
  expect not is_marked_with(:pole, (65.0, 6.0), (65.0, 70.0))
  expect is_marked_with(:pole, (65.1, 6.0), (65.1, 70.0))
  expect not is_marked_with(:pole, (35.0, 52.0), (35.0, 90.0))
  expect is_marked_with(:pole, (35.0, 52.1), (35.0, 90.0))
  expect is_marked_with(each(Material.cane, Material.string), (35.0, 22.0), (35.0, 90.0))
  expect is_marked_with(:pole, (35.0, 22.0), (90.0, 30.0))
}

test "a saved plan is refused if it would sow a seed twice" {
  saved = json.encode(at_harvest([1]))
  expect json.try_decode<Garden>(saved.replace("[0,1,2,3,4,5]", "[1,0,2,3,4,5]")) is not none
  expect json.try_decode<Garden>(saved.replace("[0,1,2,3,4,5]", "[0,0,2,3,4,5]")) is none
}

fn offering(counts: [Int]) -> List<Int> {
  at_harvest(counts).spares().map(spare => spare.parent + 1)
}

test "just the vines with more seeds than pots offer a spare" {
  expect offering([5, 0, 9, 0, 7, 1]) == [1, 3, 5, 6]
  expect offering([2, 0, 1, 0, 0, 0]) == [] and offering([]) == []
  expect offering([0, 6]) == [] and offering([0, 7]) == [2]
}

test "the tin holds four, and a spare that's thrown out can be kept again" {
  var garden = played_for(10)
  offered = garden.spares()
  [glory, pea, honeysuckle, passionflower, bean, _] = offered else panic("all six offer one")
  expect pea.genes.family == :sweet_pea and 32 <= pea.genes.reach <= 40 and 3 <= pea.genes.grip <= 5
  keep_spares(edit garden, [0, 1, 2, 4])
  expect garden.revise(:keep(passionflower)) fails Objection.tin_full
  garden.revise(:throw_out(honeysuckle))
  expect garden.revise(:throw_out(honeysuckle)) fails Objection.not_in_tin
  expect garden.revise(:keep(pea)) fails Objection.not_on_offer
  garden.revise(:keep(honeysuckle))
  garden.revise(:throw_out(honeysuckle))
  garden.revise(:keep(passionflower))
  expect garden.plan.tin == [glory, pea, bean, passionflower]

  // Nothing that can be done at a harvest changes the spares.
  garden.revise(:swap(0, 1))
  garden.remove(3)
  garden.pour(1)
  for _ in 0..100 { garden.sway() }
  expect garden.spares() == offered
}

test "an older seed that's thrown out isn't offered, but starting again brings it back" {
  var garden = at_harvest([9, 9, 9, 9, 9, 9])
  older = keep_spares(edit garden, [3, 1])
  garden.replant()
  expect garden.revise(:throw_out(older[0])) fails Objection.season_not_over
  end_season(edit garden, [9, 9, 9, 9, 9, 9])
  before = garden
  garden.revise(:throw_out(older[0]))
  expect garden.revise(:keep(older[0])) fails Objection.not_on_offer
  newer = keep_spares(edit garden, [1])
  expect garden.plan.tin == [older[1], newer[0]]
  garden.revise(:start_again)
  expect garden == before and garden.plan.tin == older
}

test "a seed is gone once its third year is sown, however often a year is tried again" {
  var garden = at_harvest([9, 9, 9, 9, 9, 9])
  kept = keep_spares(edit garden, [0])
  expect kept[0].good_until() == 4
  for year in 2..=4 {
    for counts in [[0], [9]] {
      garden.replant()
      expect garden.year() == year and garden.plan.tin.size == (if year < 4 { 1 } else { 0 })
      end_season(edit garden, counts)
    }
  }
}

fn from_tin(garden: Garden) -> List<Int> {
  garden.balcony.vines.filter(vine => vine.is_from_tin).map(vine => vine.pot + 1)
}

test "a third pot from the tin is refused, but a planned seed can move, or take another's place" {
  var garden = played_for(10)
  [pea, honeysuckle, bean] = keep_spares(edit garden, [1, 2, 4]) else panic("three were kept")
  garden.revise(:put(pea, 1))
  garden.revise(:put(honeysuckle, 4))
  before = garden
  expect garden.revise(:put(bean, 0)) fails Objection.third_pot
  expect garden.revise(:throw_out(pea)) fails Objection.planned
  expect garden.revise(:take_out(bean)) fails Objection.not_planned
  expect garden.revise(:put(spare_of(garden, 0), 1)) fails Objection.not_in_tin
  garden.revise(:put(pea, 1))
  expect garden == before

  garden.revise(:put(pea, 0))
  expect planned(garden)[..2] == [line(0, pea.genes), line(1, first_plan[1])]
  garden.revise(:put(bean, 4))
  garden.revise(:put(pea, 4))
  garden.revise(:take_out(pea))
  expect planned(garden) == first_lines() and garden.plan.tin == [pea, honeysuckle, bean]
}

test "the tin's seeds can fill empty pots" {
  var garden = at_harvest([9, 9, 9, 9, 9, 9])
  kept = keep_spares(edit garden, [0, 1])
  garden.replant()
  end_season(edit garden, [2, 0, 1, 0, 0, 0])
  expect garden.planned_seeds().map(seed => seed.pot + 1) == [1, 2, 3] and garden.spares() == []
  for move in [Move.swap(0, 3), :put(kept[0], 4), :put(kept[1], 5)] { garden.revise(move) }
  garden.replant()
  expect garden.balcony.vines.map(vine => vine.pot + 1) == [2, 3, 4, 5, 6]
  expect from_tin(garden) == [5, 6] and garden.plan.tin == []
}

test "a seed of year 1 can still be sown in year 4, and one that isn't is gone" {
  var garden = played_for(10)
  kept = keep_spares(edit garden, [1, 4])
  for _ in 2..=3 {
    garden.replant()
    end_season(edit garden, [9, 9, 9, 9, 9, 9])
  }

  expect garden.year() == 3 and garden.plan.tin == kept
  garden.revise(:put(kept[1], 2))
  garden.replant()
  expect garden.year() == 4 and growing(garden)[2] == line(2, kept[1].genes)
  expect from_tin(garden) == [3] and garden.plan.tin == []

  // Its own children aren't from the tin.
  end_season(edit garden, [0, 0, 9])
  garden.replant()
  expect from_tin(garden) == [] and garden.past_years[3].vines[2].is_from_tin
}

test "a year that's tried again may take two more from the tin" {
  var garden = at_harvest([9, 9, 9, 9, 9, 9])
  kept = keep_spares(edit garden, [0, 1, 2, 3])
  for first in [0, 2] {
    for i in first..first + 2 { garden.revise(:put(kept[i], i)) }
    garden.replant()
    end_season(edit garden, [])
  }

  expect garden.year() == 2 and from_tin(garden) == [1, 2, 3, 4]
}

test "a saved plan is refused if its tin breaks a rule" {
  genes = `"genes":{"family":"sweet_pea","reach":30,"grip":4}`
  spares = wall.pots.map(pot => "\{\"year\":1,\"parent\":{pot},{genes}}")
  (tin, laid, opens) = each<(List<Int>, List<Int>, Bool)>(
    ([0, 1, 2, 3], [0, 1], true),
    ([0, 1, 2, 3, 4], [], false),
    ([0, 0], [], false),
    ([0], [1], false),
    ([0], [0, 0], false),
    ([0, 1, 2], [0, 1, 2], false),
  )
  from_tin = wall.pots.map(pot => if pot < laid.size { spares[laid[pot]] } else { "null" })
  saved = "\{\"tin\":[{tin.map(i => spares[i]).join(",")}],\"from_tin\":[{from_tin.join(",")}]}"
  expect (json.try_decode<Plan>(saved) is not none) == opens
}
