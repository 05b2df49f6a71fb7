// The sample supports and gardens that tests share, and the questions that they ask of them. Those
// that need a garden's private parts are in garden.tests, and a page's steps are in
// ../helpers.tests.
import random { Rng }
import ./balcony { Seed }
import ./garden { Garden, Refusal, grow_days, sown_with }
import ./genes { Family, Genes }
import ./harvest { Spare }
import ./point { Point }
import ./support { Material, Support }
import ./vine { Vine, segment_length }
import ./wall { Pot }

// A place is on the wall, in centimeters.
pub fn point_of(place: (Int, Int)) -> Point { Point(F64(place.0), F64(place.1)) }

pub fn between(material: Material, from: (Int, Int), to: (Int, Int)) -> Support {
  Support(material, point_of(from), point_of(to))
}

// Unless its ends are given, it passes the height of every seedling's ring.
pub fn upright(material: Material, x: F64, from: F64 = 10.0, to: F64 = 85.0) -> Support {
  Support(material, Point(x, from), Point(x, to))
}

// A support starts at a tip, since one that's placed anywhere would seldom be found.
pub fn offer(garden: Garden, edit rng: Rng) -> Support {
  vines = garden.balcony.vines
  tip = wall.nearest_fixing(vines[rng.below(vines.size)].tip().at)
  end = tip.plus(Point(F64(rng.below(100) - 50), F64(rng.below(110) - 40)))
  Support(Material.all[rng.below(3)], tip, wall.nearest_fixing(end))
}

// Each row is a day's work, and each support is its material and the x and y of its two ends.
const building_plan: [[(Material, Int, Int, Int, Int); 3]; 5] = [
  [(:pole, 40, 10, 36, 90), (:string, 86, 24, 76, 100), (:pole, 232, 10, 238, 90)],
  [(:string, 288, 24, 300, 100), (:pole, 140, 82, 160, 158), (:string, 214, 88, 196, 164)],
  [(:pole, 36, 90, 20, 166), (:string, 76, 100, 110, 170), (:pole, 238, 90, 258, 166)],
  [(:string, 300, 100, 296, 178), (:string, 196, 164, 130, 198), (:pole, 20, 166, 64, 200)],
  [(:string, 110, 170, 50, 150), (:string, 296, 178, 222, 198), (:cane, 160, 158, 204, 204)],
]

// A first season as someone might really play it.
pub fn played_for(days: Int) -> Garden {
  var garden = Garden(1)
  for day in 0..days {
    if day < building_plan.size {
      for (material, x1, y1, x2, y2) in building_plan[day] {
        garden.place(between(material, (x1, y1), (x2, y2)))
      }
    }

    grow_days(edit garden, 1)
  }

  garden
}

// What each pot gets in the plan that `played_for(10)` starts with.
pub const first_plan: List<Genes> = [
  Genes { family: :morning_glory, reach: 36, grip: 6 },
  Genes { family: :morning_glory, reach: 34, grip: 4 },
  Genes { family: :honeysuckle, reach: 42, grip: 2 },
  Genes { family: :passionflower, reach: 28, grip: 5 },
  Genes { family: :passionflower, reach: 32, grip: 3 },
  Genes { family: :snake_gourd, reach: 38, grip: 7 },
]

// That plan has just been sown.
pub fn second_year() -> Garden {
  var garden = played_for(10)
  garden.replant()
  garden
}

// Three vines that can grip anything, after some days of cuts and neglect that leave them slack.
pub fn any_morning(edit rng: Rng) -> Garden {
  var garden = sown_with([Pot(1), Pot(2), Pot(4)].map(pot => Seed {
    pot,
    genes: Genes { family: Family.all[rng.below(6)], reach: 20 + rng.below(37), grip: 7 },
  }))

  for _ in 0..=rng.below(9) {
    for _ in 0..rng.below(4) {
      garden.place(offer(garden, edit rng)) catch :too_short {}
    }

    if rng.chance(0.3) { garden.remove(rng.below(garden.balcony.next_support_id + 1)) }
    grow_days(edit garden, 1)
  }

  garden
}

pub fn spare_of(garden: Garden, parent: Pot) -> Spare {
  garden.spares().first_where(spare => spare.parent == parent) else panic("it offers none")
}

pub fn keep_spares(edit garden: Garden, parents: [Pot]) -> ignorable List<Spare> {
  kept = parents.map(parent => spare_of(garden, parent))
  for spare in kept { garden.revise(:keep(spare)) }

  kept
}

// Makes the refit, unless it's refused.
pub fn refusal_of(edit garden: Garden, id: Int, material: Material) -> Refusal? {
  _ = garden.refit(id, material) catch refusal { return refusal }
  none
}

pub fn newest_id(garden: Garden) -> Int {
  garden.balcony.supports.keys().max() else panic("a bare wall")
}

pub fn hold_count(garden: Garden, index: Int) -> Int {
  garden.balcony.vines[index].joints.count(joint => joint.hold is not none)
}

pub fn stem_length(vine: Vine) -> F64 { F64(vine.joints.size - 1) * segment_length }

pub fn flower_count(vine: Vine) -> Int { vine.joints.count(joint => joint.flower is not none) }
