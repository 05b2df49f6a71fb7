// The vines and their trellis. Other files can only change a Balcony through these methods, so the
// claims below hold whatever the code that moves the stems may propose.
import json { Json }
import ./genes { Genes }
import ./point { Point }
import ./shadow { Shadow }
import ./support { Material, Support }
import ./vine { Hold, Joint, Vine }
import ./wall { Pot }

// A seed that has just won its pot names its parent's, so that each vine's can be counted.
pub data Seed { pot: Pot, genes: Genes, is_from_tin: Bool = false, parent: Pot? = none }

pub spec fn have_own_pots(seeds: [Seed]) -> Bool { wall.are_unshared(seeds.map(seed => seed.pot)) }

pub spec fn stand_apart(vines: [Vine]) -> Bool { wall.are_unshared(vines.map(vine => vine.pot)) }

pub type Balcony {
  pub readonly supports: Map<Int, Support> = Map(),
  pub readonly next_support_id: Int = 0,
  pub readonly vines: List<Vine> = [],
}
  // Every attachment is to a support that's there, that it touches, and that its vine can grip.
  claim every vine in @vines { vine.has_fair_holds(@supports) }
  // No stem is ever pulled apart.
  claim every vine in @vines { vine.is_unbroken() }
  claim every id, _ in @supports { id < @next_support_id }

pub Balcony is Json

pub spec fn Balcony.grew_from(self, earlier: Balcony) -> Bool {
  @vines.size == earlier.vines.size and every i, vine in @vines { vine.grew_from(earlier.vines[i]) }
}

// No flower has ripened or gone, so the seeds are just those of the earlier balcony.
pub spec fn Balcony.kept_its_flowers(self, earlier: Balcony) -> Bool {
  @grew_from(earlier) and every v, vine in @vines { vine.kept_its_flowers(earlier.vines[v]) }
}

pub spec fn Balcony.basked_since(self, earlier: Balcony, shadow: Shadow) -> Bool {
  @grew_from(earlier) and every v, vine in @vines { vine.basked_since(earlier.vines[v], shadow) }
}

// Every seed here was already on the earlier balcony, or else its flower is in sunlight.
pub spec fn Balcony.set_seed_only_in_sun(self, earlier: Balcony, shadow: Shadow) -> Bool {
  @grew_from(earlier) and every v, vine in @vines {
    every j, joint in vine.joints {
      not joint.has_seed() or earlier.has_seed_at(v, j) or shadow.is_sunlit(joint.at)
    }
  }
}

// This support has gone, and no other. Each joint is where it was, with its flower, and has let go
// if and only if it held this support.
pub spec fn Balcony.lost_only(self, id: Int, earlier: Balcony) -> Bool {
  others_stay = every other: Int {
    other == id or identical(@supports.get(other), earlier.supports.get(other))
  }

  not @supports.has(id)
    and others_stay
    and @grew_from(earlier)
    and every v, before in earlier.vines {
      @vines[v].joints.size == before.joints.size and every j, was in before.joints {
        now = @vines[v].joints[j]
        identical(now.at, was.at)
          and now.flower == was.flower
          and now.hold == (if was.hold?.support_id == id { none } else { was.hold })
      }
    }
}

// This support is new, and the others and the vines are as they were.
pub spec fn Balcony.gained_only(self, support: Support, earlier: Balcony) -> Bool {
  id = earlier.next_support_id
  identical(@vines, earlier.vines)
    and not earlier.supports.has(id)
    and identical(@supports.get(id), some(support))
    and every other: Int {
      other == id or identical(@supports.get(other), earlier.supports.get(other))
    }
}

// This support has given way to the newest, which has the same ends and this material. The others
// are as they were.
pub spec fn Balcony.refitted_only(self, id: Int, material: Material, earlier: Balcony) -> Bool {
  new_id = earlier.next_support_id
  earlier.supports.get(id) is some(was)
    and not @supports.has(id)
    and not earlier.supports.has(new_id)
    and identical(@supports.get(new_id), some(Support { ..was, material }))
    and @supports.size == earlier.supports.size
    and every other: Int {
      other == id or other == new_id or identical(@supports.get(other), earlier.supports.get(other))
    }
}

// Each joint is where it was, with its flower. One that held this support holds the newest in its
// place, just if it touches that and can grip it, and no other hold has changed.
pub spec fn Balcony.handed_over_only(self, id: Int, earlier: Balcony) -> Bool {
  new_id = earlier.next_support_id
  @supports.get(new_id) is some(support)
    and @grew_from(earlier)
    and every v, before in earlier.vines {
      @vines[v].joints.size == before.joints.size and every j, was in before.joints {
        now = @vines[v].joints[j]
        identical(now.at, was.at)
          and now.flower == was.flower
          and if was.hold is some(hold) and hold.support_id == id {
            is_fair = support.touches(was.at) and before.genes.can_grip(support)
            now.hold == (if is_fair { some(Hold { ..hold, support_id: new_id }) } else { none })
          } else {
            now.hold == was.hold
          }
      }
    }
}

// The supports are as they were, and each vine has kept its hand, its holds and its segments.
pub spec fn Balcony.is_a_tick_after(self, earlier: Balcony) -> Bool {
  identical(@supports, earlier.supports)
    and @vines.size == earlier.vines.size
    and every v, vine in @vines { vine.is_a_tick_after(earlier.vines[v]) }
}

// The supports are as they were, and so is every vine but this one.
pub spec fn Balcony.changed_only(self, index: Int, earlier: Balcony) -> Bool {
  identical(@supports, earlier.supports)
    and @vines.size == earlier.vines.size
    and every v, vine in @vines { v == index or identical(vine, earlier.vines[v]) }
}

// There's a vine, and no two share a pot.
pub spec fn Balcony.is_well_planted(self) -> Bool { @vines.size >= 1 and stand_apart(@vines) }

pub spec fn Balcony.is_seedless(self) -> Bool {
  every vine in @vines {
    every joint in vine.joints { not joint.has_seed() }
  }
}

// Each of these seeds has come up in its pot, and nothing else has.
pub spec fn Balcony.came_from(self, seeds: [Seed]) -> Bool {
  @vines.size == seeds.size and every v, vine in @vines {
    vine.pot == seeds[v].pot
      and vine.genes == seeds[v].genes
      and vine.is_from_tin == seeds[v].is_from_tin
  }
}

spec fn Balcony.has_seed_at(self, v: Int, j: Int) -> Bool {
  0 <= v < @vines.size and 0 <= j < @vines[v].joints.size and @vines[v].joints[j].has_seed()
}

pub fn Balcony.new() -> Balcony { Balcony {} }

// Clears away last year's vines. The trellis stays.
pub fn Balcony.sow(edit self, seeds: [Seed]) {
  claim @is_seedless()
  claim @came_from(seeds)
  claim identical(@supports, old @supports)

  @vines = seeds.map(seed => Vine { ..Vine(seed.pot, seed.genes), is_from_tin: seed.is_from_tin })
}

pub fn Balcony.add(edit self, support: Support) {
  claim @gained_only(support, old self)

  @supports[@next_support_id] = support
  @next_support_id += 1
}

pub fn Balcony.remove(edit self, id: Int) {
  claim @lost_only(id, old self)

  @vines = @vines.map(vine => vine.released_from(id))
  _ = @supports.swap_remove(id)
}

// The support gets a new id, which makes it the newest.
pub fn Balcony.refit(edit self, id: Int, material: Material) {
  proved require @supports.has(id)
  claim @refitted_only(id, material, old self) and @handed_over_only(id, old self)

  var supports = copy @supports
  supports[@next_support_id] = Support { ..@supports[id], material }
  _ = supports.swap_remove(id)
  @vines = @vines.map(vine => vine.handed_over(id, @next_support_id, supports))
  @supports = supports
  @next_support_id += 1
}

pub fn Balcony.bend(edit self, index: Int, pose: [Point]) {
  spec before = (old @vines)[index]
  claim @kept_its_flowers(old self) and @changed_only(index, old self)
  claim @vines[index].is_a_tick_after(before)
  claim @vines[index].joints.size == before.joints.size
  claim every j, was in before.joints { @vines[index].joints[j].hold == was.hold }

  @vines[index].bend(pose)
}

pub fn Balcony.extend(edit self, index: Int, to: Point) {
  spec before = (old @vines)[index].joints
  claim @kept_its_flowers(old self) and @changed_only(index, old self)
  claim every j, joint in @vines[index].joints {
    identical(joint, if j < before.size { before[j] } else { Joint { at: to } })
  }

  @vines[index].extend(to)
}

pub fn Balcony.attach(edit self, index: Int, hold: Hold) {
  spec before = (old @vines)[index]
  claim @kept_its_flowers(old self) and @changed_only(index, old self)
  claim @vines[index].kept_its_holds(before)
  claim @vines[index].joints.size == before.joints.size
  claim every j, was in before.joints { identical(@vines[index].joints[j].at, was.at) }

  // Only the tip can attach, and a free tip that may do so isn't refused.
  claim every j in 0..before.joints.size - 1 {
    identical(@vines[index].joints[j], before.joints[j])
  }

  claim if before.tip().hold is none
      and vine.may_hold(before.genes, before.tip().at, hold, @supports) {
    @vines[index].tip().hold == hold
  }

  @vines[index].attach(hold, @supports)
}

pub fn Balcony.bloom(edit self, index: Int, joint: Int) {
  claim @kept_its_flowers(old self) and @changed_only(index, old self)
  claim @vines[index].has_stem_of((old @vines)[index])

  @vines[index].bloom(joint)
}

pub fn Balcony.shine(edit self, shadow: Shadow) {
  claim @set_seed_only_in_sun(old self, shadow)
  claim @basked_since(old self, shadow)
  claim identical(@supports, old @supports)
  claim every v, vine in @vines { vine.has_stem_of((old @vines)[v]) }

  for edit vine in @vines { vine.bask(shadow) }
}
