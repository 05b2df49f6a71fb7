// What sowing promises, spelled out for the claims of `Garden.replant`. In each, `ended` is a
// garden whose season is over, and `sown` is what it becomes.
import ./garden { Garden }
import ./harvest { Spare }
import ./wall { pot_count }

// It's the first morning, under the same trellis, with no seeds yet.
pub spec fn begins_a_season(ended: Garden, sown: Garden) -> Bool {
  sown.age == 0
    and sown.balcony.is_seedless()
    and identical(sown.balcony.supports, ended.balcony.supports)
}

pub spec fn moves_on_just_after_a_harvest(ended: Garden, sown: Garden) -> Bool {
  if ended.seed_count() > 0 {
    begins_the_next_year(ended, sown)
  } else {
    tries_the_year_again(ended, sown)
  }
}

// The new year has a vine for each seed until the pots are full. Only the tin can add to those.
spec fn begins_the_next_year(ended: Garden, sown: Garden) -> Bool {
  (vines, filled) = (sown.balcony.vines.size, min(6, ended.seed_count()))
  uses_tin = ended.plan.from_tin.any(laid => laid is not none)
  sown.past_years.size == ended.past_years.size + 1
    and if uses_tin { vines >= filled } else { vines == filled }
}

// It's the same year under the same shadow, with the same vines unless the plan was changed.
spec fn tries_the_year_again(ended: Garden, sown: Garden) -> Bool {
  sown.past_years.size == ended.past_years.size
    and identical(sown.shadow, ended.shadow)
    and if ended.plan.is_unchanged() {
      sown.balcony.vines.size == ended.balcony.vines.size and every was in ended.balcony.vines {
        any again in sown.balcony.vines { again.pot == was.pot and again.genes == was.genes }
      }
    }
}

// Each pot comes up with just what the plan showed, and none that the tin was to fill is empty.
pub spec fn follows_the_plan(ended: Garden, sown: Garden) -> Bool {
  sown.balcony.came_from(ended.planned_seeds()) and every pot in 0..pot_count {
    ended.plan.from_tin[pot] is none or any vine in sown.balcony.vines { vine.pot == pot }
  }
}

// Each vine is a seed from the tin, a child of the harvest, or a vine whose year is tried again.
pub spec fn takes_no_seed_from_nowhere(ended: Garden, sown: Garden) -> Bool {
  every child in sown.balcony.vines {
    if ended.plan.from_tin[child.pot] is some(spare) {
      child.is_from_tin and child.genes == spare.genes
    } else if ended.seed_count() > 0 {
      not child.is_from_tin
        and any parent in ended.balcony.vines { harvest.is_child_of(child.genes, parent) }
    } else {
      any was in ended.balcony.vines {
        was.pot == ended.plan.order[child.pot]
          and child.genes == was.genes
          and child.is_from_tin == was.is_from_tin
      }
    }
  }
}

// A seed leaves the tin just when it's sown or too old, and starting again can't bring it back.
pub spec fn keeps_the_rest_of_the_tin(ended: Garden, sown: Garden) -> Bool {
  sown.plan.is_unchanged() and every spare: Spare {
    sown.plan.tin.has(spare)
      == (ended.plan.tin.has(spare)
        and not ended.plan.from_tin.has(spare)
        and sown.year() < spare.year + 3)
  }
}

// The almanac keeps its pages, and a harvest's has each vine's genes and seeds.
pub spec fn keeps_the_almanac(ended: Garden, sown: Garden) -> Bool {
  identical(sown.harvests(), ended.harvests())
    and (every y, past in ended.past_years { identical(sown.past_years[y], past) })
    and if ended.seed_count() > 0 {
      recorded = sown.past_years[sown.past_years.size - 1].vines
      recorded.size == ended.balcony.vines.size and every v, vine in ended.balcony.vines {
        recorded[v].genes == vine.genes
          and recorded[v].seeds == vine.seed_count()
          and recorded[v].is_from_tin == vine.is_from_tin
      }
    }
}
