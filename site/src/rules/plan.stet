// The gardener's changes to the next sowing. A plan holds none of the harvest's seeds. It only says
// where they go, so it can't make one up.
import json { Json }
import ./balcony { Seed }
import ./support { Support }
import ./wall { Pot, pot_count }

pub type Move = swap(Pot, Pot) | start_again

pub type Objection = season_not_over

const unswapped: [Pot; pot_count] = [0, 1, 2, 3, 4, 5]

pub type Plan {
  // Each pot gets the seed that was first meant for this one, if there was any.
  pub readonly order: [Pot; pot_count] = unswapped,
}
  // Each of those seeds has just one pot.
  claim every first in 0..pot_count { @order.count(other => other == first) == 1 }

pub Plan is Json

pub fn Plan.new() -> Plan { Plan {} }

pub fn Plan.make(edit self, move: Move) {
  match move {
    :swap(a, b) => @order.swap(a, b)
    :start_again => self = Plan()
  }
}

// What this pot gets, where `first` is the sowing that the plan started as.
pub fn Plan.seed_for(self, pot: Pot, first: [Seed]) -> Seed? {
  seed = try first.first_where(seed => seed.pot == @order[pot])
  Seed { ..seed, pot }
}

pub fn has_nothing_to_grip(seed: Seed, supports: Map<Int, Support>) -> Bool {
  root = wall.root_of(seed.pot)
  not supports.any(
    (_, support) => seed.genes.can_grip(support)
      and support.distance_to(root) <= F64(seed.genes.reach)
  )
}
