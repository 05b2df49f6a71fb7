// The gardener's changes to the next sowing, and the tin of spare seed. A plan holds none of the
// seeds that won pots. It only says where they go, so it can't make one up.
import json { Json }
import ./balcony { Seed }
import ./harvest { Spare }
import ./support { Support }
import ./wall { Pot, pot_count }

pub const tin_size = 4

// A move names its seed, and not a place in a list, since another tab may have just changed the
// tin.
pub type Move = swap(Pot, Pot) | keep(Spare) | throw_out(Spare) | start_again

pub type Objection = season_not_over | not_on_offer | tin_full | not_in_tin

// It has room for four, and no seed is in it twice.
pub type Tin = List<Spare> where it.size <= tin_size and has_no_repeats(it)

fn has_no_repeats(spares: [Spare]) -> Bool {
  spares.all(spare => spares.count(other => other.is_same_seed(spare)) == 1)
}

const unswapped: [Pot; pot_count] = [0, 1, 2, 3, 4, 5]

pub type Plan {
  // Each pot gets the seed that was first meant for this one, if there was any.
  pub readonly order: [Pot; pot_count] = unswapped,
  pub readonly tin: Tin = [],
  // The tin as it has been all season, which starting again brings back.
  pub readonly carried: Tin = [],
}
  // Each of those seeds has just one pot.
  claim every first in 0..pot_count { @order.count(other => other == first) == 1 }

pub Plan is Json

pub fn Plan.new(take tin: Tin) -> Plan { Plan { tin: copy tin, carried: tin } }

// `spares` has all of this harvest's, whether or not they've been kept.
pub fn Plan.make(edit self, move: Move, spares: [Spare]) {
  match move {
    :swap(a, b) => @order.swap(a, b)
    :keep(spare) => @keep(spare, spares)
    :throw_out(spare) => @throw_out(spare)
    :start_again => self = Plan(@carried)
  }
}

fn Plan.keep(edit self, spare: Spare, spares: [Spare]) {
  if not spares.has(spare) or @has_kept(spare) { fail Objection.not_on_offer }
  if @tin.size == tin_size { fail Objection.tin_full }
  @tin.push(spare)
}

fn Plan.throw_out(edit self, spare: Spare) {
  if not @tin.has(spare) { fail Objection.not_in_tin }
  @tin.retain(other => other != spare)
}

pub fn Plan.has_kept(self, spare: Spare) -> Bool { @tin.any(other => other.is_same_seed(spare)) }

pub spec fn Plan.is_unchanged(self) -> Bool { self == Plan(@carried) }

// What's left in the tin once this year has been sown.
pub fn Plan.tin_after(self, year: Int) -> Tin { @tin.filter(spare => spare.good_until() > year) }

// What this pot gets, where `first` is the sowing that the plan started as.
pub fn Plan.seed_for(self, pot: Pot, first: [Seed]) -> Seed? {
  seed = try first.first_where(seed => seed.pot == @order[pot])
  Seed { ..seed, pot }
}

pub fn has_nothing_to_grip(seed: Seed, supports: Map<Int, Support>) -> Bool {
  root = wall.root_of(seed.pot)
  not supports.any(
    (_, support) => seed.genes.can_grip(support)
      and support.distance_to(root) <= F64(seed.genes.reach)
  )
}
