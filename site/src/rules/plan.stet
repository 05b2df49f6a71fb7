// The gardener's changes to the next sowing, and the tin of spare seed. A plan holds none of the
// seeds that won pots. It only says where they go, so it can't make one up.
import json { Json }
import ./balcony { Seed }
import ./harvest { Spare }
import ./support { Support }
import ./wall { Pot, pot_count }

pub const tin_size = 4
pub const most_pots_from_tin = 2

// A move names its seed, and not a place in a list, since another tab may have just changed the
// tin.
pub type Move =
  | swap(Pot, Pot)
  | keep(Spare)
  | throw_out(Spare)
  | put(Spare, Pot)
  | take_out(Spare)
  | start_again

pub type Objection =
  | season_not_over
  | not_on_offer
  | tin_full
  | not_in_tin
  | planned
  | not_planned
  | third_pot

// It has room for four, and no seed is in it twice.
pub type Tin = List<Spare> where it.size <= tin_size and has_no_repeats(it)

fn has_no_repeats(spares: [Spare]) -> Bool {
  spares.all(spare => spares.count(other => other.is_same_seed(spare)) == 1)
}

const unswapped: [Pot; pot_count] = [0, 1, 2, 3, 4, 5]

pub type Plan {
  // Each pot gets the seed that was first meant for this one, if there was any.
  pub readonly order: [Pot; pot_count] = unswapped,
  // A seed from the tin is laid over that one, which is there again if it's taken out.
  pub readonly from_tin: [Spare?; pot_count] = [none; pot_count],
  pub readonly tin: Tin = [],
  // The tin as it has been all season, which starting again brings back.
  pub readonly carried: Tin = [],
}
  // Each of those seeds has just one pot.
  claim every first in 0..pot_count { @order.count(other => other == first) == 1 }
  // A seed that's planned from the tin is in the tin, and in just one pot.
  // allow(slow-guard): There are six pots.
  claim every pot, laid in @from_tin {
    if laid is some(spare) {
      @tin.has(spare) and every other in 0..pot { @from_tin[other] != spare }
    }
  }
  claim @from_tin.count(laid => laid is not none) <= most_pots_from_tin

pub Plan is Json

pub fn Plan.new(take tin: Tin) -> Plan { Plan { tin: copy tin, carried: tin } }

// `spares` has all of this harvest's, whether or not they've been kept.
pub fn Plan.make(edit self, move: Move, spares: [Spare]) {
  match move {
    :swap(a, b) => @swap(a, b)
    :keep(spare) => @keep(spare, spares)
    :throw_out(spare) => @throw_out(spare)
    :put(spare, pot) => @put(spare, pot)
    :take_out(spare) => @take_out(spare)
    :start_again => self = Plan(@carried)
  }
}

fn Plan.swap(edit self, a: Pot, b: Pot) {
  @order.swap(a, b)
  @from_tin.swap(a, b)
}

fn Plan.keep(edit self, spare: Spare, spares: [Spare]) {
  if not spares.has(spare) or @has_kept(spare) { fail Objection.not_on_offer }
  if @tin.size == tin_size { fail Objection.tin_full }
  @tin.push(spare)
}

fn Plan.throw_out(edit self, spare: Spare) {
  if not @tin.has(spare) { fail Objection.not_in_tin }
  if @pot_of(spare) is not none { fail Objection.planned }
  @tin.retain(other => other != spare)
}

// A seed that's planned already moves, and one that replaces another takes no more pots.
fn Plan.put(edit self, spare: Spare, pot: Pot) {
  if not @tin.has(spare) { fail Objection.not_in_tin }
  var from_tin = @from_tin
  if @pot_of(spare) is some(left) { from_tin[left] = none }
  from_tin[pot] = spare
  if from_tin.count(laid => laid is not none) > most_pots_from_tin { fail Objection.third_pot }
  @from_tin = from_tin
}

fn Plan.take_out(edit self, spare: Spare) {
  pot = @pot_of(spare) else fail Objection.not_planned
  @from_tin[pot] = none
}

pub fn Plan.pot_of(self, spare: Spare) -> Pot? {
  wall.pots.first_where(pot => @from_tin[pot] == spare)
}

pub fn Plan.has_kept(self, spare: Spare) -> Bool { @tin.any(other => other.is_same_seed(spare)) }

pub spec fn Plan.is_unchanged(self) -> Bool { self == Plan(@carried) }

// What's left in the tin once this year has been sown.
pub fn Plan.tin_after(self, year: Int) -> Tin {
  @tin.filter(spare => @pot_of(spare) is none and spare.good_until() > year)
}

// What this pot gets, where `first` is the sowing that the plan started as.
pub fn Plan.seed_for(self, pot: Pot, first: [Seed]) -> Seed? {
  if @from_tin[pot] is some(spare) { return Seed { pot, genes: spare.genes, is_from_tin: true } }
  seed = try first.first_where(seed => seed.pot == @order[pot])
  Seed { ..seed, pot }
}

pub fn has_nothing_to_grip(seed: Seed, supports: Map<Int, Support>) -> Bool {
  root = wall.root_of(seed.pot)
  not supports.any(
    (_, support) => seed.genes.can_grip(support)
      and support.distance_to(root) <= F64(seed.genes.reach)
  )
}
