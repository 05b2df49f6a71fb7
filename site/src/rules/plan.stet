// The gardener's changes to the next sowing, and the tin of spare seed. A plan holds none of the
// seeds that won pots. It only says where they go, so it can't make one up.
import json { Json }
import ./balcony { Seed }
import ./harvest { Spare }
import ./support { Support }
import ./wall { Pot, pot_count }

pub const tin_size = 4
pub const most_pots_from_tin = 2

// A move names its seed, and not a place in a list, since another tab may have just changed the
// tin.
pub type Move =
  | swap(Pot, Pot)
  | keep(Spare)
  | throw_out(Spare)
  | put(Spare, Pot)
  | take_out(Spare)
  | start_again

pub type Objection =
  | season_not_over
  | not_on_offer
  | tin_full
  | not_in_tin
  | planned
  | not_planned
  | third_pot

// It has room for four, and no seed is in it twice.
pub type Tin = List<Spare> where it.size <= tin_size and has_no_repeats(it)

fn has_no_repeats(spares: [Spare]) -> Bool {
  spares.all(spare => spares.count(other => other.is_same_seed(spare)) == 1)
}

const unswapped: [Pot; pot_count] = [0, 1, 2, 3, 4, 5]

pub type Plan {
  // Each pot gets the seed that was first meant for this one, if there was any.
  pub readonly order: [Pot; pot_count] = unswapped,
  // A seed from the tin is laid over that one, which is there again if it's taken out.
  pub readonly from_tin: [Spare?; pot_count] = [none; pot_count],
  pub readonly tin: Tin = [],
  // The tin as it has been all season, which starting again brings back.
  pub readonly carried: Tin = [],
}
  // Each of those seeds has just one pot.
  claim every first in 0..pot_count { @order.count(other => other == first) == 1 }
  // A seed that's planned from the tin is in the tin, and in just one pot.
  // allow(slow-guard): There are six pots.
  claim every pot, laid in @from_tin {
    if laid is some(spare) {
      @tin.has(spare) and every other in 0..pot { @from_tin[other] != spare }
    }
  }
  claim @from_tin.count(laid => laid is not none) <= most_pots_from_tin

pub Plan is Json

pub fn Plan.new(take tin: Tin) -> Plan { Plan { tin: copy tin, carried: tin } }

// `spares` has all of this harvest's, whether or not they've been kept.
pub fn Plan.make(edit self, move: Move, spares: [Spare]) {
  claim if fails { identical(self, old self) }
  claim identical(@carried, old @carried)
  claim every spare in @tin {
    (old @tin).has(spare) or @carried.has(spare) or spares.has(spare)
  }

  claim if move == :start_again { succeeds and @is_unchanged() }

  // A move is refused only for the reasons that the gardener has been told.
  claim fails == (old self).forbids(move, spares)

  match move {
    :swap(a, b) => @swap(a, b)
    :keep(spare) => @keep(spare, spares)
    :throw_out(spare) => @throw_out(spare)
    :put(spare, pot) => @put(spare, pot)
    :take_out(spare) => @take_out(spare)
    :start_again => self = Plan(@carried)
  }
}

spec fn Plan.forbids(self, move: Move, spares: [Spare]) -> Bool {
  match move {
    :swap(_, _) | :start_again => false
    :keep(spare) => not spares.has(spare)
      or @tin.size >= 4
      or any kept in @tin { kept.year == spare.year and kept.parent == spare.parent }
    :throw_out(spare) => not @tin.has(spare) or @from_tin.has(spare)
    :put(spare, pot) => not @tin.has(spare)
      or (@from_tin[pot] is none
        and not @from_tin.has(spare)
        and @from_tin.count(laid => laid is not none) >= 2)
    :take_out(spare) => not @from_tin.has(spare)
  }
}

fn Plan.swap(edit self, a: Pot, b: Pot) {
  @order.swap(a, b)
  @from_tin.swap(a, b)
}

fn Plan.keep(edit self, spare: Spare, spares: [Spare]) {
  if not spares.has(spare) or @has_kept(spare) { fail Objection.not_on_offer }
  if @tin.size == tin_size { fail Objection.tin_full }
  @tin.push(spare)
}

fn Plan.throw_out(edit self, spare: Spare) {
  if not @tin.has(spare) { fail Objection.not_in_tin }
  if @pot_of(spare) is not none { fail Objection.planned }
  @tin.retain(other => other != spare)
}

// A seed that's planned already moves, and one that replaces another takes no more pots.
fn Plan.put(edit self, spare: Spare, pot: Pot) {
  if not @tin.has(spare) { fail Objection.not_in_tin }
  var from_tin = @from_tin
  if @pot_of(spare) is some(left) { from_tin[left] = none }
  from_tin[pot] = spare
  if from_tin.count(laid => laid is not none) > most_pots_from_tin { fail Objection.third_pot }
  @from_tin = from_tin
}

fn Plan.take_out(edit self, spare: Spare) {
  pot = @pot_of(spare) else fail Objection.not_planned
  @from_tin[pot] = none
}

pub fn Plan.pot_of(self, spare: Spare) -> Pot? {
  wall.pots.first_where(pot => @from_tin[pot] == spare)
}

pub fn Plan.has_kept(self, spare: Spare) -> Bool { @tin.any(other => other.is_same_seed(spare)) }

pub spec fn Plan.is_unchanged(self) -> Bool {
  @tin == @carried and every pot in 0..pot_count { @order[pot] == pot and @from_tin[pot] is none }
}

// What's left in the tin once this year has been sown.
pub fn Plan.tin_after(self, year: Int) -> Tin {
  claim every spare: Spare {
    result.has(spare) == (@tin.has(spare) and not @from_tin.has(spare) and year < spare.year + 3)
  }

  @tin.filter(spare => @pot_of(spare) is none and spare.good_until() > year)
}

// What the pots get, from left to right, where `first` is the sowing that the plan started as.
pub fn Plan.sowing(self, first: [Seed]) -> List<Seed> {
  proved require balcony.have_own_pots(first)
  claim balcony.have_own_pots(result)
  claim every seed in result {
    if @from_tin[seed.pot] is some(spare) {
      seed.is_from_tin and seed.genes == spare.genes
    } else {
      any was in first {
        was.pot == @order[seed.pot] and seed == Seed { ..was, pot: seed.pot }
      }
    }
  }

  claim every pot in 0..pot_count {
    @from_tin[pot] is none or any seed in result { seed.pot == pot }
  }

  // No seed is sown twice, and none is lost unless the tin's takes its place.
  claim every parent: Pot {
    harvest.children_of(parent, result) <= harvest.children_of(parent, first)
  }

  claim result.size >= first.size
  claim if @from_tin.all(laid => laid is none) { result.size == first.size }
  claim if @is_unchanged() {
    every was in first { result.has(was) }
  }

  var seeds = List<Seed>()
  for pot in 0..pot_count {
    invariant every seed in seeds { seed.pot < pot and @seed_for(seed.pot, first) == seed }
    invariant every done in 0..pot {
      if @seed_for(Pot(done), first) is some(seed) { seeds.has(seed) }
    }

    invariant every parent: Pot {
      harvest.children_of(parent, seeds)
        <= homes_with(@order[..pot], first, seed => seed.parent == parent)
    }

    invariant seeds.size >= homes_with(@order[..pot], first, _ => true)
    invariant if @from_tin.all(laid => laid is none) {
      seeds.size == homes_with(@order[..pot], first, _ => true)
    }

    if @seed_for(pot, first) is some(seed) { seeds.push(seed) }
  }

  proof each_is_dealt_once(@order, first, _ => true)
  prove every parent: Pot {
    homes_with(@order, first, seed => seed.parent == parent) == harvest.children_of(parent, first)
  } by {
    each_is_dealt_once(@order, first, seed => seed.parent == parent)
  }

  prove if @is_unchanged() {
    every was in first { @seed_for(was.pot, first) == was }
  }

  seeds
}

// How many of these pots were first meant to get a seed of some kind.
spec fn homes_with(homes: [Pot], first: [Seed], is_of_kind: fn(Seed) -> Bool) -> Int {
  homes.count(home => first.any(seed => seed.pot == home and is_of_kind(seed)))
}

proof fn each_is_dealt_once(order: [Pot; pot_count], first: [Seed], is_of_kind: fn(Seed) -> Bool) {
  require every home in 0..pot_count { order.count(other => other == home) == 1 }
  require balcony.have_own_pots(first)
  claim homes_with(order, first, is_of_kind) == first.count(is_of_kind)

  if first.size > 0 {
    (rest, last) = (first[..first.size - 1], first[first.size - 1])
    each_is_dealt_once(order, rest, is_of_kind)

    // The last seed adds just the pots that are to get it, and there's one of those.
    prove every n in 0..=pot_count {
      homes_with(order[..n], first, is_of_kind)
        == homes_with(order[..n], rest, is_of_kind)
          + (if is_of_kind(last) { order[..n].count(other => other == last.pot) } else { 0 })
    }
  }
}

fn Plan.seed_for(self, pot: Pot, first: [Seed]) -> Seed? {
  if @from_tin[pot] is some(spare) { return Seed { pot, genes: spare.genes, is_from_tin: true } }
  seed = try first.first_where(seed => seed.pot == @order[pot])
  Seed { ..seed, pot }
}

pub fn has_nothing_to_grip(seed: Seed, supports: Map<Int, Support>) -> Bool {
  root = wall.root_of(seed.pot)
  not supports.any(
    (_, support) => seed.genes.can_grip(support)
      and support.distance_to(root) <= F64(seed.genes.reach)
  )
}
