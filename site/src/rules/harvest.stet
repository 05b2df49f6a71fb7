// Chooses next year's seeds. The pots are shared out by how many seeds each vine has set, so it's
// the trellis that does the selecting.
import random { Rng }
import ./balcony { Seed, have_own_pots, stand_apart }
import ./genes { Genes }
import ./vine { Vine }
import ./wall { Pot, pot_count }

// A seed that won no pot. Its harvest's year and its parent's pot tell it from every other.
pub data Spare { year: Int, parent: Pot, genes: Genes }

// The last year in which it can be sown.
pub fn Spare.good_until(self) -> Int { @year + 3 }

pub fn Spare.is_same_seed(self, other: Spare) -> Bool {
  @year == other.year and @parent == other.parent
}

// How many pots each vine gets. Each pot in turn goes to the vine with the best bid, and a tie goes
// to the one with fewer pots.
pub fn share_pots(seed_counts: [Size]) -> List<Int> {
  claim result.size == seed_counts.size
  claim every i, pots in result { 0 <= pots <= seed_counts[i] }
  claim result.sum() == min(pot_count, seed_counts.sum())

  var shares = List.filled(seed_counts.size, 0)
  for _ in 0..pot_count {
    winner = next_winner(seed_counts, shares) else break
    shares[winner] += 1
  }

  shares
}

fn next_winner(seed_counts: [Size], shares: [Int]) -> Int? {
  with_seeds_left = List.filled_by(shares.size, i => i).filter(i => shares[i] < seed_counts[i])
  with_seeds_left.min_by(i => (-bid(seed_counts[i], shares[i]), shares[i]))
}

// This is D'Hondt's way of sharing seats, but with the seeds squared. Otherwise a vine would need
// twice another's seeds to take its pot, and on a fair trellis nothing would ever change.
fn bid(seeds: Size, pots: Int) -> F64 { F64(seeds) * F64(seeds) / F64(pots + 1) }

pub fn pots_won(vines: [Vine]) -> List<Int> { share_pots(vines.map(vine => vine.seed_count())) }

pub spec fn is_child_of(child: Genes, parent: Vine) -> Bool {
  parent.seed_count() > 0
    and child.family == parent.genes.family
    and (child.reach - parent.genes.reach).abs() <= 4
    and (child.grip - parent.genes.grip).abs() <= 1
}

pub spec fn children_of(parent: Pot, seeds: [Seed]) -> Int {
  seeds.count(seed => seed.parent == parent)
}

// Every parent's first child is sown before any second one, so it gets its parent's own pot.
pub fn next_seeds(vines: [Vine], edit rng: Rng) -> List<Seed> {
  claim every seed in result {
    not seed.is_from_tin and any parent in vines {
      seed.parent == parent.pot and is_child_of(seed.genes, parent)
    }
  }

  claim if stand_apart(vines) {
    every i, parent in vines { children_of(parent.pot, result) == pots_won(vines)[i] }
  }

  claim result.size == min(pot_count, vines.sum(vine => vine.seed_count()))
  claim have_own_pots(result)

  shares = pots_won(vines)
  var seeds = List<Seed>()
  for sibling in 0..pot_count {
    invariant seeds.size == shares.sum(share => min(share, sibling))
    invariant if stand_apart(vines) {
      every v, vine in vines { children_of(vine.pot, seeds) == min(shares[v], sibling) }
    }

    proof one_more_round(shares, sibling)
    spec sown_before = seeds.size
    for i, parent in vines {
      invariant seeds.size == sown_before + shares[..i].count(share => share > sibling)
      invariant if stand_apart(vines) {
        every v, vine in vines {
          children_of(vine.pot, seeds) == min(shares[v], if v < i { sibling + 1 } else { sibling })
        }
      }

      if sibling >= shares[i] { continue }
      seed = Seed {
        pot: nearest_empty_pot(parent.pot, seeds),
        genes: parent.genes.offspring(edit rng),
        parent: parent.pot,
      }

      seeds.push(seed)
    }
  }

  // No share is larger than the number of rounds, so each has been sown in full.
  proof sum_same(shares, share => min(share, pot_count), share => share)
  prove seeds.size == shares.sum()
  seeds.sorted_by(seed => seed.pot)
}

// A vine that set more seeds than it won pots has one to spare.
pub fn spares(vines: [Vine], year: Int, edit rng: Rng) -> List<Spare> {
  claim every spare in result {
    spare.year == year and any parent in vines {
      spare.parent == parent.pot and is_child_of(spare.genes, parent)
    }
  }

  claim if stand_apart(vines) {
    every i, parent in vines {
      result.count(spare => spare.parent == parent.pot)
        == min(1, parent.seed_count() - pots_won(vines)[i])
    }
  }

  won = pots_won(vines)
  var found = List<Spare>()
  for i, parent in vines {
    invariant if stand_apart(vines) {
      every v, vine in vines {
        found.count(spare => spare.parent == vine.pot)
          == (if v < i { min(1, vine.seed_count() - won[v]) } else { 0 })
      }
    }

    if parent.seed_count() <= won[i] { continue }
    found.push(Spare { year, parent: parent.pot, genes: parent.genes.offspring(edit rng) })
  }

  found
}

// Each round sows one seed for every parent that has pots left.
proof fn one_more_round(shares: [Int], round: Int) {
  claim shares.sum(share => min(share, round + 1))
    == shares.sum(share => min(share, round)) + shares.count(share => share > round)

  if shares.size > 0 { one_more_round(shares[..shares.size - 1], round) }
}

fn nearest_empty_pot(home: Pot, sown: [Seed]) -> Pot {
  claim every seed in sown { seed.pot != result }

  empty = wall.pots.filter(pot => not sown.any(seed => seed.pot == pot))
  empty.min_by(pot => (pot - home).abs()) else panic("no more pots are shared out than there are")
}
