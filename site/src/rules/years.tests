// Many years of planning at random, beside a plain model that's written from the rules in the
// README. The model numbers every seed, so it can tell two apart whose genes are the same.
import json
import random { Rng }
import ./garden { Garden, end_season }
import ./genes { Genes }
import ./harvest { Spare }
import ./plan { Move }
import ./wall { Pot }

// A seed's parent is its place among its harvest's vines.
data Grain { number: Int, genes: Genes, year: Int, parent: Int, is_from_tin: Bool, spare: Spare? }

// Each pot has a pile, whose top seed is the one that will be sown.
data Bench { piles: List<List<Grain>>, tin: List<Grain>, offered: List<Grain> }

fn Bench.pot_with(self, grain: Grain) -> Int? { @piles.find_where(pile => pile.has(grain)) }

fn Bench.newly_taken(self) -> Int { @tin.count(grain => @pot_with(grain) is not none) }

// Returns false if the move is refused, and may then have made part of it.
fn Bench.make(edit self, move: Move, start: Bench, year: Int) -> Bool {
  match move {
    :swap(a, b) => @piles.swap(a, b)
    :keep(spare) => {
      at = @offered.find_where(grain => grain.spare == spare) else return false
      @tin.push(@offered.remove(at))
    }
    :throw_out(spare) => {
      grain = @tin.remove(@tin.find_where(grain => grain.spare == spare) else return false)
      if @pot_with(grain) is not none { return false }
      if grain.year == year { @offered.push(grain) }
    }
    :put(spare, pot) => {
      grain = @tin.first_where(grain => grain.spare == spare) else return false
      if @pot_with(grain) is some(left) { _ = @piles[left].pop() }
      if @piles[pot].last() is some(top) and @tin.has(top) { _ = @piles[pot].pop() }
      @piles[pot].push(grain)
    }
    :take_out(spare) => {
      grain = @tin.first_where(grain => grain.spare == spare) else return false
      _ = @piles[@pot_with(grain) else return false].pop()
    }
    :start_again => self = start
  }

  @tin.size <= 4 and @newly_taken() <= 2
}

fn Bench.sowing(self) -> List<(Pot, Genes, Bool)> {
  wall.pots.filter_map(pot => @piles[pot].last().map(top => (pot, top.genes, top.is_from_tin)))
}

// The model takes the genes that chance gave from the garden, and checks that each has a parent.
fn bench_after_harvest(garden: Garden, tin: List<Grain>, edit next_number: Int) -> Bench {
  (vines, year) = (garden.balcony.vines, garden.year())
  var bench = Bench { piles: List.filled(6, List<Grain>()), tin, offered: [] }
  for seed in garden.planned_seeds() {
    parent = vines.find_where(vine => vine.pot == seed.parent) else panic("it has no parent")
    next_number += 1
    bench.piles[seed.pot].push(Grain {
      number: next_number,
      genes: seed.genes,
      year,
      parent,
      is_from_tin: false,
      spare: none,
    })
  }

  for spare in garden.spares() {
    parent = vines.find_where(vine => vine.pot == spare.parent) else panic("it has no parent")
    next_number += 1
    bench.offered.push(Grain {
      number: next_number,
      genes: spare.genes,
      year,
      parent,
      is_from_tin: true,
      spare,
    })
  }

  potted = bench.piles.flat_map(pile => pile)
  expect potted.size == min(6, garden.seed_count())
  for v, vine in vines {
    won = potted.count(grain => grain.parent == v)
    expect won <= vine.seed_count()
    expect bench.offered.count(grain => grain.parent == v) == min(1, vine.seed_count() - won)
    for child in (potted + bench.offered).filter(grain => grain.parent == v) {
      expect child.genes.family == vine.genes.family
      expect (child.genes.reach - vine.genes.reach).abs() <= 4
      expect (child.genes.grip - vine.genes.grip).abs() <= 1
    }
  }

  bench
}

// Most moves name a seed that's at hand, and the rest any that has ever been offered.
fn any_move(bench: Bench, ever_offered: [Spare], edit rng: Rng) -> Move {
  (a, b) = (Pot(rng.below(6)), Pot(rng.below(6)))
  kind = rng.below(20)
  at_hand = (if kind < 6 { bench.offered } else { bench.tin }).filter_map(grain => grain.spare)
  spare =
    rng.choice(if rng.chance(0.8) { at_hand[..] } else { ever_offered }) else return :swap(a, b)
  match kind {
    0..=5 => :keep(spare)
    6..=11 => :put(spare, a)
    12..=13 => :take_out(spare)
    14..=15 => :throw_out(spare)
    16..=18 => :swap(a, b)
    else => :start_again
  }
}

test "twelve years of random planning agree with a plain model, and no seed is sown twice" {
  set_time_limit(120s)
  luck = u32(each(0..60))
  var garden = Garden(luck), rng = random.new(luck), year = 1, next_number = 0
  var ever_offered = List<Spare>(), ever_sown = Set<Int>()
  var bench = Bench { piles: [], tin: [], offered: [] }
  for _ in 0..12 {
    // The shortest seedling has room for ten flowers.
    most = if year == 1 { 10 } else { [0, 1, 3, 10][rng.below(4)] }
    counts = garden.balcony.vines.map(_ => if year == 1 { most } else { rng.below(most + 1) })
    end_season(edit garden, counts)
    is_new_year = counts.sum() > 0
    if is_new_year {
      bench = bench_after_harvest(garden, bench.tin, edit next_number)
    }

    ever_offered.extend(garden.spares())
    start = copy bench
    for _ in 0..rng.below(30) {
      move = any_move(bench, ever_offered, edit rng)
      var tried = copy bench
      if tried.make(move, start, year) {
        garden.revise(move)
        bench = tried
      } else {
        expect garden.revise(move) fails _
      }

      expect garden.planned_seeds().map(seed => (seed.pot, seed.genes, seed.is_from_tin))
        == bench.sowing()
      expect garden.plan.tin == bench.tin.filter_map(grain => grain.spare)
    }

    expect json.try_decode<Garden>(json.encode(garden)) == garden
    garden.replant()
    if is_new_year { year += 1 }
    expect garden.year() == year and garden.harvests().size == year - 1
    expect garden.balcony.vines.map(vine => (vine.pot, vine.genes, vine.is_from_tin))
      == bench.sowing()

    sown = bench.piles.filter_map(pile => pile.last())
    for grain in sown {
      is_tried_again = not is_new_year and start.pot_with(grain) is not none
      expect ever_sown.has(grain.number) == is_tried_again and year <= grain.year + 3
      ever_sown.add(grain.number)
    }

    bench = Bench {
      piles: bench.piles.map(pile => pile.filter(grain => sown.has(grain))),
      tin: bench.tin.filter(grain => not sown.has(grain) and year < grain.year + 3),
      offered: [],
    }

    expect garden.plan.tin == bench.tin.filter_map(grain => grain.spare)
  }
}
