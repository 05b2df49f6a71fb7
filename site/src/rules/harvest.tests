import ./genes { Family, Genes }
import ./vine { Joint, ripening_ticks }

fn with_flowers(pot: Pot, ripe: Int) -> Vine {
  var vine = Vine(pot, Genes { family: Family.all[pot], reach: 30, grip: 5 })
  at = vine.tip().at
  vine.joints.push(Joint { at, flower: ripening_ticks - 1 })
  for _ in 0..ripe { vine.joints.push(Joint { at, flower: ripening_ticks }) }

  vine
}

fn sown_after(ripe: [Int]) -> List<(Int, Family)> {
  var rng = random.new(1)
  vines = wall.pots.map(pot => with_flowers(pot, ripe[pot]))
  next_seeds(vines, edit rng).map(seed => (Int(seed.pot), seed.genes.family))
}

expect share_pots([]) == []
expect share_pots([5, 5, 5, 5, 5, 5]) == [1, 1, 1, 1, 1, 1]
expect share_pots([30, 0, 20, 10, 1, 0]) == [4, 0, 2, 0, 0, 0]
expect share_pots([7, 5, 5, 5, 5, 5]) == [1, 1, 1, 1, 1, 1]
expect share_pots([9, 7, 7, 7, 7, 6]) == [2, 1, 1, 1, 1, 0]
expect share_pots([10, 5, 5, 5]) == [3, 1, 1, 1]

test "a vine with more seeds never gets fewer pots" (counts: [u8; 6]) {
  shares = share_pots(counts.map(count => Size(count)))
  for a in 0..6 {
    for b in 0..6 { expect counts[a] <= counts[b] or shares[a] >= shares[b] }
  }
}

test "unripe flowers leave nothing to sow" { expect sown_after([0, 0, 0, 0, 0, 0]).is_empty() }

test "two seeds fill only two pots" {
  expect sown_after([0, 0, 0, 0, 0, 2]) == [(4, :snake_gourd), (5, :snake_gourd)]
}

test "a family keeps its own pot, and spreads to the nearest empty ones" {
  expect sown_after([9, 5, 0, 0, 7, 0]) == [
    (0, :morning_glory), (1, :sweet_pea), (2, :morning_glory), (3, :runner_bean),
    (4, :runner_bean), (5, :morning_glory),
  ]
}
