// Whole games, played at random, with the rules looked at after every move. The rules are written
// out afresh here, in centimeters, so they also cover the helpers that the claims share with the
// code.
import json
import random { Rng }
import ./climbing
import ./fixtures { offer }
import ./garden { Garden }
import ./posture
import ./support { Material }
import ./vine { Vine }
import ./wall

fn length_at(vine: Vine, index: Int) -> F64 {
  (from, to) = (vine.joints[index - 1].at, vine.joints[index].at)
  (to.x - from.x).hypot(to.y - from.y)
}

// Tries to refit a support that a vine is on, and returns whether it did.
fn refit_held(edit garden: Garden, edit rng: Rng) -> Bool {
  vine = garden.balcony.vines[rng.below(garden.balcony.vines.size)]
  hold = vine.joints[vine.anchor()].hold else return false
  garden.refit(hold.support_id, Material.all[rng.below(3)]) catch :too_long
      | :cannot_grip(_)
      | :would_slip_or_sag(_)
      | :promised(_) {
    false
  }
}

fn tend(edit garden: Garden, edit rng: Rng) {
  var placed = if refit_held(edit garden, edit rng) { 1 } else { 0 }
  for _ in 0..4 {
    support = offer(garden, edit rng)
    if placed < 3 and support.length() >= 12.0 {
      garden.place(support)
      placed += 1
    } else {
      expect garden.place(support) fails _
    }
  }

  garden.remove(rng.below(garden.balcony.next_support_id))
  for pot in wall.pots {
    if rng.chance(0.6) { garden.pour(pot) }
  }
}

fn expect_fair_tick(was: Vine, now: Vine, may_grow: Bool) {
  expect now.genes == was.genes
  expect 0 <= now.joints.size - was.joints.size <= (if may_grow { 1 } else { 0 })
  shoot_base = max(was.anchor(), was.joints.size - 1 - was.genes.reach / 2)
  for j in 1..was.joints.size {
    (before, after) = (was.joints[j], now.joints[j])
    expect after.hold == before.hold or (before.hold is none and j == now.joints.size - 1)
    expect 0 <= (after.flower else 0) - (before.flower else 0) <= 1
    expect before.flower is none or after.flower is not none
    length = length_at(now, j)
    expect length < 2.501
    expect j > shoot_base or length > min(1.8, length_at(was, j)) - 1e-12
    expect 0.0 <= after.at.x <= 320.0 and after.at.y >= 1.0
  }
}

// A refused pose would break no rule, but the vine would freeze.
fn expect_able_to_move(garden: Garden) {
  for vine in garden.balcony.vines {
    is_following = climbing.track_of(vine, garden.balcony.supports) is not none
    expect vine.can_bend(posture.next_pose(vine, garden.clock + 1, is_following))
  }
}

test "two years of random gardening keep the rules at every tick" {
  set_time_limit(120s)
  luck = u32(each(0..12))
  var garden = Garden.with_head_start(luck), rng = random.new(luck)
  for _ in 0..20 {
    tend(edit garden, edit rng)

    // The gardener waits a little, and then lets a day pass.
    for tick in -20..420 {
      expect_able_to_move(garden)
      before = copy garden
      if tick < 0 { garden.sway() } else { garden.grow() }
      expect garden.balcony.supports == before.balcony.supports
      for v, was in before.balcony.vines {
        expect_fair_tick(was, garden.balcony.vines[v], tick >= 0 and before.water[was.pot] > 0)
      }
    }

    // This only has an effect after the tenth day.
    garden.replant()
    expect json.try_decode<Garden>(json.encode(garden)) == garden
  }
}
