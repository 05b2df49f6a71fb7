// Where a tip is feeling for support, or will be, so that the gardener can put one in its way.
import ./balcony { Balcony }
import ./climbing
import ./genes { Genes }
import ./growth
import ./point { Point }
import ./shoot
import ./support { Support }
import ./vine { Vine }

// A ring that isn't current is one that the tip has yet to grow into.
pub data Ring { points: List<Point>, is_current: Bool }

// A climbing vine's rings are those that it will sweep from the end of its support.
pub fn rings(vine: Vine, supports: Map<Int, Support>) -> List<Ring> {
  longest = shoot.longest(vine.genes)
  if climbing.track_of(vine, supports) is some(track) {
    return [longest / 2, longest].map(count => Ring {
      points: shoot.ring(vine.genes, track.end, count),
      is_current: false,
    })
  }

  from = vine.joints[shoot.base(vine)].at
  count = min(vine.free_segments(), longest)
  current = Ring { points: shoot.ring(vine.genes, from, count), is_current: true }
  if count == longest { return [current] }
  [current, Ring { points: shoot.ring(vine.genes, from, longest), is_current: false }]
}

// The tip may still miss it, since a ring moves as its stem grows or droops.
pub fn Ring.meets(self, support: Support, genes: Genes) -> Bool {
  genes.can_grip(support) and @points.any(point => support.touches(point))
}

pub fn current_ring_meets(vine: Vine, support: Support, supports: Map<Int, Support>) -> Bool {
  rings(vine, supports).any(ring => ring.is_current and ring.meets(support, vine.genes))
}

// How soon a tip will take hold if it doesn't grow, or none if that's more than `limit` ticks away.
// It rehearses the very ticks that are to come, so the answer is exact.
pub fn ticks_to_catch(balcony: Balcony, index: Int, clock: Int, limit: Int) -> Int? {
  claim if result is some(ticks) { 1 <= ticks <= limit }

  if limit <= 0 or balcony.vines[index].tip().hold is not none { return none }
  var rehearsal = copy balcony
  for ticks in 1..=limit {
    growth.advance(edit rehearsal, index, clock + ticks, false)
    if rehearsal.vines[index].tip().hold is not none { return ticks }
  }

  none
}
