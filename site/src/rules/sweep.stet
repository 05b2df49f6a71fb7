// Where a tip is feeling for support, or will be, so that the gardener can put one in its way.
import ./climbing
import ./genes { Genes }
import ./point { Point }
import ./shoot
import ./support { Support }
import ./vine { Vine }

// A ring that isn't current is one that the tip has yet to grow into.
pub data Ring { points: List<Point>, is_current: Bool }

// A climbing vine's rings are those that it will sweep from the end of its support.
pub fn rings(vine: Vine, supports: Map<Int, Support>) -> List<Ring> {
  longest = shoot.longest(vine.genes)
  if climbing.track_of(vine, supports) is some(track) {
    return [longest / 2, longest].map(count => Ring {
      points: shoot.ring(vine.genes, track.end(), count),
      is_current: false,
    })
  }

  from = vine.joints[shoot.base(vine)].at
  count = min(vine.free_segments(), longest)
  current = Ring { points: shoot.ring(vine.genes, from, count), is_current: true }
  if count == longest { return [current] }
  [current, Ring { points: shoot.ring(vine.genes, from, longest), is_current: false }]
}

pub fn Ring.would_catch(self, support: Support, genes: Genes) -> Bool {
  genes.can_grip(support) and @points.any(point => support.touches(point))
}
