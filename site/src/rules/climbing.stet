// Which support a tip takes, and the path by which it follows one.
import math { tau }
import ./genes { Genes }
import ./point { Point }
import ./shoot
import ./support { Support }
import ./vine { Hold, Vine, Way, may_hold, segment_length }
import ./wall

const joints_between_tendrils = 4

// A tip that's this near the end of a support has finished it, and touches whatever is tied there.
const end_margin = 1.5

// A vine returns to a support that it has climbed only if this much of it lies ahead.
const worth_climbing_again = 20.0

// A support leads down if it ends more than this far below the tip.
const level_margin = 5.0

// A support as its climber sees it, from the end that's behind.
pub data Track { hold: Hold, start: Point, end: Point, forward: Point, length: F64, radius: F64 }

pub fn Track.new(support: Support, hold: Hold) -> Track {
  (start, end) = match hold.way {
    :to_head => (support.foot, support.head)
    :to_foot => (support.head, support.foot)
  }

  forward = Point.heading(end.minus(start).angle())
  Track { hold, start, end, forward, length: support.length(), radius: support.material.radius }
}

pub fn Track.along(self, at: Point) -> F64 { at.minus(@start).dot(@forward) }

fn Track.room_after(self, at: Point) -> F64 { @length - @along(at) }

fn Track.leads_down_from(self, tip: Point) -> Bool { tip.y - @end.y > level_margin }

// A twiner winds close around its support, and more tightly if its grip is strong. A vine with
// tendrils weaves loosely across it. Both close in on the nail at its end.
fn Track.path_at(self, along: F64, genes: Genes) -> Point {
  (swing, pitch) = if genes.twines() { (1.1, 22.0 - F64(genes.grip)) } else { (2.8, 24.0) }
  taper = ((@length - along - 2.0) / 8.0).clamp(0.0, 1.0)
  offset = taper * (@radius + swing) * (along / pitch * tau).sin()
  @start.plus(@forward.times(along)).plus(@forward.turned_right().times(offset))
}

pub fn Track.next_joint(self, tip: Point, genes: Genes) -> Point {
  var along = @along(tip) + 1.0
  while tip.distance_to(@path_at(along, genes)) < segment_length { along += 0.1 }

  wall.keep_inside(tip.toward(@path_at(along, genes), segment_length))
}

// The support that a vine is following. It's none if the tip is searching.
pub fn track_of(vine: Vine, supports: Map<Int, Support>) -> Track? {
  anchor = vine.joints[vine.anchor()]
  hold = try anchor.hold
  track = Track(try supports.get(hold.support_id), hold)
  free = vine.free_segments()
  has_room = track.room_after(anchor.at) > end_margin
  most_free = if vine.genes.twines() { 1 } else { 2 * joints_between_tendrils }
  if has_room and free <= most_free { track } else { none }
}

// The end that the vine would make for is more than 5 cm below its tip.
spec fn is_way_down(hold: Hold, vine: Vine, supports: Map<Int, Support>) -> Bool {
  supports.get(hold.support_id) is some(support)
    and vine.tip().at.y - (if hold.way == :to_head { support.head.y } else { support.foot.y }) > 5.0
}

// What the tip would take hold of, where it is now.
pub fn next_hold(vine: Vine, supports: Map<Int, Support>) -> Hold? {
  // A searching tip that has a way takes one, and takes a way down only if every way leads down.
  claim track_of(vine, supports) is not none or every support_id, _ in supports {
    if find_on(support_id, vine, supports) is some(other) {
      result is some(hold)
        and find_on(hold.support_id, vine, supports)?.hold == hold
        and (is_way_down(other.hold, vine, supports) or not is_way_down(hold, vine, supports))
    }
  }

  track = track_of(vine, supports) else return best_find(vine, supports)?.hold
  is_due = vine.genes.twines()
    or vine.free_segments() >= joints_between_tendrils
    or track.room_after(vine.tip().at) <= end_margin
  if is_due { track.hold } else { none }
}

// Of the supports that a searching tip may hold, this is the one that leads farthest. It leads down
// only if they all do.
fn best_find(vine: Vine, supports: Map<Int, Support>) -> Track? {
  tip = vine.tip().at
  finds = supports.keys().filter_map(support_id => find_on(support_id, vine, supports))
  onward = finds.filter(track => not track.leads_down_from(tip))
  onward.max_by(track => track.room_after(tip)) else finds.max_by(track => track.room_after(tip))
}

// The way that a searching tip would go along this support, if it touches it and may take it.
fn find_on(support_id: Int, vine: Vine, supports: Map<Int, Support>) -> Track? {
  claim if result is some(track) {
    track.hold.support_id == support_id
      and track.leads_down_from(vine.tip().at) == is_way_down(track.hold, vine, supports)
  }

  (support, tip) = (supports[support_id], vine.tip().at)
  if not support.touches(tip) { return none }
  is_new = not vine.is_on(support_id)
  way = way_along(support, tip, is_new and not vine.genes.twines())
  track = Track(support, Hold { support_id, way })
  if not may_hold(vine.genes, tip, track.hold, supports) { return none }
  if is_new or is_worth_retaking(vine, track) { track } else { none }
}

// A vine goes up a steep support, and along a level one toward its farther end. Tendrils can also
// go down from the very top of one, which lets them follow a garland.
fn way_along(support: Support, tip: Point, may_descend: Bool) -> Way {
  if may_descend and tip.distance_to(support.head) <= 2.0 * end_margin { return :to_foot }
  is_head_farther = tip.distance_to(support.head) >= tip.distance_to(support.foot)
  if support.is_steep() or is_head_farther { :to_head } else { :to_foot }
}

// Without this, a tip would go on catching the end that it has just grown past.
fn is_worth_retaking(vine: Vine, track: Track) -> Bool {
  shoot.is_overreaching(vine) and track.room_after(vine.tip().at) >= worth_climbing_again
}
