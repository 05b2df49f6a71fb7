// A vine is a chain of joints, with a segment of stem between each two. The functions here are the
// only ways in which one changes, and each refuses a change that would break a rule.
import ./genes { Genes }
import ./point { Point }
import ./shadow { Shadow }
import ./shoot
import ./support { Support }
import ./wall { Pot }

pub const segment_length = 2.0

// A segment may give this much under the weight of a hanging stem, but no more.
pub const longest_segment = 2.5

// It may be squeezed this much where a stem piles up, but no more.
pub const shortest_segment = 1.8

// A flower sets its one seed after this many ticks of sunlight.
pub const ripening_ticks = 150

pub type Sunshine = Int where 0 <= it <= ripening_ticks
pub type Way = to_head | to_foot

// An attachment, with the way in which the stem went on along the support.
pub data Hold { support_id: Int, way: Way }

// A joint that has a flower keeps count of the sunlight that it has had.
pub data Joint { at: Point, hold: Hold? = none, flower: Sunshine? = none }

pub data Vine { pot: Pot, genes: Genes, joints: List<Joint>, is_from_tin: Bool = false }
  where joints.size >= 1

pub fn Joint.holds(self, support_id: Int) -> Bool { @hold?.support_id == support_id }

pub fn Joint.has_seed(self) -> Bool { @flower == ripening_ticks }

// The rule for attaching: the support is there, it's touched, and these genes can grip it.
pub fn may_hold(genes: Genes, at: Point, hold: Hold, supports: Map<Int, Support>) -> Bool {
  support = supports.get(hold.support_id) else return false
  support.touches(at) and genes.can_grip(support)
}

// This spells the rule out again, so that a slip in `may_hold` can't change the claims too.
pub spec fn Vine.has_fair_holds(self, supports: Map<Int, Support>) -> Bool {
  every joint in @joints {
    if joint.hold is some(hold) {
      supports.get(hold.support_id) is some(support)
        and support.touches(joint.at)
        and @genes.can_grip(support)
    }
  }
}

pub spec fn Vine.is_unbroken(self) -> Bool {
  every i in 1..@joints.size {
    @joints[i - 1].at.distance_to(@joints[i].at) <= longest_segment
  }
}

// The length of the segment that ends at this joint.
pub spec fn Vine.segment_to(self, index: Int) -> F64 {
  require 1 <= index < @joints.size

  @joints[index - 1].at.distance_to(@joints[index].at)
}

// The shoot is what's past the last hold and within reach of the tip. It circles toward us and
// away, so its segments look shorter than they are.
pub spec fn Vine.is_in_shoot(self, index: Int) -> Bool {
  2 * (@joints.size - index) <= @genes.reach
    and every later in index..@joints.size { @joints[later].hold is none }
}

// Behind the shoot, no segment has been squeezed below the limit. One that was below it already,
// such as a bud, is no shorter than it was.
pub spec fn Vine.is_uncrushed_since(self, earlier: Vine) -> Bool {
  @joints.size >= earlier.joints.size and every i in 1..earlier.joints.size {
    length = @segment_to(i)
    if length < shortest_segment and length < earlier.segment_to(i) { earlier.is_in_shoot(i) }
  }
}

// It's the same plant, with the same genes and so the same hand, and it has lost no segment.
pub spec fn Vine.grew_from(self, earlier: Vine) -> Bool {
  @pot == earlier.pot
    and @genes == earlier.genes
    and @is_from_tin == earlier.is_from_tin
    and @joints.size >= earlier.joints.size
}

// The root and every hold are where they were, and no joint but the tip has taken a new hold.
pub spec fn Vine.kept_its_holds(self, earlier: Vine) -> Bool {
  @joints.size >= earlier.joints.size
    and identical(@joints[0].at, earlier.joints[0].at)
    and every j, joint in @joints {
      if j < earlier.joints.size and earlier.joints[j].hold is not none {
        joint.hold == earlier.joints[j].hold and identical(joint.at, earlier.joints[j].at)
      } else {
        joint.hold is none or j == @joints.size - 1
      }
    }
}

// Nothing but the flowers may differ.
pub spec fn Vine.has_stem_of(self, earlier: Vine) -> Bool {
  @joints.size == earlier.joints.size and every j, joint in @joints {
    identical(joint.at, earlier.joints[j].at) and joint.hold == earlier.joints[j].hold
  }
}

spec fn Vine.flower_at(self, index: Int) -> Sunshine? {
  if 0 <= index < @joints.size { @joints[index].flower } else { none }
}

// Every flower is as it was, and any new one has had no sunshine.
pub spec fn Vine.kept_its_flowers(self, earlier: Vine) -> Bool {
  every j, joint in @joints {
    joint.flower == earlier.flower_at(j) or (earlier.flower_at(j) is none and joint.flower == 0)
  }
}

// No flower has gone, and just those in sunlight are a tick nearer to their seed.
pub spec fn Vine.basked_since(self, earlier: Vine, shadow: Shadow) -> Bool {
  every j, joint in @joints {
    had = earlier.flower_at(j) else 0
    if joint.flower is some(sunshine) {
      sunshine == (if shadow.is_sunlit(joint.at) { min(had + 1, ripening_ticks) } else { had })
    } else {
      earlier.flower_at(j) is none
    }
  }
}

// What has to be true of a vine from each tick to the next.
pub spec fn Vine.is_a_tick_after(self, earlier: Vine) -> Bool {
  @grew_from(earlier) and @kept_its_holds(earlier) and @is_uncrushed_since(earlier)
}

fn are_joined(a: Point, b: Point) -> Bool { a.distance_to(b) <= longest_segment }

pub fn Vine.new(pot: Pot, genes: Genes) -> Vine {
  Vine { pot, genes, joints: [Joint { at: wall.root_of(pot) }] }
}

pub fn Vine.tip(self) -> Joint { @joints[@joints.size - 1] }

pub fn Vine.seed_count(self) -> Size {
  // The harvest's claims call this, so they'd miss it if an unripe flower were counted.
  claim result == @joints.count(joint => joint.flower == ripening_ticks)

  @joints.count(joint => joint.has_seed())
}

// The index of the last joint that holds something, or else of the root.
pub fn Vine.anchor(self) -> Int {
  @joints.find_last_where(joint => joint.hold is not none) else 0
}

pub fn Vine.is_on(self, support_id: Int) -> Bool { @joints.any(joint => joint.holds(support_id)) }

pub fn Vine.free_segments(self) -> Int { @joints.size - 1 - @anchor() }

// Whether the joints could move to these places, with the root and every hold staying put, and no
// segment stretched or crushed.
pub fn Vine.can_bend(self, pose: [Point]) -> Bool {
  claim if result {
    pose.size == @joints.size and every i in 1..pose.size { are_joined(pose[i - 1], pose[i]) }
  }

  claim if result {
    every i, joint in @joints { joint.hold is none or identical(pose[i], joint.at) }
  }

  claim if result { identical(pose[0], @joints[0].at) }
  claim if result {
    every i in 1..pose.size {
      length = pose[i - 1].distance_to(pose[i])
      if length < shortest_segment and length < @segment_to(i) { @is_in_shoot(i) }
    }
  }

  if pose.size != @joints.size { return false }
  base = shoot.base(self)
  for i, joint in @joints {
    is_fixed = i == 0 or joint.hold is not none
    if is_fixed and not pose[i].is_exactly(joint.at) { return false }
    if i == 0 { continue }
    length = pose[i - 1].distance_to(pose[i])
    if not (length <= longest_segment) { return false }
    is_crushed = length < shortest_segment and length < @joints[i - 1].at.distance_to(joint.at)
    if is_crushed and i <= base { return false }
  }

  true
}

pub fn Vine.bend(edit self, pose: [Point]) {
  claim @grew_from(old self) and @joints.size == (old @joints).size
  claim if old @can_bend(pose) {
    every i, was in old @joints { identical(@joints[i], Joint { ..was, at: pose[i] }) }
  } else {
    identical(self, old self)
  }

  if not @can_bend(pose) { return }
  for i in 0..pose.size { @joints[i].at = pose[i] }
}

pub fn Vine.extend(edit self, to: Point) {
  if are_joined(@tip().at, to) { @joints.push(Joint { at: to }) }
}

pub fn Vine.attach(edit self, hold: Hold, supports: Map<Int, Support>) {
  edit tip = @joints[@joints.size - 1]
  if tip.hold is none and may_hold(@genes, tip.at, hold, supports) { tip.hold = hold }
}

pub fn Vine.released_from(self, support_id: Int) -> Vine {
  joints = @joints.map(joint => if joint.holds(support_id) {
    Joint { ..joint, hold: none }
  } else {
    joint
  })

  Vine { ..self, joints }
}

// The holds on one support pass to the one that has taken its place, if the rule allows them there.
pub fn Vine.handed_over(self, from_id: Int, to_id: Int, supports: Map<Int, Support>) -> Vine {
  joints = @joints.map(joint => if joint.hold is some(hold) and hold.support_id == from_id {
    passed = Hold { ..hold, support_id: to_id }
    Joint {
      ..joint,
      hold: if may_hold(@genes, joint.at, passed, supports) { passed } else { none },
    }
  } else {
    joint
  })

  Vine { ..self, joints }
}

pub fn Vine.bloom(edit self, index: Int) {
  if @joints[index].flower is none { @joints[index].flower = 0 }
}

// Gives one tick of sunshine to each flower that's out of the shadow.
pub fn Vine.bask(edit self, shadow: Shadow) {
  claim @grew_from(old self) and @joints.size == (old @joints).size
  claim every i, was in old @joints {
    identical(@joints[i], Joint { ..was, flower: @joints[i].flower })
      and (@joints[i].flower == was.flower or shadow.is_sunlit(was.at))
  }

  claim @basked_since(old self, shadow)

  for edit joint in @joints {
    sunshine = joint.flower else continue
    if sunshine < ripening_ticks and shadow.is_sunlit(joint.at) { joint.flower = sunshine + 1 }
  }
}
