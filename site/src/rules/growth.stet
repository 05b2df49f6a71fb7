// One tick in the life of a vine: it moves, may grow a segment and a flower, and may take a hold.
import ./balcony { Balcony }
import ./climbing
import ./genes { Genes }
import ./point { Point }
import ./posture
import ./shoot
import ./support { Material, Support }
import ./vine { Vine, segment_length }
import ./wall

const seedling_segments = 14
const first_flowering_joint = 24

// A flower opens this many joints behind the tip.
const joints_above_flower = 4

// No flower opens within this many centimeters of another, so vines that share a support compete.
const flower_room = 7.0

pub type Activity = climbing(Material) | searching | straying

pub fn activity(vine: Vine, supports: Map<Int, Support>) -> Activity {
  if climbing.track_of(vine, supports) is some(track) {
    return :climbing(supports[track.hold.support_id].material)
  }

  if shoot.is_overreaching(vine) { :straying } else { :searching }
}

// A strong grip has a price, which is a slower climb.
pub fn ticks_per_segment(genes: Genes, activity: Activity) -> Int {
  match activity {
    :climbing(_) => 14 + genes.grip
    :searching => 26
    :straying => 52
  }
}

// A long reach has a price too, which is more stem between flowers.
fn joints_between_flowers(genes: Genes) -> Int { 2 + genes.reach / 8 }

pub fn sprout(edit balcony: Balcony, index: Int) {
  claim balcony.kept_its_flowers(old balcony) and identical(balcony.supports, old balcony.supports)

  genes = balcony.vines[index].genes
  phase = shoot.phase_at(balcony.vines[index], 0)
  count = min(seedling_segments, shoot.longest(genes))
  for offset in 0..count {
    step = shoot.segment(genes, phase, offset, count)
    balcony.extend(index, balcony.vines[index].tip().at.plus(step))
  }
}

pub fn advance(edit balcony: Balcony, index: Int, clock: Int, grows: Bool) {
  claim balcony.kept_its_flowers(old balcony)
  claim balcony.changed_only(index, old balcony)
  claim balcony.vines[index].is_a_tick_after((old balcony.vines)[index])
  claim grows or balcony.vines[index].joints.size == (old balcony.vines)[index].joints.size

  is_following = climbing.track_of(balcony.vines[index], balcony.supports) is not none
  balcony.bend(index, posture.next_pose(balcony.vines[index], clock, is_following))
  if grows {
    balcony.extend(index, next_joint(balcony.vines[index], balcony.supports))
    if next_flower(balcony.vines[index], balcony.vines) is some(joint) {
      balcony.bloom(index, joint)
    }
  }

  if climbing.next_hold(balcony.vines[index], balcony.supports) is some(hold) {
    balcony.attach(index, hold)
  }
}

fn next_joint(vine: Vine, supports: Map<Int, Support>) -> Point {
  tip = vine.tip().at
  if climbing.track_of(vine, supports) is some(track) { return track.next_joint(tip, vine.genes) }

  // A searching segment begins as a bud, and lengthens as the shoot circles.
  wall.keep_inside(tip.plus(Point(0.0, 0.2)))
}

fn next_flower(vine: Vine, neighbors: [Vine]) -> Int? {
  index = vine.joints.size - 1 - joints_above_flower
  if index < first_flowering_joint { return none }
  previous = vine.joints.find_last_where(joint => joint.flower is not none) else 0
  if index - previous < joints_between_flowers(vine.genes) { return none }
  if neighbors.any(other => has_flower_near(other, vine.joints[index].at)) { none } else { index }
}

fn has_flower_near(vine: Vine, at: Point) -> Bool {
  vine.joints.any(joint => joint.flower is not none and joint.at.distance_to(at) < flower_room)
}
