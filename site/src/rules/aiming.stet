// The tools, and what the gardener means by pointing one at a place.
import ./point { Point }
import ./support { Material, Support }
import ./wall { Pot }

const snap_distance = 5.0

// The shears and Refit pick a support that's within this many centimeters.
const picking_range = 9.0

// Nobody can aim between two supports whose distances differ by less than this.
const hairbreadth = 0.001

pub type Tool = build(Material) | shears | refit

// An end that's near the end of another support is tied to the same nail.
pub fn fixing(at: Point, supports: Map<Int, Support>) -> Point {
  nails = supports.values().flat_map(support => [support.foot, support.head])
  near = nails.filter(nail => nail.distance_to(at) <= snap_distance)
  near.min_by(nail => nail.distance_to(at)) else wall.nearest_fixing(at)
}

// The support that a drag stands for, which stops short if the material isn't long enough.
pub fn draft(material: Material, from: Point, to: Point, supports: Map<Int, Support>) -> Support {
  start = fixing(from, supports)
  Support(material, start, start.toward(fixing(to, supports), material.longest))
}

// The nearest support. Where several lie over each other it's the newest, which is drawn in front.
pub fn support_at(at: Point, supports: Map<Int, Support>) -> Int? {
  near = supports.keys().filter(id => supports[id].distance_to(at) <= picking_range)
  least = try near.map(id => supports[id].distance_to(at)).min()
  near.filter(id => supports[id].distance_to(at) <= least + hairbreadth).max()
}

pub fn pot_at(at: Point) -> Pot? {
  wall.pots.first_where(pot => {
    root = wall.root_of(pot)
    (at.x - root.x).abs() <= 14.0 and 0.0 <= at.y <= root.y
  })
}
