// What the gardener means by pointing at a place.
import ./point { Point }
import ./support { Material, Support }
import ./wall { Pot }

const snap_distance = 5.0
const shears_range = 9.0

// Nobody can aim between two supports whose distances differ by less than this.
const hairbreadth = 0.001

// A press that begins this soon after a cut or a click, and this near it, is the rest of a double
// click. A cut is measured on the wall, and a click on the screen.
const double_click_ms = 500.0
const double_click_distance = 5.0
const double_click_pixels = 30.0

// Where the shears were when they cut, and when that was.
pub data Cut { at: Point, time_ms: F64 }

// Where in the window something other than the wall was clicked, and when that was.
pub data Click { pixel: Point, time_ms: F64 }

// An end that's near the end of another support is tied to the same nail.
pub fn fixing(at: Point, supports: Map<Int, Support>) -> Point {
  nails = supports.values().flat_map(support => [support.foot, support.head])
  near = nails.filter(nail => nail.distance_to(at) <= snap_distance)
  near.min_by(nail => nail.distance_to(at)) else wall.nearest_fixing(at)
}

// The support that a drag stands for, which stops short if the material isn't long enough.
pub fn draft(material: Material, from: Point, to: Point, supports: Map<Int, Support>) -> Support {
  start = fixing(from, supports)
  Support(material, start, start.toward(fixing(to, supports), material.longest))
}

// The nearest support. Where several lie over each other it's the newest, which is drawn in front.
pub fn support_at(at: Point, supports: Map<Int, Support>) -> Int? {
  near = supports.keys().filter(id => supports[id].distance_to(at) <= shears_range)
  least = try near.map(id => supports[id].distance_to(at)).min()
  near.filter(id => supports[id].distance_to(at) <= least + hairbreadth).max()
}

pub fn Cut.is_recent(self, now_ms: F64) -> Bool { now_ms - @time_ms < double_click_ms }

pub fn Cut.is_repeated_by(self, press: Point, now_ms: F64) -> Bool {
  @is_recent(now_ms) and @at.distance_to(press) < double_click_distance
}

pub fn Click.is_recent(self, now_ms: F64) -> Bool { now_ms - @time_ms < double_click_ms }

pub fn Click.is_repeated_by(self, pixel: Point, now_ms: F64) -> Bool {
  @is_recent(now_ms) and @pixel.distance_to(pixel) < double_click_pixels
}

pub fn pot_at(at: Point) -> Pot? {
  wall.pots.first_where(pot => {
    root = wall.root_of(pot)
    (at.x - root.x).abs() <= 14.0 and 0.0 <= at.y <= root.y
  })
}
