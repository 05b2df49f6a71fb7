// The things that a vine can climb, and what it means to touch one.
import ./point { Point }

// A tip is a bud with this radius, in centimeters.
pub const tip_radius = 1.8

pub table Material | label: Str | radius: F64 | longest: F64 {
  pole             | "Pole"     | 1.6         | 80.0
  cane             | "Cane"     | 0.8         | 110.0
  string           | "String"   | 0.3         | 80.0
}

pub data Support { material: Material, foot: Point, head: Point }

// The lower end becomes the foot, whichever way the support was drawn.
pub fn Support.new(material: Material, from: Point, to: Point) -> Support {
  (foot, head) = if from.y <= to.y { (from, to) } else { (to, from) }
  Support { material, foot, head }
}

pub fn Support.length(self) -> F64 { @foot.distance_to(@head) }

// Only a cane may be long. The others are measured to the nearest centimeter.
pub fn Support.is_too_long_for(self, material: Material) -> Bool {
  material != :cane and @length().round() > material.longest
}

// Whether it rises at 30 degrees or more.
pub fn Support.is_steep(self) -> Bool { (@head.y - @foot.y) * 2.0 >= @length() }

// How far a point is from the nearest part of the support's center line.
pub fn Support.distance_to(self, point: Point) -> F64 {
  span = @head.minus(@foot)
  along = point.minus(@foot).dot(span)
  if along <= 0.0 { return point.distance_to(@foot) }
  if along >= span.dot(span) { return point.distance_to(@head) }
  point.distance_to(@foot.blend(@head, along / span.dot(span)))
}

pub fn Support.touches(self, tip: Point) -> Bool {
  @distance_to(tip) <= @material.radius + tip_radius
}
