// The shoot is the end of a stem that holds itself up, and circles in search of a support.
import math { tau }
import ./genes { Genes }
import ./point { Point }
import ./vine { Vine, segment_length }
import ./wall

pub const ticks_per_circle = 170

const centimeters_per_segment = segment_length.to_int_clamped()

// These are close enough that no string can slip between two of them, on the widest ring.
const ring_points = 64

// We look down on the circle at this angle, in radians, so it's an ellipse whose near side is
// lower.
const viewing_angle = 0.36

// How many segments these genes can hold up.
pub fn longest(genes: Genes) -> Int { genes.reach / centimeters_per_segment }

// The index of the joint from which the shoot rises.
pub fn base(vine: Vine) -> Int {
  max(vine.anchor(), vine.joints.size - 1 - longest(vine.genes))
}

pub fn is_overreaching(vine: Vine) -> Bool { vine.free_segments() > longest(vine.genes) }

// This is 1 for a vine that turns counterclockwise as it's seen from above, and -1 for clockwise.
table spin(habit: genes.Habit) -> F64 {
  :twining(:left) => -1.0
  else            => 1.0
}

// How far around its circle a vine has come. Neighbors are kept out of step.
pub fn phase_at(vine: Vine, clock: Int) -> F64 {
  F64(clock % ticks_per_circle) / F64(ticks_per_circle) * tau + F64(vine.pot) * 2.4
}

// One segment of a shoot of `count` segments. Those nearer the tip lean out more and trail behind.
pub fn segment(genes: Genes, phase: F64, index: Int, count: Int) -> Point {
  share = F64(index + 1) / F64(count)
  lean = 1.35 * share.pow(0.7)
  turn = spin(genes.family.habit) * (phase - 1.1 * share)
  rise = lean.cos() * viewing_angle.cos() - lean.sin() * turn.cos() * viewing_angle.sin()
  Point(lean.sin() * turn.sin(), rise).times(segment_length)
}

// The ring that the tip of such a shoot traces.
pub fn ring(genes: Genes, from: Point, count: Int) -> List<Point> {
  List.filled_by(ring_points, step => {
    var tip = from
    for index in 0..count {
      tip = wall.keep_inside(
        tip.plus(segment(genes, F64(step) / F64(ring_points) * tau, index, count))
      )
    }

    tip
  })
}
