// Leaves, flowers and seed pods.
import browser
import ../rules/genes { Family }
import ../rules/point { Point }
import ../rules/vine { Vine, ripening_ticks }
import ./brush { Pen, scatter }
import ./looks { Stencils }

pub data Leaf { at: Point, angle: F64, size: F64, lightness: F64 }

// Leaves grow on alternate sides, stir in the breeze, and hang down if their pot is dry.
pub fn leaves(vine: Vine, progress: F64, breeze: F64, is_dry: Bool) -> List<Leaf> {
  last = vine.joints.size - 1
  var found = List<Leaf>()
  for index in 3..last by 3 {
    chance = scatter(index + 1000 * vine.pot)
    side = if index % 2 == 0 { 1.0 } else { -1.0 }
    stem_angle = vine.joints[index].at.minus(vine.joints[index - 3].at).angle()
    spread = stem_angle + side * (1.1 + 0.7 * chance) + 0.09 * (breeze + F64(index)).sin()
    maturity = min((F64(last - index) + progress) / 14.0, 1.0)
    found.push(Leaf {
      at: vine.joints[index].at,
      angle: if is_dry { side * (2.5 + 0.4 * chance) } else { spread },
      size: maturity * (0.7 + 0.45 * scatter(index + 77 * vine.pot)),
      lightness: (52.0 - 22.0 * maturity + 12.0 * chance).round(),
    })
  }

  found
}

pub fn draw_leaves(pen: Pen, leaves: [Leaf], family: Family, stencils: Stencils, is_dry: Bool) {
  hue = if is_dry { 62.0 } else { looks.leaf_hue(family) }
  for leaf in leaves {
    pen.fill_style = "hsl({hue} 44% {leaf.lightness}%)"
    brush.placed(pen, leaf.at, leaf.angle, leaf.size, () => pen.fill(stencils.leaf))
  }

  pen.begin_path()
  for leaf in leaves {
    rib_end = leaf.at.plus(Point.heading(leaf.angle).times(8.5 * leaf.size))
    pen.move_to(leaf.at.x, leaf.at.y)
    pen.line_to(rib_end.x, rib_end.y)
  }

  brush.stroke(pen, "#1f4a2690", 0.3)
}

// A flower stays small in the shade. In the sun it opens wide, and then hangs out a golden pod.
pub fn draw_flowers(pen: Pen, vine: Vine, stencils: Stencils, progress: F64) {
  for joint in vine.joints {
    if joint.has_seed() { draw_pod(pen, joint.at) }
  }

  for index, joint in vine.joints {
    sunshine = joint.flower else continue
    maturity = ((F64(vine.joints.size - index) + progress - 4.5) / 3.0).clamp(0.1, 1.0)
    size = maturity * (0.5 + 0.6 * F64(sunshine) / F64(ripening_ticks))
    brush.placed(pen, joint.at, scatter(index) * 1.2 - 0.6, size, () => {
      draw_flower(pen, vine.genes.family, stencils)
    })
  }
}

fn draw_pod(pen: Pen, flower: Point) {
  brush.oval(pen, flower.plus(Point(5.0, -4.0)), 1.4, 2.8, "#ffd23e", tilt: 0.7)
  brush.stroke(pen, "#8a5a10", 0.35)
}

pub fn draw_flower(pen: Pen, family: Family, stencils: Stencils) {
  pen.fill_style = "#28203050"
  brush.placed(pen, Point(0.3, -0.4), 0.0, 1.04, () => pen.fill(stencils.flower))
  pen.fill_style = looks.petal_color(family)
  pen.fill(stencils.flower)
  pen.fill_style = looks.heart_color(family)
  brush.placed(pen, Point(0.0, 0.0), 0.0, 0.45, () => pen.fill(stencils.flower))
  brush.disc(pen, Point(0.0, 0.0), 0.7, "#e8b923")
}
