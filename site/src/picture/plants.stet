// The vines, woven through their trellis, and the shadows that they cast where the sun shines.
import browser
import ../rules/garden { Garden }
import ../rules/point { Point }
import ../rules/vine { Vine }
import ../rules/wall
import ./backdrop
import ./brush { Pen }
import ./foliage { Leaf }
import ./looks { Stencils }
import ./stems
import ./supports

const cast_shadow_color = "#e9c795"

data Plant { progress: F64, is_dry: Bool, leaves: List<Leaf> }

fn Plant.new(garden: Garden, vine: Vine) -> Plant {
  (progress, is_dry) = (garden.growth_progress(vine), garden.is_dry(vine.pot))
  Plant {
    progress,
    is_dry,
    leaves: foliage.leaves(vine, progress, F64(garden.clock) / 40.0, is_dry),
  }
}

pub fn draw(pen: Pen, garden: Garden, stencils: [Stencils]) {
  vines = garden.balcony.vines
  trellis = garden.balcony.supports
  plants = vines.map(vine => Plant(garden, vine))
  draw_cast_shadows(pen, garden, plants, stencils)
  for i, vine in vines {
    family = vine.genes.family
    foliage.draw_leaves(pen, plants[i].leaves, family, stencils[Int(family)], plants[i].is_dry)
  }

  for i, vine in vines { stems.draw(pen, vine, trellis, :behind, plants[i].progress) }

  // The newest goes in front, since that's the one that the shears find.
  for id in trellis.keys().sorted() { supports.draw(pen, trellis[id]) }

  for i, vine in vines {
    stems.draw_tendrils(pen, vine, trellis)
    stems.draw(pen, vine, trellis, :in_front, plants[i].progress)
    stems.draw_tip(pen, vine, plants[i].progress)
  }

  for i, vine in vines {
    foliage.draw_flowers(pen, vine, stencils[Int(vine.genes.family)], plants[i].progress)
  }
}

fn draw_cast_shadows(pen: Pen, garden: Garden, plants: [Plant], stencils: [Stencils]) {
  pen.save()
  backdrop.clip_to_wall(pen)
  brush.trace_path(
    pen,
    garden.shadow.edge + [Point(450.0, wall.height - 3.0), Point(-50.0, wall.height - 3.0)],
  )
  pen.clip()
  pen.translate(3.0, -3.5)
  for _, support in garden.balcony.supports {
    brush.line(pen, [support.foot, support.head], cast_shadow_color, support.material.radius * 2.0)
  }

  pen.fill_style = cast_shadow_color
  for i, vine in garden.balcony.vines {
    outline = stencils[Int(vine.genes.family)].leaf
    for leaf in plants[i].leaves.filter(leaf => garden.shadow.is_sunlit(leaf.at)) {
      brush.placed(pen, leaf.at, leaf.angle, leaf.size, () => pen.fill(outline))
    }
  }

  pen.restore()
}
