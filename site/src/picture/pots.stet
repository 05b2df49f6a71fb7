// A clay pot, painted with its family's flower, and with a glass that shows its water.
import browser
import ../rules/garden { Garden, full_pot }
import ../rules/point { Point }
import ../rules/wall
import ./brush { Pen, box, line, polygon }
import ./foliage
import ./looks { Stencils }

pub fn draw(pen: Pen, garden: Garden, stencils: [Stencils]) {
  for pot in wall.pots {
    brush.placed(pen, wall.root_of(pot), 0.0, 1.0, () => draw_clay(pen))
    brush.label(pen, "{pot + 1}", wall.root_of(pot).plus(Point(-15.0, -18.0)), 7.5, "#4a4170")
  }

  for vine in garden.balcony.vines {
    family = vine.genes.family
    brush.placed(pen, wall.root_of(vine.pot), 0.0, 1.0, () => {
      draw_water(pen, F64(garden.water[vine.pot]) / F64(full_pot))
      brush.placed(pen, Point(0.0, -13.5), 0.0, 0.95, () => {
        foliage.draw_flower(pen, family, stencils[Int(family)])
      })
    })
  }
}

fn draw_clay(pen: Pen) {
  brush.oval(pen, Point(1.5, -22.0), 12.0, 1.0, "#3a2a4040")
  polygon(
    pen,
    [Point(-12.0, -4.0), Point(12.0, -4.0), Point(8.5, -22.0), Point(-8.5, -22.0)],
    "#b96a48",
  )
  polygon(
    pen,
    [Point(7.0, -4.0), Point(12.0, -4.0), Point(8.5, -22.0), Point(5.0, -22.0)],
    "#a2583c",
  )
  box(pen, -11.6, -6.6, 23.2, 2.0, "#8f4b34")
  pen.begin_path()
  pen.round_rect(-13.5, -5.4, 27.0, 6.0, 1.2)
  brush.fill(pen, "#cd7d57")
}

fn draw_water(pen: Pen, share: F64) {
  (empty, full) = (Point(-9.0, -2.4), Point(9.0, -2.4))
  line(pen, [empty, full], "#6b3626", 2.8)
  if share > 0.0 { line(pen, [empty, empty.blend(full, share)], "#7fd4ff", 1.8) }
}
