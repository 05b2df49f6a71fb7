// Marks that help the gardener to aim.
import browser
import math { tau }
import ../rules/aiming
import ../rules/garden { Garden }
import ../rules/point { Point }
import ../rules/support { Material, Support }
import ./brush { Pen }
import ./supports

// `material` is none while the shears are in hand, and `doomed` is the id of what they'd cut.
pub data Aim { material: Material?, pointer: Point?, draft: Support?, doomed: Int? }

pub fn draw(pen: Pen, garden: Garden, aim: Aim) {
  trellis = garden.balcony.supports
  if aim.doomed is some(id) and trellis.get(id) is some(support) {
    brush.line(pen, [support.foot, support.head], "#e5322ab0", 5.0)
  }

  if aim.draft is some(draft) {
    pen.global_alpha = if garden.obstacle() is none { 0.85 } else { 0.25 }
    supports.draw(pen, draft)
    pen.global_alpha = 1
  }

  if aim.pointer is some(at) { draw_cursor(pen, aiming.fixing(at, trellis)) }
}

fn draw_cursor(pen: Pen, at: Point) {
  pen.begin_path()
  pen.arc(at.x, at.y, 2.6, 0, tau)
  brush.stroke(pen, "#3a3050", 1.1)
  brush.stroke(pen, "#ffffff", 0.5)
}
