// Marks that help the gardener to aim.
import browser
import math { tau }
import ../rules/aiming { Tool }
import ../rules/garden { Garden }
import ../rules/point { Point }
import ../rules/support { Material, Support }
import ../rules/sweep { Ring }
import ../rules/vine { Vine }
import ./brush { Pen }
import ./supports

// `material` is the one that was last in hand, and `picked` is the id of what the shears would cut,
// or Refit would change.
pub data Aim { tool: Tool, material: Material, pointer: Point?, draft: Support?, picked: Int? }

const cut_mark = "#e5322ab0"
const refit_mark = "#1f7fe0b0"

pub fn draw(pen: Pen, garden: Garden, aim: Aim) {
  trellis = garden.balcony.supports
  if not garden.is_over() {
    promised = aim.draft.map(draft => garden.promised_by(draft)) else []
    for vine in garden.balcony.vines {
      draw_rings(pen, vine, sweep.rings(vine, trellis), aim, promised.has(vine.pot))
    }
  }

  if aim.picked is some(id) and trellis.get(id) is some(support) {
    color = if aim.tool == :shears { cut_mark } else { refit_mark }
    brush.line(pen, [support.foot, support.head], color, 5.0)
  }

  if aim.draft is some(draft) {
    pen.global_alpha = if garden.obstacle() is none { 0.85 } else { 0.25 }
    supports.draw(pen, draft)
    pen.global_alpha = 1
  }

  if aim.pointer is some(at) { draw_cursor(pen, aiming.fixing(at, trellis)) }
}

// The rings ahead are shown only if the vine could grip the material in hand. They're drawn first,
// so that a forecast never covers a promise.
fn draw_rings(pen: Pen, vine: Vine, rings: [Ring], aim: Aim, is_promised: Bool) {
  is_suited = aim.tool != :shears and vine.genes.suits(aim.material)
  for ring in reverse rings.filter(ring => ring.is_current or is_suited) {
    brush.trace_path(pen, ring.points)
    pen.close_path()
    if ring.is_current and is_promised {
      brush.fill(pen, "#4fe07860")
      brush.stroke(pen, "#12843a", 0.7)
    } else if ring.is_current {
      paint_dashed(pen, "#ffffff38", "#3a3050c0", 0.45, [0.6, 1.6])
    } else if aim.draft is some(draft) and ring.meets(draft, vine.genes) {
      paint_dashed(pen, "#ffffff14", "#d9600a", 1.0, [2.6, 2.4])
    } else {
      paint_dashed(pen, "#ffffff14", "#3a305070", 0.45, [0.6, 1.6])
    }
  }
}

fn paint_dashed(pen: Pen, fill_color: Str, line_color: Str, width: F64, dashes: [F64]) {
  brush.fill(pen, fill_color)
  pen.set_line_dash(dashes)
  brush.stroke(pen, line_color, width)
  pen.set_line_dash(List<F64>())
}

fn draw_cursor(pen: Pen, at: Point) {
  pen.begin_path()
  pen.arc(at.x, at.y, 2.6, 0, tau)
  brush.stroke(pen, "#3a3050", 1.1)
  brush.stroke(pen, "#ffffff", 0.5)
}
