// Poles, canes and strings, and the nails that fix them to the wall.
import browser
import ../rules/support { Support }
import ./brush { Pen, disc, line }

pub fn draw(pen: Pen, support: Support) {
  ends = [support.foot, support.head]
  width = support.material.radius * 2.0
  match support.material {
    :pole => {
      line(pen, ends, "#6f4528", width)
      line(pen, ends, "#9a663c", width * 0.55)
      draw_bands(pen, support, 19.0, "#6f452880")
    }
    :cane => {
      line(pen, ends, "#a17a26", width)
      line(pen, ends, "#e0b94f", width * 0.55)
      draw_bands(pen, support, 13.0, "#7d5c1a")
    }
    :string => {
      line(pen, ends, "#8a6f55", width + 0.35)
      line(pen, ends, "#fffdf4", width - 0.1)
    }
  }

  for end in ends {
    disc(pen, end, 0.95, "#3f3a44")
    disc(pen, end, 0.4, "#bdb8c4")
  }
}

fn draw_bands(pen: Pen, support: Support, spacing: F64, color: Str) {
  count = (support.length() / spacing).to_int_clamped(0, 100)
  for band in 1..count {
    middle = support.foot.blend(support.head, F64(band) / F64(count))
    across = middle.toward(support.head, support.material.radius).minus(middle).turned_right()
    line(pen, [middle.minus(across), middle.plus(across)], color, 0.5)
  }
}
