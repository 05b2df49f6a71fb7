// A ripple for a catch, a burst of gold for a seed, and a shower for a pot.
import browser
import math { tau }
import ../rules/news { News }
import ../rules/point { Point }
import ./brush { Pen, scatter }

// `age` goes from 0 to 1.
pub data Sparkle { news: News, age: F64 = 0.0 }

pub fn draw(pen: Pen, sparkle: Sparkle) {
  age = sparkle.age
  brush.placed(pen, sparkle.news.at, 0.0, 1.0, () => {
    pen.global_alpha = 1.0 - age * age
    match sparkle.news.kind {
      :caught => {
        pen.begin_path()
        pen.arc(0, 0, 2.0 + 11.0 * age.sqrt(), 0, tau)
        brush.stroke(pen, "#ffffff", 1.4 * (1.0 - age))
      }
      :seeded => for ray in 0..8 {
        end = Point.heading(F64(ray) / 8.0 * tau).times(6.0 + 9.0 * age.sqrt())
        brush.line(pen, [end.times(0.7 + 0.3 * age), end], "#f5a800", 0.9)
      }
      :watered => for drop in 0..14 {
        height = 12.0 + 34.0 * scatter(drop) - 50.0 * age
        if height > 0.0 {
          brush.oval(pen, Point(F64(drop) * 1.4 - 9.0, height), 0.6, 1.3, "#3fa2e6")
        }
      }
    }
  })
}
