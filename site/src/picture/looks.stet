// How each family looks. The outlines are SVG paths in centimeters, which point up from the stalk.
import browser
import ../rules/genes { Family }

pub table petal_color(family: Family) -> Literal {
  :morning_glory => "#3f6fe8"
  :sweet_pea     => "#f265a5"
  :honeysuckle   => "#ff9214"
  :passionflower => "#9055d6"
  :runner_bean   => "#e5322a"
  :snake_gourd   => "#ffffff"
}

pub table heart_color(family: Family) -> Literal {
  :morning_glory => "#eaf1ff"
  :sweet_pea     => "#ffd3e6"
  :honeysuckle   => "#fff0b8"
  :passionflower => "#f3e9ff"
  :runner_bean   => "#ff8a66"
  :snake_gourd   => "#b9d45c"
}

pub table leaf_hue(family: Family) -> F64 {
  :morning_glory => 122.0
  :sweet_pea     => 98.0
  :honeysuckle   => 150.0
  :passionflower => 134.0
  :runner_bean   => 88.0
  :snake_gourd   => 112.0
}

table leaf_outline(family: Family) -> Str {
  :morning_glory => "M0 3.5C3 0 7.5 5 0 12C-7.5 5-3 0 0 3.5z"
  :sweet_pea     => "M0 3Q5.5 3.5 5 10Q-.5 9 0 3Q.5 9-5 10Q-5.5 3.5 0 3z"
  :honeysuckle   => "M0 1.5C4.5 3 4 9 0 12C-4 9-4.5 3 0 1.5z"
  :passionflower => "M0 3Q4 2 6.5 7Q3.5 8 1.8 6.5Q2.5 10 0 13Q-2.5 10-1.8 6.5Q-3.5 8-6.5 7Q-4 2 0 3z"
  :runner_bean   => "M0 2.5C7 3 4 8 0 12.5C-4 8-7 3 0 2.5z"
  :snake_gourd   => "M0 3.5Q3 1 5 4L4 5.5Q5.5 7 5 9.5L2.2 9Q1.8 11 0 12Q-1.8 11-2.2 9L-5 9.5Q-5.5 7-4 5.5L-5 4Q-3 1 0 3.5z"
}

// One petal, how many there are, and the degrees between them.
table petals(family: Family) -> (Str, Int, F64) {
  :morning_glory => ("M0 0L2.7 3.5Q0 5.7-2.7 3.5z", 5, 72.0)
  :sweet_pea     => ("M0-1.5C6 3 2 5.5 0 4.2C-2 5.5-6 3 0-1.5z", 3, 95.0)
  :honeysuckle   => ("M0-1C2.4 6.8-2.4 6.8 0-1z", 7, 38.0)
  :passionflower => ("M0 0Q2 3.2 0 5.2Q-2 3.2 0 0z", 10, 36.0)
  :runner_bean   => ("M0-.5C5.5 5.6-5.5 5.6 0-.5z", 4, 90.0)
  :snake_gourd   => ("M0-.5Q3.4 2.4 0 5.2Q-3.4 2.4 0-.5z", 5, 72.0)
}

pub fn petal_outline(family: Family) -> Text { petals(family).0 }

// These are in degrees.
pub fn petal_angles(family: Family) -> List<F64> {
  (_, count, spacing) = petals(family)
  List.filled_by(count, index => (F64(index) - F64(count - 1) / 2.0) * spacing)
}

// A family's outlines, which are made once and then stamped wherever they're needed.
pub data Stencils { leaf: Path2D, flower: Path2D }

pub fn Stencils.new(family: Family) -> Stencils {
  petal = Path2D(petal_outline(family))
  flower = Path2D()
  for degrees in petal_angles(family) {
    angle = degrees.to_radians()
    flower.add_path(petal, a: angle.cos(), b: angle.sin(), c: -angle.sin(), d: angle.cos())
  }

  Stencils { leaf: Path2D(leaf_outline(family)), flower }
}
