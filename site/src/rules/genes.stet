// What a vine inherits, and what that lets it grip.
import random { Rng }
import ./support { Material, Support }

pub type Hand = left | right
pub type Habit = twining(Hand) | tendrils

pub table Family | label: Str      | habit: Habit {
  morning_glory  | "Morning glory" | :twining(:right)
  sweet_pea      | "Sweet pea"     | :tendrils
  honeysuckle    | "Honeysuckle"   | :twining(:left)
  passionflower  | "Passionflower" | :tendrils
  runner_bean    | "Runner bean"   | :twining(:right)
  snake_gourd    | "Snake gourd"   | :tendrils
}

pub const shortest_reach = 20
pub const longest_reach = 56
pub const strongest_grip = 9

// How many centimeters of stem a vine can hold up with no support.
pub type Reach = Int where shortest_reach <= it <= longest_reach
pub type Grip = Int where 1 <= it <= strongest_grip

pub data Genes { family: Family, reach: Reach, grip: Grip }

// A twiner slides down what's thin, and a tendril can't close around what's thick.
pub table grip_needed(habit: Habit, material: Material) -> Grip {
  :twining(_) | :pole   => 1
  :tendrils   | :string => 1
  _           | :cane   => 4
  _           | _       => 7
}

pub fn Genes.twines(self) -> Bool { @family.habit is :twining(_) }

pub fn Genes.suits(self, material: Material) -> Bool {
  @grip >= grip_needed(@family.habit, material)
}

// Tendrils can go along a level support, but a twiner has to wind upward.
pub fn Genes.can_grip(self, support: Support) -> Bool {
  @suits(support.material) and (support.is_steep() or not @twines())
}

// A seed from the first packet is middling, which leaves its descendants room to change.
pub fn Genes.founder(family: Family, edit rng: Rng) -> Genes {
  Genes { family, reach: 28 + 2 * rng.below(8), grip: 3 + rng.below(4) }
}

pub fn Genes.offspring(self, edit rng: Rng) -> Genes {
  claim result.family == @family
  claim (result.reach - @reach).abs() <= 4 and (result.grip - @grip).abs() <= 1

  Genes {
    family: @family,
    reach: (@reach + 2 * (rng.below(5) - 2)).clamp(shortest_reach, longest_reach),
    grip: (@grip + rng.below(3) - 1).clamp(1, strongest_grip),
  }
}

// The claims about holds call `can_grip`, so this says what it means, in the words of the help.
pub proof fn grips_as_promised(genes: Genes, support: Support) {
  spec twines = genes.family is :morning_glory | :honeysuckle | :runner_bean
  spec own = if twines { Material.pole } else { Material.string }
  claim if twines and not support.is_steep() {
    not genes.can_grip(support)
  } else {
    genes.can_grip(support)
      == (support.material == own
        or (support.material == :cane and genes.grip >= 4)
        or genes.grip >= 7)
  }
}
