// The words for things in the garden.
import ./rules/balcony { Seed }
import ./rules/garden { Refusal }
import ./rules/genes { Genes, Habit }
import ./rules/growth { Activity }
import ./rules/plan { Objection }
import ./rules/support { Material }
import ./rules/vine { Vine }
import ./rules/wall { Pot }

pub const unreadable_garden =
  "Your saved balcony couldn't be read. If you play on, this one will take its place."

pub const from_tin = "From the tin"

pub table refusal(reason: Refusal) -> Text {
  :season_over            => "The season is over. Sow again, and then you can build."
  :none_left_today        => "That's all of today's supports. Each morning brings three more."
  :wall_full              => "The wall is full. Take something down with the shears."
  :too_short              => "That's too short to climb. Drag a little farther."
  :too_long               => "That's too long for a pole or a string. Over 80 cm, it can only be a cane."
  :cannot_grip(pot)       => "The vine in pot {pot + 1} is on that, and can't grip the new material."
  :would_slip_or_sag(pot) => "The vine in pot {pot + 1} would slip off something so thin."
  :promised(pot)          => "The tip in pot {pot + 1} has been promised a hold, and would miss it."
}

pub table objection(reason: Objection) -> Str {
  :season_not_over => "The plan and the tin can't be changed until the season is over."
  :not_on_offer    => "That seed is no longer on offer."
  :tin_full        => "The tin is full. Throw a seed out to make room."
  :not_in_tin      => "That seed is no longer in the tin."
  :planned         => "That seed is planned for a pot. Take it out of the pot first."
  :not_planned     => "That seed is no longer planned for a pot."
  :third_pot       => "Only two pots can come from the tin. Take one out, or put this in its place."
}

pub table habit(habit: Habit) -> Str {
  :twining(:left)  => "Left-handed twiner"
  :twining(:right) => "Right-handed twiner"
  :tendrils        => "Tendrils"
}

pub fn traits(genes: Genes) -> Text {
  "{habit(genes.family.habit)} · reach {genes.reach} cm · grip {genes.grip}"
}

pub fn planned_pot(pot: Pot, seeds: [Seed]) -> Text {
  seed = seeds.first_where(seed => seed.pot == pot) else return "Pot {pot + 1}: empty"
  "Pot {pot + 1}: {seed.genes.family.label}"
}

pub fn activity(activity: Activity) -> Text {
  match activity {
    :climbing(material) => "Climbing a {material.name}"
    :searching => "Feeling for support"
    :straying => "Drooping, with nothing in reach"
  }
}

pub fn gripped(genes: Genes) -> Text {
  listed(Material.all.filter(material => genes.suits(material)).map(material => "{material.name}s"))
}

pub fn pots(vines: [Vine]) -> Text {
  numbers = listed(vines.map(vine => "{vine.pot + 1}"))
  if vines.size == 1 { "pot {numbers}" } else { "pots {numbers}" }
}

pub fn listed(items: [Text]) -> Text {
  if items.size < 2 { return items.join("") }
  "{items[..items.size - 1].join(", ")} and {items[items.size - 1]}"
}

expect listed(["a"]) == "a" and listed(["a", "b", "c"]) == "a, b and c"
