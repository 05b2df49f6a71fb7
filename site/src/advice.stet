// One line about whatever most needs the gardener's attention.
import ./rules/garden { Garden }
import ./rules/growth { Activity }
import ./rules/shoot
import ./rules/support { Material, Support }
import ./rules/vine { Vine }
import ./rules/wall
import ./wording

// Above this, a shoot circles too near the roof for another support to help it.
const highest_helped = wall.height - 45.0

pub const for_shears =
  "Click a support to take it down. Whatever held it lets go, and no stem is cut."

const to_begin = "Drag up the wall through a seedling's dotted ring, and watch its tip take hold."

const before_seeds =
  "Let the days pass, and lead the vines up. Only flowers above the shadow set seed."

const after_seeds =
  "Each golden pod is a seed. A long, slanting path through the sun ripens the most."

// The page keeps room for these. Which takes the most lines depends on where the lines break.
pub const longest: List<Text> = [
  for_shears,
  for_refit(:string),
  to_begin,
  before_seeds,
  after_seeds,
]

pub fn for_refit(material: Material) -> Text {
  "Click a support to make it a {material.name}. It keeps its ends, and counts as one of today's."
}

pub fn for_draft(draft: Support, vines: [Vine]) -> Text {
  measure = "{draft.material.label}, {draft.length().to_fixed(0)} cm."
  if draft.length() == 0.0 { return "Now choose where its other end goes." }
  able = vines.filter(vine => vine.genes.can_grip(draft))
  slope = if draft.is_steep() { "" } else { " It's too level for a twiner." }
  who = if able.is_empty() { "No vine here can grip it." } else { "It suits {wording.pots(able)}." }
  "{measure}{slope} {who}"
}

pub fn for_garden(garden: Garden) -> Text {
  if garden.is_over() {
    return "The season is over. See the harvest, plan the pots, and sow again."
  }

  dry = garden.balcony.vines.filter(vine => garden.is_dry(vine.pot))
  if not dry.is_empty() {
    return "Nothing will grow in {wording.pots(dry)} without water."
  }

  if garden.is_untouched() { return to_begin }

  if garden.obstacle() is none and neediest(garden) is some(vine) {
    wanted = if vine.genes.twines() { "a steep pole" } else { "a string" }
    name = vine.genes.family.label.lower_ascii()
    return "The {name} in pot {vine.pot + 1} would like {wanted} through its ring."
  }

  if garden.seed_count() == 0 { before_seeds } else { after_seeds }
}

fn neediest(garden: Garden) -> Vine? {
  first_that_is(garden, :straying) else first_that_is(garden, :searching)
}

fn first_that_is(garden: Garden, activity: Activity) -> Vine? {
  garden.balcony.vines.first_where(
    vine => growth.activity(vine, garden.balcony.supports) == activity
      and vine.joints[shoot.base(vine)].at.y < highest_helped
  )
}
