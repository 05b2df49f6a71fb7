// One line about whatever most needs the gardener's attention.
//
// The page keeps room for every line, whether or not it looks long. So a new one goes in `Fixed`
// if its words never change, and otherwise gets a function, which `every_line` calls.
import ./play
import ./rules/garden { Garden }
import ./rules/genes { Genes }
import ./rules/growth { Activity }
import ./rules/point { Point }
import ./rules/shoot
import ./rules/support { Material, Support }
import ./rules/vine { Vine }
import ./rules/wall
import ./tools
import ./wording

// Above this, a shoot circles too near the roof for another support to help it.
const highest_helped = wall.height - 45.0

table Fixed    | words: Str {
  other_end    | "Now choose where its other end goes."
  shears       | "Click a support to take it down. Whatever held it lets go, and no stem is cut."
  season_over  | "The season is over. See the harvest, plan the pots, and sow again."
  to_begin     | "Drag up the wall through a seedling's dotted ring, and watch its tip take hold."
  before_seeds | "Let the days pass, and lead the vines up. Only flowers above the shadow set seed."
  after_seeds  | "Each golden pod is a seed. A long, slanting path through the sun ripens the most."
}

// Each line, with its blanks filled by the longest words that they can have.
const every_line: List<Text> = {
  peas = wall.pots.map(pot => Vine(pot, Genes { family: :sweet_pea, reach: 30, grip: 1 }))
  Fixed.all.map(line => Text(line.words)) + [
    for_draft(Support(:string, Point(0.0, 0.0), Point(80.0, 0.0)), peas),
    for_refit(:string),
    for_dry(peas),
    for_needy(Vine(0, Genes { family: :morning_glory, reach: 30, grip: 1 })),
  ]
}

pub view Advice() {
  <div class="advice-room">
    for words in every_line { <span>{words}</span> }
    // While a day passes, this changes too often to be read aloud.
    <p class="advice" aria-live={if play.is_growing { "off" } else { "polite" }}>
      {most_needed()}
    </p>
  </div>
}

// The first line that applies is the one that's said.
fn most_needed() -> Text {
  if tools.draft is some(draft) {
    if draft.length() == 0.0 { return Fixed.other_end.words }
    return for_draft(draft, play.garden.balcony.vines)
  }

  if tools.tool == :shears { return Fixed.shears.words }
  if tools.tool == :refit { return for_refit(tools.last_material) }
  if play.garden.is_over() { return Fixed.season_over.words }
  dry = play.garden.balcony.vines.filter(vine => play.garden.is_dry(vine.pot))
  if not dry.is_empty() { return for_dry(dry) }
  if play.garden.is_untouched() { return Fixed.to_begin.words }
  if play.garden.obstacle() is none and neediest(play.garden) is some(vine) {
    return for_needy(vine)
  }

  if play.garden.seed_count() == 0 { Fixed.before_seeds.words } else { Fixed.after_seeds.words }
}

fn for_draft(draft: Support, vines: [Vine]) -> Text {
  measure = "{draft.material.label}, {draft.length().to_fixed(0)} cm."
  able = vines.filter(vine => vine.genes.can_grip(draft))
  slope = if draft.is_steep() { "" } else { " It's too level for a twiner." }
  who = if able.is_empty() { "No vine here can grip it." } else { "It suits {wording.pots(able)}." }
  "{measure}{slope} {who}"
}

fn for_refit(material: Material) -> Text {
  "Click a support to make it a {material.name}. It keeps its ends, and counts as one of today's."
}

fn for_dry(vines: [Vine]) -> Text { "Nothing will grow in {wording.pots(vines)} without water." }

fn for_needy(vine: Vine) -> Text {
  wanted = if vine.genes.twines() { "a steep pole" } else { "a string" }
  name = vine.genes.family.label.lower_ascii()
  "The {name} in pot {vine.pot + 1} would like {wanted} through its ring."
}

fn neediest(garden: Garden) -> Vine? {
  first_that_is(garden, :straying) else first_that_is(garden, :searching)
}

fn first_that_is(garden: Garden, activity: Activity) -> Vine? {
  garden.balcony.vines.first_where(
    vine => growth.activity(vine, garden.balcony.supports) == activity
      and vine.joints[shoot.base(vine)].at.y < highest_helped
  )
}
