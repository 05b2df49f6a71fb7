// What the season came to, and what it leaves for the next.
import fields
import icons { Icon }
import extra/data_table { column }
import ./flower_icon { FlowerIcon }
import ./planned_pots { PlannedPots }
import ./play
import ./rules/genes { Family }
import ./rules/harvest
import ./rules/vine { Vine }
import ./rules/wall
import ./tin { Spares, TinAtHarvest }
import ./wording

pub data Yield { pot: Int, family: Family, seeds: Int, pots_won: Int }
pub Yield is fields.Fields

fn yields(vines: [Vine]) -> List<Yield> {
  won = harvest.pots_won(vines)
  rows = List.filled_by(vines.size, i => Yield {
    pot: vines[i].pot,
    family: vines[i].genes.family,
    seeds: vines[i].seed_count(),
    pots_won: won[i],
  })

  rows.sorted_by(row => -row.seeds)
}

// Each list has a family for each pot, of this year and of the next.
fn verdict(grown: [Family], planned: [Family]) -> Text {
  most = Family.all.map(family => pots_of(family, planned)).max() else 0
  leaders = Family.all.filter(family => pots_of(family, planned) == most)
  names = wording.listed(leaders.map(family => "the {family.label.lower_ascii()}"))
  if most == wall.pot_count { return "The whole balcony belongs to {names}." }
  if (grown + planned).all(family => leaders.has(family)) and leaders.size > 1 {
    return "Next year, the families have equal shares."
  }

  "Next year, the most pots go to {names}."
}

fn pots_of(family: Family, planned: [Family]) -> Int { planned.count(other => other == family) }

pub view HarvestPanel() {
  live seeds = play.garden.seed_count()
  live year = play.garden.year()
  live grown = play.garden.balcony.vines.map(vine => vine.genes.family)
  live planned = play.garden.planned_seeds()

  // The button is at the foot of a long page, far below the wall on a phone.
  fn sow() {
    play.replant()
    Window.scroll("html", 0, 0)
  }

  <section class="harvest" aria-label="Harvest">
    if @seeds == 0 {
      <h2>"No seeds this year"</h2>
      <p>
        "No flower ripened in the sun. Your trellis stays up, so try again and build it higher."
      </p>
    } else {
      <h2>"A harvest of {@seeds.with_noun("seed", "seeds")}"</h2>
      <Yields rows={yields(play.garden.balcony.vines)}/>
      <div class="part"><h3>"Spare seeds"</h3><Spares/></div>
    }
    <div class="part"><h3>"The tin"</h3><TinAtHarvest planned={@planned}/></div>
    <div class="part"><h3>"The plan"</h3><PlannedPots seeds={@planned}/></div>
    if @seeds > 0 {
      <p class="verdict" aria-live="polite">
        {verdict(@grown, @planned.map(seed => seed.genes.family))}
      </p>
      <p class="muted">
        "Each seed takes after its parent. The trellis stays, but the street's shadow will change."
      </p>
    }
    <button on.click={play.revise(:start_again)}>
      <Icon name={icons.rotate_ccw}/>"Start the plan again"
    </button>
    <button class="primary" on.click={sow()}>
      if @seeds == 0 {
        "Try year {@year} again"
      } else {
        <Icon name={icons.sprout}/>
        "Sow year {@year + 1}"
      }
    </button>
  </section>
}

view Yields(rows: List<Yield>) {
  live columns = [
    column("family", "Vine", sortable: false),
    column("seeds", "Seeds", sortable: false, numeric: true),
    column("pots_won", "Pots won", sortable: false, numeric: true),
  ]
  live table = data_table.table(rows, row => "{row.pot}", @columns)

  <data_table.Table table={@table} label="Seeds by vine" cards={false}>
    view cell(row, field) {
      if field == "family" {
        <span class="named">
          <FlowerIcon family={row.family}/>"{row.pot + 1} {row.family.label}"
        </span>
      } else {
        {@table.cell_text(row, field)}
      }
    }
  </data_table.Table>
}
