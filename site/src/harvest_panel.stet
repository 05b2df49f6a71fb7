// What the season came to, and what it leaves for the next.
import fields
import icons { Icon }
import extra/data_table { column }
import ./flower_icon { FlowerIcon }
import ./play
import ./rules/genes { Family }
import ./rules/harvest
import ./rules/vine { Vine }
import ./rules/wall
import ./wording

pub data Yield { pot: Int, family: Family, seeds: Int, pots_won: Int }
pub Yield is fields.Fields

fn yields(vines: [Vine]) -> List<Yield> {
  won = harvest.pots_won(vines)
  rows = List.filled_by(vines.size, i => Yield {
    pot: vines[i].pot,
    family: vines[i].genes.family,
    seeds: vines[i].seed_count(),
    pots_won: won[i],
  })

  rows.sorted_by(row => -row.seeds)
}

fn pots_of(family: Family, rows: [Yield]) -> Int {
  rows.filter(row => row.family == family).sum(row => row.pots_won)
}

fn verdict(rows: [Yield]) -> Text {
  most = Family.all.map(family => pots_of(family, rows)).max() else 0
  leaders = Family.all.filter(family => pots_of(family, rows) == most)
  names = wording.listed(leaders.map(family => "the {family.label.lower_ascii()}"))
  if most == wall.pot_count { return "The whole balcony belongs to {names}." }
  if rows.all(row => leaders.has(row.family)) and leaders.size > 1 {
    return "Next year, the families have equal shares."
  }

  "Next year, the most pots go to {names}."
}

pub view HarvestPanel() {
  live seeds = play.garden.seed_count()
  live year = play.garden.year()

  <section class="harvest" aria-label="Harvest">
    if @seeds == 0 {
      <h2>"No seeds this year"</h2>
      <p>
        "No flower ripened in the sun. Your trellis stays up, so try again and build it higher."
      </p>
      <button class="primary" on.click={play.replant()}>"Try year {@year} again"</button>
    } else {
      <h2>"A harvest of {@seeds.with_noun("seed", "seeds")}"</h2>
      <Yields rows={yields(play.garden.balcony.vines)}/>
      <p class="muted">
        "Each seed takes after its parent. The trellis stays, but the street's shadow will change."
      </p>
      <button class="primary" on.click={play.replant()}>
        <Icon name={icons.sprout}/>"Sow year {@year + 1}"
      </button>
    }
  </section>
}

view Yields(rows: List<Yield>) {
  live columns = [
    column("family", "Vine", sortable: false),
    column("seeds", "Seeds", sortable: false, numeric: true),
    column("pots_won", "Pots won", sortable: false, numeric: true),
  ]
  live table = data_table.table(rows, row => "{row.pot}", @columns)

  <p class="verdict">{verdict(rows)}</p>
  <data_table.Table table={@table} label="Seeds by vine" cards={false}>
    view cell(row, field) {
      if field == "family" {
        <span class="named">
          <FlowerIcon family={row.family}/>"{row.pot + 1} {row.family.label}"
        </span>
      } else {
        {@table.cell_text(row, field)}
      }
    }
  </data_table.Table>
}
