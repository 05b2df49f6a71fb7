// The record of past years, in which the trellis's selecting shows.
import fields
import extra/data_table { column }
import ./flower_icon { FlowerIcon }
import ./rules/garden { PastVine, PastYear }
import ./wording

pub data Entry { year: Int, reach: F64, grip: F64, seeds: Int }
pub Entry is fields.Fields

fn entry(year: Int, past: PastYear) -> Entry {
  count = F64(past.vines.size)
  Entry {
    year,
    reach: F64(past.vines.sum(vine => Int(vine.genes.reach))) / count,
    grip: F64(past.vines.sum(vine => Int(vine.genes.grip))) / count,
    seeds: past.vines.sum(vine => vine.seeds),
  }
}

pub view Almanac(years: List<PastYear>) {
  live entries = List.filled_by(years.size, i => entry(i + 1, years[i]))
  live columns = [
    column("year", "Year"),
    column("vines", "Vines", sortable: false, has_data: false),
    column("reach", "Mean reach", numeric: true),
    column("grip", "Mean grip", numeric: true),
    column("seeds", "Seeds", numeric: true),
  ]
  live table = data_table.table(@entries, row => "{row.year}", @columns)

  <data_table.Table
    table={@table}
    label="Past years"
    empty="Your first harvest goes here as soon as its season ends."
  >
    view cell(row, field) {
      match field {
        "year" => "Year {row.year}"
        "vines" => <Bouquet vines={years[row.year - 1].vines}/>
        "reach" => "{row.reach.to_fixed(0)} cm"
        "grip" => "{row.grip.to_fixed(1)}"
        else => "{@table.cell_text(row, field)}"
      }
    }
  </data_table.Table>
  if @table.page_count > 1 { <data_table.Footer table={@table}/> }
}

// A vine from the tin is ringed, and named below.
view Bouquet(vines: List<PastVine>) {
  live from_tin =
    vines.filter(vine => vine.is_from_tin).map(vine => vine.genes.family.label.lower_ascii())

  <div>
    <span class="bouquet">
      for i, vine in vines key i {
        <span class.ringed={vine.is_from_tin}><FlowerIcon family={vine.genes.family}/></span>
      }
    </span>
    if not @from_tin.is_empty() {
      <small>"{wording.from_tin}: {wording.listed(@from_tin)}"</small>
    }
  </div>
}
