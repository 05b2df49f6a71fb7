// The tools under the picture.
import icons { Icon }
import ./play
import ./rules/garden { supports_per_day }
import ./rules/support { Material }
import ./rules/wall
import ./tools

table purpose(material: Material) -> Str {
  :pole   => "For twiners. Tendrils need grip 7."
  :cane   => "The longest, for any vine with grip 4."
  :string => "For tendrils. Twiners need grip 7."
}

fn refit_label(material: Material) -> Text { "Refit as {material.name}" }

// The button keeps room for this, so that nothing moves when the material changes.
const longest_refit_label =
  Material.all.map(refit_label).max_by(label => label.size) else panic("there are materials")

pub view Toolbar() {
  live left = play.garden.supports_left()

  <div class="toolbar">
    <div class="tools" role="group" aria-label="Tool">
      for material in Material.all {
        <button
          aria-pressed={tools.tool == :build(material)}
          data-tip={purpose(material)}
          on.click={tools.choose(:build(material))}
        >
          <span class="sample sample-{material.name}"></span>
          {material.label}
        </button>
      }
      <button
        aria-pressed={tools.tool == :shears}
        data-tip="Take down a support. No stem is cut."
        on.click={tools.choose(:shears)}
      >
        <Icon name={icons.scissors}/>
        "Shears"
      </button>
      <button
        aria-pressed={tools.tool == :refit}
        data-tip="Change a support to the material that you last had in hand."
        on.click={tools.choose(:refit)}
      >
        <Icon name={icons.wrench}/>
        <span class="refit" data-longest={longest_refit_label}>
          {refit_label(tools.last_material)}
        </span>
      </button>
    </div>
    <p class="allowance">"{@left} of {supports_per_day} left today"</p>
    <button class="water" on.click={play.water(wall.pots)}>
      <Icon name={icons.droplets}/>"Water all"
    </button>
  </div>
}
