// A card for each vine, with what it inherited and how it's getting on.
import icons { Icon }
import ./flower_icon { FlowerIcon }
import ./play
import ./rules/genes { Genes }
import ./rules/growth { Activity }
import ./rules/wall { Pot }
import ./wording

pub view VineCards() {
  <ul class="vines" aria-label="Vines">
    for vine in play.garden.balcony.vines key vine.pot {
      <VineCard
        pot={vine.pot}
        genes={vine.genes}
        is_from_tin={vine.is_from_tin}
        seeds={vine.seed_count()}
        activity={growth.activity(vine, play.garden.balcony.supports)}
      />
    }
  </ul>
}

view VineCard(pot: Pot, genes: Genes, is_from_tin: Bool, seeds: Int, activity: Activity) {
  live is_dry = play.garden.is_dry(pot)

  <li>
    <FlowerIcon family={genes.family}/>
    <h2><small>"{pot + 1} "</small>{genes.family.label}</h2>
    <span class="seeds" class.ripe={seeds > 0}>{seeds.with_noun("seed", "seeds")}</span>
    <div class="facts">
      if is_from_tin { <span class="badge primary">{wording.from_tin}</span> }
      <p class="traits">"{wording.habit(genes.family.habit)} · reach {genes.reach} cm"</p>
      <p class="grip">"Grip {genes.grip}: {wording.gripped(genes)}"</p>
      <p
        class="doing"
        class.thriving={activity is :climbing(_)}
        class.troubled={@is_dry or activity == :straying}
      >
        if @is_dry { "Dry, and not growing" } else { {wording.activity(activity)} }
      </p>
    </div>
    <button
      class="icon ghost"
      class.needed={@is_dry}
      aria-label="Water pot {pot + 1}"
      data-tip="Water pot {pot + 1}"
      on.click={play.water([pot])}
    >
      <Icon name={icons.droplet}/>
    </button>
  </li>
}
