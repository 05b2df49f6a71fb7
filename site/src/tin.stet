// The spares that a harvest offers, and the tin that keeps them.
import ./planned_pots { PotMenu }
import ./play
import ./rules/balcony { Seed }
import ./rules/harvest { Spare }
import ./rules/plan { tin_size }
import ./seed_list { SeedList, SeedRow }

// A spare keeps its row once it's in the tin, so that the others stay where they are.
pub view Spares() {
  live spares = play.garden.spares()

  if @spares.is_empty() {
    <p class="hint">"No vine has a seed to spare."</p>
  } else {
    <p class="hint">"Any that you don't keep are lost at sowing."</p>
    <SeedList id="spares" aria-label="Spare seeds">
      for spare in @spares key spare.parent {
        <SeedRow title="{spare.parent + 1} {spare.genes.family.label}" genes={spare.genes}>
          view control() {
            if play.garden.plan.has_kept(spare) {
              <span class="badge success">"In the tin"</span>
            } else {
              <button
                class="small"
                aria-label="Keep the spare of pot {spare.parent + 1}"
                on.click={play.revise(:keep(spare))}
              >
                "Keep"
              </button>
            }
          }
        </SeedRow>
      }
    </SeedList>
  }
}

// The tin as it's seen during a season, with nothing to change it by.
pub view TinInSeason() {
  <div class="stack">
    <Fullness/>
    <SeedList id="tin-contents" aria-label="Seeds in the tin">
      for spare in play.garden.plan.tin key (spare.year, spare.parent) {
        <SeedRow title={spare.genes.family.label} genes={spare.genes}>
          view control() { <GoodUntil spare={spare}/> }
        </SeedRow>
      }
    </SeedList>
    <p class="hint">"You can keep, sow or throw out seeds at the harvest, when a season ends."</p>
  </div>
}

view Fullness() {
  live count = play.garden.plan.tin.size

  <p class="hint" aria-live="polite">
    if @count == 0 {
      "The tin is empty. It has room for {tin_size} seeds."
    } else {
      "{@count} of {tin_size} seeds"
    }
  </p>
}

view GoodUntil(spare: Spare) {
  <span class="good-until">"Good until year {spare.good_until()}"</span>
}

// The tin as it's seen at a harvest, when its seeds can be planned or thrown out.
pub view TinAtHarvest(planned: List<Seed>) {
  <Fullness/>
  <SeedList id="tin" aria-label="Seeds in the tin">
    for i, spare in play.garden.plan.tin key (spare.year, spare.parent) {
      <TinSeed spare={spare} name="seed {i + 1}, {spare.genes.family.label}" planned={planned}/>
    }
  </SeedList>
}

view TinSeed(spare: Spare, name: Str, planned: List<Seed>) {
  live pot = play.garden.plan.pot_of(spare)

  <SeedRow title={spare.genes.family.label} genes={spare.genes}>
    view control() {
      <PotMenu
        text="Put in a pot"
        name="Put in a pot: {name}"
        seeds={planned}
        except={@pot}
        on.choose={play.revise(:put(spare, value))}
      />
    }
    <GoodUntil spare={spare}/>
    if @pot is some(pot) { <span class="badge primary">"Pot {pot + 1}"</span> }
    <button class="small" aria-label="Throw out {name}" on.click={play.revise(:throw_out(spare))}>
      "Throw out"
    </button>
  </SeedRow>
}
