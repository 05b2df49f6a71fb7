// What each pot will get, and the buttons that change it.
import widgets/menus
import ./play
import ./rules/balcony { Seed }
import ./rules/plan
import ./rules/wall { Pot }
import ./seed_list { SeedList, SeedRow }
import ./wording

pub view PlannedPots(seeds: List<Seed>) {
  <SeedList id="plan" aria-label="The plan">
    for pot in wall.pots { <PlannedPot pot={pot} seeds={seeds}/> }
  </SeedList>
}

view PlannedPot(pot: Pot, seeds: List<Seed>) {
  live seed = seeds.first_where(seed => seed.pot == pot)
  live is_marked =
    @seed is some(seed) and plan.has_nothing_to_grip(seed, play.garden.balcony.supports)

  <SeedRow title={wording.planned_pot(pot, seeds)} genes={@seed?.genes}>
    view control() {
      <PotMenu
        text="Swap"
        name="Swap pot {pot + 1} with"
        seeds={seeds}
        except={pot}
        on.choose={play.revise(:swap(pot, value))}
      />
    }
    if @is_marked { <span class="badge warning">"Nothing to grip"</span> }
    if @seed?.is_from_tin == true { <span class="badge primary">{wording.from_tin}</span> }
    if play.garden.plan.from_tin[pot] is some(spare) {
      <button
        class="small"
        aria-label="Take out of pot {pot + 1}"
        on.click={play.revise(:take_out(spare))}
      >
        "Take out"
      </button>
    }
  </SeedRow>
}

// A button that asks for a pot, and says what's planned for each.
pub view PotMenu(text: Str, name: Str, seeds: List<Seed>, except: Pot?, on.choose: Pot) {
  <menus.Menu class="small" aria-label={name}>
    view label() { {text} }
    for pot in wall.pots.filter(pot => pot != except) {
      <menus.MenuItem on.click={on.choose(pot)}>{wording.planned_pot(pot, seeds)}</menus.MenuItem>
    }
  </menus.Menu>
}
