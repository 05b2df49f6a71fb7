// The buttons beside the title, and the dialogs that they open.
import icons { Icon }
import widgets/dialog
import ./almanac { Almanac }
import ./play

type Reading = almanac | help

pub view Extras() {
  var reading: Reading? = none
  live past_years = play.garden.past_years

  <div class="extras">
    <button
      class="icon ghost"
      aria-label="Almanac"
      data-tip="Almanac"
      on.click={@reading = :almanac}
    >
      <Icon name={icons.book_open}/>
    </button>
  </div>
  if @reading == :almanac {
    <Leaflet title="Almanac" on.close={@reading = none}><Almanac years={@past_years}/></Leaflet>
  }
}

view Leaflet(title: Str, children: view(), on.close) {
  <dialog.Dialog class="leaflet" aria-label={title} on.close={on.close()}>
    <header>
      <h2>{title}</h2>
      <button class="icon ghost" aria-label="Close" on.click={on.close()}>
        <Icon name={icons.x}/>
      </button>
    </header>
    children()
  </dialog.Dialog>
}
