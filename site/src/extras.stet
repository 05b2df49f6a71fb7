// The buttons beside the title, and the dialogs that they open.
import browser
import icons { Icon }
import widgets/dialog
import widgets/menus
import widgets/shortcuts
import ./almanac { Almanac }
import ./commands
import ./effects
import ./help { Help }
import ./picture/scene
import ./play
import ./tin { TinInSeason }
import ./tools

type Reading = almanac | tin | help

pub view Extras() {
  var reading: Reading? = none
  live harvests = play.garden.harvests()

  fn open(chosen: Reading) {
    play.pause()
    @reading = chosen
  }

  <div class="extras">
    <button
      class="icon ghost"
      aria-label="How to play"
      data-tip="How to play"
      on.click={open(:help)}
    >
      <Icon name={icons.circle_question_mark}/>
    </button>
    <button class="icon ghost" aria-label="Almanac" data-tip="Almanac" on.click={open(:almanac)}>
      <Icon name={icons.book_open}/>
    </button>
    <button class="icon ghost" aria-label="Seed tin" data-tip="Seed tin" on.click={open(:tin)}>
      <Icon name={icons.archive}/>
    </button>
    <menus.Menu class="icon ghost" aria-label="More">
      view label() { <Icon name={icons.ellipsis}/> }
      <menus.MenuItem on.click={effects.toggle_sound()}>
        if effects.has_sound { "Turn the sound off" } else { "Turn the sound on" }
      </menus.MenuItem>
      <menus.MenuItem on.click={save_picture()}>"Save a picture"</menus.MenuItem>
      <menus.MenuItem on.click={ask_to_start_over()}>"Start a new balcony"</menus.MenuItem>
    </menus.Menu>
  </div>
  if @reading == :almanac {
    <Leaflet title="Almanac" on.close={@reading = none}><Almanac years={@harvests}/></Leaflet>
  } else if @reading == :tin {
    <Leaflet title="Seed tin" on.close={@reading = none}><TinInSeason/></Leaflet>
  } else if @reading == :help {
    <Leaflet title="How to play" on.close={@reading = none}>
      <Help/>
      <details>
        <summary>"Keys"</summary>
        <p>"On the balcony, the arrows aim, faster with Shift, and Enter stands for a click."</p>
        <shortcuts.Sheet commands={commands.all}/>
      </details>
    </Leaflet>
  }
}

view Leaflet(title: Str, children: view(), on.close) {
  <dialog.Dialog class="leaflet" aria-label={title} on.close={on.close()}>
    <header>
      <h2>{title}</h2>
      <button class="icon ghost" aria-label="Close" on.click={on.close()}>
        <Icon name={icons.x}/>
      </button>
    </header>
    children()
  </dialog.Dialog>
}

action save_picture() {
  skip if running

  canvas = scene.portrait(play.garden) else return
  picture = await canvas.blob("image/png") else return
  Files.download(File([picture], "balcony-year-{play.garden.year()}.png", type: "image/png"))
}

action ask_to_start_over() {
  skip if running

  play.pause()
  detail = "Your vines, your trellis, your tin and your almanac will all be cleared."
  if await dialog.confirm(
    "Start a new balcony?",
    detail: detail,
    accept: "Start over",
    is_destructive: true,
  ) {
    play.start_over()
    tools.cancel()
    tools.choose(:build(:pole))
  }
}
