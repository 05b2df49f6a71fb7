// The date, the seeds so far, and the buttons that let a day pass.
import icons { Icon }
import ./play
import ./rules/calendar

pub view DayBar() {
  live year = play.garden.year()
  live day = calendar.day(play.garden.age)
  live seeds = play.garden.seed_count()
  live is_morning = calendar.is_morning(play.garden.age)

  <div class="daybar">
    <div class="date">
      <p>"Year {@year} · Day {@day} of {calendar.days_per_season}"</p>
      <progress aria-label="Season" max={calendar.season_end} value={play.garden.age}></progress>
    </div>
    <p class="seed-total"><Icon name={icons.bean}/>{@seeds.with_noun("seed", "seeds")}</p>
    <button
      class="icon"
      aria-label="Fast"
      data-tip="Days pass three times as fast"
      aria-pressed={play.is_fast}
      on.click={play.toggle_fast()}
    >
      <Icon name={icons.fast_forward}/>
    </button>
    <button class="primary" disabled={play.garden.is_over()} on.click={play.toggle_growing()}>
      if play.is_growing {
        <Icon name={icons.pause}/>
        "Pause"
      } else {
        <Icon name={icons.sun}/>
        if @is_morning { "Grow a day" } else { "Go on" }
      }
    </button>
  </div>
}
