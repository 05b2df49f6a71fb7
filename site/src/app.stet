import widgets/dialog
import widgets/shortcuts
import widgets/toasts
import widgets/tooltips
import ./advice
import ./cards { VineCards }
import ./commands
import ./daybar { DayBar }
import ./extras { Extras }
import ./harvest_panel { HarvestPanel }
import ./play
import ./rules/balcony { Balcony }
import ./stage { Stage }
import ./toolbar { Toolbar }
import ./tools

claim before play.start_over() { dialog.confirm returned true }

// Nothing takes a support down but the end of a press on the wall. Time and sowing never do.
claim never uses Balcony.remove except [tools.release]
claim never uses Balcony.refit except [tools.release]

view Page() {
  var keys = shortcuts.Listener()

  <main
    class="light game"
    on.keydown={if @keys.press(event, commands.all) is some(shortcut) { commands.run(shortcut) }}
  >
    <header>
      <h1>"Climbers on a String"</h1>
      <Extras/>
      <DayBar/>
    </header>
    <div class="workspace">
      <Stage/>
      <Toolbar/>
      <div class="advice-room">
        for words in advice.longest { <span>{words}</span> }
        <Advice/>
      </div>
    </div>
    if play.garden.is_over() { <HarvestPanel/> } else { <VineCards/> }
    <dialog.ConfirmDialog/>
    <toasts.ToastList/>
    <tooltips.Tooltips/>
  </main>
}

// While a day passes, this changes too often to be read aloud.
view Advice() {
  <p class="advice" aria-live={if play.is_growing { "off" } else { "polite" }}>
    if tools.draft is some(draft) {
      {advice.for_draft(draft, play.garden.balcony.vines)}
    } else if tools.tool == :shears {
      {advice.for_shears}
    } else if tools.tool == :refit {
      {advice.for_refit(tools.last_material)}
    } else {
      {advice.for_garden(play.garden)}
    }
  </p>
}
