import widgets/dialog
import widgets/shortcuts
import widgets/toasts
import widgets/tooltips
import ./advice { Advice }
import ./cards { VineCards }
import ./commands
import ./daybar { DayBar }
import ./extras { Extras }
import ./harvest_panel { HarvestPanel }
import ./play
import ./rules/balcony { Balcony }
import ./stage { Stage }
import ./toolbar { Toolbar }
import ./tools

claim before play.start_over() { dialog.confirm returned true }

// Nothing takes a support down but the end of a press on the wall. Time and sowing never do.
claim never uses Balcony.remove except [tools.release]
claim never uses Balcony.refit except [tools.release]

view Page() {
  var keys = shortcuts.Listener()

  <main
    class="light game"
    on.keydown={if @keys.press(event, commands.all) is some(shortcut) { commands.run(shortcut) }}
  >
    <header>
      <h1>"Climbers on a String"</h1>
      <Extras/>
      <DayBar/>
    </header>
    <div class="workspace">
      <Stage/>
      <Toolbar/>
      <Advice/>
    </div>
    if play.garden.is_over() { <HarvestPanel/> } else { <VineCards/> }
    <dialog.ConfirmDialog/>
    <toasts.ToastList/>
    <tooltips.Tooltips/>
  </main>
}
