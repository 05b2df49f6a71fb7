import widgets/toasts
import widgets/tooltips
import ./daybar { DayBar }
import ./stage { Stage }
import ./toolbar { Toolbar }

view Page() {
  <main class="light game">
    <header>
      <h1>"Climbers on a String"</h1>
      <DayBar/>
    </header>
    <div class="workspace">
      <Stage/>
      <Toolbar/>
    </div>
    <toasts.ToastList/>
    <tooltips.Tooltips/>
  </main>
}
