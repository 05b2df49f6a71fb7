import ./daybar { DayBar }
import ./stage { Stage }

view Page() {
  <main class="light game">
    <header>
      <h1>"Climbers on a String"</h1>
      <DayBar/>
    </header>
    <Stage/>
  </main>
}
