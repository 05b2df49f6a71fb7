import ./stage { Stage }

view Page() {
  <main class="light game">
    <h1>"Climbers on a String"</h1>
    <Stage/>
  </main>
}
