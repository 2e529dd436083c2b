import ./stage { Stage }

view Page() {
  <main class="game">
    <header class="bar"><h1>"The Stomach Stones"</h1></header>
    <Stage/>
  </main>
}
