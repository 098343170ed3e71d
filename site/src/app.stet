import ./views/pool { Pool }

view Page() {
  <main class="game light">
    <div class="pool">
      <Pool/>
      <header><h1>"How Many Goldfish"</h1></header>
    </div>
    <div class="notebook"></div>
  </main>
}
