import ./game
import ./views/notebook { Notebook }
import ./views/pool { Pool }
import ./views/welcome { Welcome }

view Page() {
  <main class="game light">
    <div class="pool">
      <Pool/>
      <header><h1>"How Many Goldfish"</h1></header>
    </div>
    <div class="notebook">
      if game.survey.pinches_thrown == 0 { <Welcome/> } else { <Notebook/> }
    </div>
  </main>
}
