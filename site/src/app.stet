import ./game
import ./views/guess { GuessForm }
import ./views/notebook { Notebook }
import ./views/pool { Pool }
import ./views/verdict { Verdict }
import ./views/welcome { Welcome }

view Page() {
  <main class="game light">
    <div class="pool">
      <Pool/>
      <header><h1>"How Many Goldfish"</h1></header>
    </div>
    <div class="notebook">
      match game.survey.stage {
        :feeding if game.survey.pinches_thrown == 0 => <Welcome/>
        :feeding => <Notebook/>
        :guessing => <GuessForm/>
        :cleared(guess) => <Verdict guess={guess}/>
      }
    </div>
  </main>
}
