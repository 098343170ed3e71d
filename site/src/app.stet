import widgets/dialog
import widgets/shortcuts
import widgets/toasts
import ./game
import ./keys
import ./views/guess { GuessForm }
import ./views/notebook { Notebook }
import ./views/pool { Pool }
import ./views/presses { ignore_if_held }
import ./views/rename { RenameForm }
import ./views/verdict { Verdict }
import ./views/welcome { Welcome }

view Page() {
  var listener = shortcuts.Listener()

  fn press(key: KeyEvent) {
    is_held = ignore_if_held(key)
    if @listener.press(key, keys.commands()) is some(move) and not is_held { keys.play(move) }
  }

  <main class="game light" on.keydown={press(event)}>
    <div class="pool">
      <Pool/>
      <header>
        <h1>"How Many Goldfish"</h1>
        <p>"{game.survey.pond.site.title} no. {game.survey.pond.number}"</p>
      </header>
      if game.survey.pinches_thrown == 0 {
        <p class="invitation">"Touch the water to feed them"</p>
      }
    </div>
    <div class="notebook">
      match game.survey.stage {
        :feeding if game.survey.pinches_thrown == 0 => <Welcome/>
        :feeding => <Notebook/>
        :guessing => <GuessForm/>
        :cleared(guess) => <Verdict guess={guess}/>
      }
      if game.renaming is some(page) { <RenameForm page={page}/> }
    </div>
    <dialog.ConfirmDialog/>
    <toasts.ToastList/>
  </main>
}
