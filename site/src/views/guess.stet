// After the last pinch, the player goes over the notebook, corrects it and names a number.
import icons { Icon }
import ../game
import ../rules/survey { Guess, largest_guess }
import ./open_page { OpenPage }
import ./presses { OnceButton, Typing }
import ./sketch { PageSummary }

pub view GuessForm() {
  var typed = ""
  var typing = Typing()
  live guess = read_guess(@typed)
  live pages = game.notebook.pages()
  live met_once = @pages.count(page => game.notebook.visit_count(page) == 1)
  live corrections = game.survey.times_corrected()

  // From an empty field, the buttons count up or down from the notebook.
  fn step(change: Int) {
    @typed = "{((@guess else @pages.size) + change).clamp(1, largest_guess)}"
  }

  // If a page goes while it has the focus, Stet gives that to the nearest element round it that
  // hears keys. A tabindex would do too, but would also take the focus at a click on the words.
  <div class="leaves guessing" on.keydown={}>
    <h2>"How many goldfish live here?"</h2>
    <p>
      "Your notebook has "
      <b>"{@pages.size} fish"</b>
      " from {game.notebook.visits.size} sightings, "
      "and you met "<b>"{@met_once}"</b>" of them only once. The more of those there are, the more "
      "are likely to have stayed below."
    </p>
    <form class="guess" on.submit={if @guess is some(guess) { game.clear_water(guess) }}>
      <div class="stepper">
        <button type="button" class="icon" aria-label="One fewer" on.click={step(-1)}>
          <Icon name={icons.minus}/>
        </button>
        <input
          aria-label="Your estimate"
          inputmode="numeric"
          placeholder="?"
          autocomplete="off"
          autofocus
          value={edit @typed}
          on.keydown={@typing.hear(event)}
        />
        <button type="button" class="icon" aria-label="One more" on.click={step(1)}>
          <Icon name={icons.plus}/>
        </button>
      </div>
      <button class="primary" disabled={@guess is none}>"Clear the water"</button>
    </form>
    if @guess is none and not @typed.is_blank() {
      <p class="danger" role="alert">"Enter a whole number from 1 to {largest_guess}."</p>
    }
    <div class="pages">
      for page in @pages key page {
        <button
          id="page-{page}"
          class="plain page"
          aria-haspopup="dialog"
          on.click={game.open_page(page)}
        >
          <PageSummary page={page}/>
        </button>
      }
    </div>
  </div>
  <footer class="corrections">
    <p>
      "Open a page to correct it."
      <small role="status">"{@corrections.with_noun("correction", "corrections")} so far"</small>
    </p>
    // A button that was really disabled would lose the focus at the last Undo.
    <OnceButton aria-disabled={game.survey.revisions.is_empty()} on.press={game.undo()}>
      <Icon name={icons.undo_2}/>
      "Undo"
    </OnceButton>
  </footer>
  if game.opened is some(page) { <OpenPage page={page}/> }
}

fn read_guess(typed: Str) -> Guess? { Guess.of(try typed.trim().to_int()) }
