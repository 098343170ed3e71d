// The notebook, where the player says who each fish at the surface is.
import icons { Icon }
import widgets/dialog
import widgets/shortcuts { KeyCaps }
import ../game
import ../rules/notebook { Riser }
import ../wording { letter }
import ./presses { OnceButton }
import ./sketch { Sketch, fish_shown, is_long }

pub view Notebook() {
  live pinches = game.survey.pond.feedings.size

  <header class="calls">
    <div class="progress">
      <h2>"Pinch {game.survey.pinches_thrown} of {@pinches}"</h2>
      <div class="flakes" aria-hidden="true">
        for pinch in 0..@pinches { <i class.thrown={pinch < game.survey.pinches_thrown}></i> }
      </div>
    </div>
    <div class="risers" role="group" aria-label="Fish at the surface">
      for slot, riser in game.notebook.risers key slot { <RiserButton slot={slot} riser={riser}/> }
    </div>
    <div class="prompt">
      <p role="status">{prompt()}</p>
      <OnceButton
        class.primary={not game.survey.can_move_on()}
        counts_every_click={game.notebook.visits.is_empty()}
        on.press={game.call_new()}
      >
        <Icon name={icons.plus}/>
        "New fish"
      </OnceButton>
    </div>
  </header>
  <div class="leaves">
    <Pages/>
    if game.notebook.visits.is_empty() {
      <p class="hint">
        "Each new fish gets a name and a page here, so that you can look for it later."
      </p>
    }
  </div>
  <p class="keys">
    <KeyCaps keys="a"/>
    <KeyCaps keys="b"/>
    <KeyCaps keys="c"/>
    " pick a fish"
    <KeyCaps keys="n"/>
    " new"
    <KeyCaps keys="r"/>
    " rename"
    <KeyCaps keys="t"/>
    " throw"
  </p>
  <footer class="crowded">
    <button class="ghost" on.click={await leave()}>"Leave"</button>
    <button
      aria-haspopup="dialog"
      disabled={game.selected_page is none}
      on.click={game.start_renaming_selected()}
    >
      "Rename"
    </button>
    <OnceButton
      class.primary={game.survey.can_move_on()}
      disabled={not game.survey.can_move_on()}
      on.press={game.move_on()}
    >
      if game.survey.pinches_left() > 0 { "Throw the next pinch" } else { "Make your estimate" }
    </OnceButton>
  </footer>
}

fn leave() {
  is_sure = await dialog.confirm(
    "Leave this pond?",
    detail: "You’ll lose your notebook, and won’t learn how many fish there were.",
    accept: "Leave it",
    decline: "Keep counting",
  )
  if is_sure { game.leave_for(game.survey.pond.site) }
}

fn prompt() -> Text {
  if game.survey.can_move_on() { return "All called. Pick a letter to change your mind." }
  fish = "fish {letter(game.selected)}"
  if game.notebook.visits.is_empty() { return "It’s the first pinch, so {fish} must be new." }
  "Is {fish} new, or one of those below?"
}

view RiserButton(slot: Int, riser: Riser) {
  // The button that threw the pinch has just been disabled, so the first fish takes the focus.
  live is_first_up = slot == 0 and game.notebook.risers.all(other => other.page is none)

  <button
    class="plain riser"
    aria-pressed={slot == game.selected}
    autofocus={@is_first_up}
    on.click={game.select(slot)}
  >
    <b class="letter">{letter(slot)}</b>
    if riser.page is some(page) {
      <span class="called" class.long={is_long(page)}>
        {game.notebook.name_of(page)}
        <small>
          if page == game.notebook.new_page(slot) { "new" } else { "returning" }
        </small>
      </span>
    } else {
      <span class="called muted">"Who?"</span>
    }
    <span class="sr-only">{game.survey.pond.fish[riser.fish].description()}</span>
  </button>
}

view Pages() {
  <div class="pages">
    for page in game.notebook.pages() key page {
      <OnceButton class="plain page known" on.press={game.call(page)}>
        <Sketch fish={fish_shown(page)} page={page}/>
      </OnceButton>
    }
    for slot, riser in game.notebook.risers key slot {
      if riser.page == game.notebook.new_page(slot) {
        <div class="page fresh">
          <Sketch fish={riser.fish} page={game.notebook.new_page(slot)}/>
        </div>
      }
    }
  </div>
}
