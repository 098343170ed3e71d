// The notebook, where the player says who each fish at the surface is.
import icons { Icon }
import unicode
import widgets/dialog
import widgets/shortcuts { KeyCaps }
import ../game
import ../rules/survey { PageNumber, Riser }
import ../wording { letter }
import ./portrait { Portrait }
import ./presses { is_first }

pub view Notebook() {
  live pinches = game.survey.pond.feedings.size

  <header class="calls">
    <div class="progress">
      <h2>"Pinch {game.survey.pinches_thrown} of {@pinches}"</h2>
      <div class="flakes" aria-hidden="true">
        for pinch in 0..@pinches { <i class.thrown={pinch < game.survey.pinches_thrown}></i> }
      </div>
    </div>
    <div class="risers" role="group" aria-label="Fish at the surface">
      for slot, riser in game.survey.risers key slot { <RiserButton slot={slot} riser={riser}/> }
    </div>
    <div class="prompt">
      <p role="status">{prompt()}</p>
      <button class.primary={not game.survey.can_move_on()} on.click={click_new(event)}>
        <Icon name={icons.plus}/>
        "New fish"
      </button>
    </div>
  </header>
  <div class="leaves">
    <Pages/>
    if game.survey.visits.is_empty() {
      <p class="hint">
        "Each new fish gets a name and a page here, so that you can look for it later."
      </p>
    }
  </div>
  <p class="keys">
    <KeyCaps keys="a"/>
    <KeyCaps keys="b"/>
    <KeyCaps keys="c"/>
    " pick a fish"
    <KeyCaps keys="n"/>
    " new"
    <KeyCaps keys="r"/>
    " rename"
    <KeyCaps keys="t"/>
    " throw"
  </p>
  <footer class="crowded">
    <button class="ghost" on.click={await leave()}>"Leave"</button>
    <button
      aria-haspopup="dialog"
      disabled={game.selected_page is none}
      on.click={game.start_renaming_selected()}
    >
      "Rename"
    </button>
    <button
      class.primary={game.survey.can_move_on()}
      disabled={not game.survey.can_move_on()}
      on.click={if is_first(event) { game.move_on() }}
    >
      if game.survey.pinches_left() > 0 { "Throw the next pinch" } else { "Make your estimate" }
    </button>
  </footer>
}

// The second click of a double click would call the next fish new as well. That can't be wrong at
// the first pinch, where a player may well click quickly for each of them.
fn click_new(event: PointerEvent) {
  if event.click_count < 2 or game.survey.visits.is_empty() { game.call_new() }
}

fn leave() {
  is_sure = await dialog.confirm(
    "Leave this pond?",
    detail: "You’ll lose your notebook, and won’t learn how many fish there were.",
    accept: "Leave it",
    decline: "Keep counting",
  )
  if is_sure { game.leave_for(game.survey.pond.site) }
}

fn prompt() -> Text {
  if game.survey.can_move_on() { return "All called. Pick a letter to change your mind." }
  fish = "fish {letter(game.selected)}"
  if game.survey.visits.is_empty() { return "It’s the first pinch, so {fish} must be new." }
  "Is {fish} new, or one of those below?"
}

view RiserButton(slot: Int, riser: Riser) {
  // The button that threw the pinch has just been disabled, so the first fish takes the focus.
  live is_first_up = slot == 0 and game.survey.risers.all(other => other.page is none)

  <button
    class="plain riser"
    aria-pressed={slot == game.selected}
    autofocus={@is_first_up}
    on.click={game.select(slot)}
  >
    <b class="letter">{letter(slot)}</b>
    if riser.page is some(page) {
      <span class="called" class.long={is_long(page)}>
        {game.survey.name_of(page)}
        <small>
          if page == game.survey.new_page(slot) { "new" } else { "returning" }
        </small>
      </span>
    } else {
      <span class="called muted">"Who?"</span>
    }
    <span class="sr-only">{game.survey.pond.fish[riser.fish].description()}</span>
  </button>
}

// None of the game's own names is this long.
fn is_long(page: PageNumber) -> Bool { unicode.grapheme_count(game.survey.name_of(page)) > 7 }

view Pages() {
  <div class="pages">
    for page in game.survey.pages() key page {
      // The second click of a double click would give the same name to the next fish.
      <button class="plain page known" on.click={if event.click_count < 2 { game.call(page) }}>
        <Sketch fish={fish_shown(page)} page={page}/>
      </button>
    }
    for slot, riser in game.survey.risers key slot {
      if riser.page == game.survey.new_page(slot) {
        <div class="page fresh"><Sketch fish={riser.fish} page={game.survey.new_page(slot)}/></div>
      }
    }
  </div>
}

// A fish as this site's notebook draws it.
pub view Likeness(fish: Int) {
  <Portrait
    markings={game.survey.pond.fish[fish]}
    in_pencil={game.survey.pond.site.is_in_pencil()}
  />
}

// A page as it's listed once the feeding is over.
pub view PageSummary(page: PageNumber) {
  <Sketch fish={fish_shown(page)} page={page}/>
  <small>{game.survey.times_seen(page).with_noun("visit", "visits")}</small>
}

fn fish_shown(page: PageNumber) -> Int {
  game.survey.fish_on(page) else panic("a listed page has a visit")
}

view Sketch(fish: Int, page: PageNumber) {
  <Likeness fish={fish}/>
  <b class.long={is_long(page)}>{game.survey.name_of(page)}</b>
  if game.survey.risers.find_where(riser => riser.page == page) is some(slot) {
    <span class="letter">{letter(slot)}</span>
  }
}
