// The state of the page, and the moves that change it.
import router
import storage
import widgets/toasts
import ./art/scene { Scene }
import ./art/vector { Vector }
import ./opening {
  address_of, forget, game_at, is_address_damaged, opening_survey, random_number, save,
  saved_game_at,
}
import ./roll_call { roll_call }
import ./rules/album { Album }
import ./rules/corrections { Correction, destination }
import ./rules/notebook { PageNumber }
import ./rules/pond { Pond, Site }
import ./rules/stars { Bests, Star, stars_earned }
import ./rules/survey { Guess, Survey }

pub var survey = opening_survey()
pub var scene = scene_for(@survey)

// The slot of the riser that the next call is about.
pub var selected = @survey.notebook.first_uncalled() else 0

// The page whose visits the player is going over, before the guess.
pub var opened: PageNumber? = none

// The page that the player is typing a name for.
pub var renaming: PageNumber? = none

// Whether the latest save worked.
var is_saved = true

// This is read as the page opens, since a game that's under way then writes over the address.
var was_link_damaged = is_address_damaged()

// The water shows the fish that the notebook is asking about, and stays murky until the guess.
tested claim @scene.fish_up() == @notebook.risers.map(riser => riser.fish)
tested claim (@scene.cleared_at is not none) == (@survey.stage is :cleared(_))

pub live notebook = @survey.notebook
pub live bests = storage.slot("bests", Bests {})
pub live selected_page: PageNumber? = @notebook.risers.get(@selected)?.page
pub live album = Album(@notebook.visits)
pub live residents = roll_call(@survey)

task warn_of_damage {
  if not @was_link_damaged { return }

  // A link may open in a hidden tab, which gets no frame until it's looked at. And a screen reader
  // announces a toast only if it has had time to find the empty list.
  _ = await Window.next_frame()
  await sleep(300ms)
  toasts.show(
    "That link is damaged, so this may not be the pond that you were sent.",
    kind: :warning,
    duration: 12s,
  )
}

task keep_for_reload {
  restart on @survey

  keep()
}

// Back can show a page from the browser's memory, after another has gone on with its game.
task catch_up {
  loop {
    await Window.wait_for(["pageshow"])
    if @is_saved and saved_game_at(@survey.pond) is some(saved) and saved != @survey { show(saved) }
    keep()
  }
}

fn keep() {
  // Once a game is under way, its address leads back to it.
  address = address_of(@survey.pond)
  if @survey.pinches_thrown > 0 and router.url != "{address}" { router.replace(address) }

  was_saved = @is_saved
  @is_saved = save(@survey)
  if was_saved and not @is_saved {
    toasts.show(
      "This browser isn’t saving your game, so a reload would lose it.",
      kind: :warning,
      duration: 10s,
    )
  }
}

// The page opens with everything already settled.
fn scene_for(resumed: Survey) -> Scene {
  var opening = Scene { is_still: true }
  opening.open(resumed)
  opening
}

// Ends the feeding, and throws the next pinch at this spot if there's one left.
pub fn move_on(spot: Vector = Vector {}) {
  if not @survey.move_on() { return }
  @selected = 0
  @scene.follow(@survey, spot)
}

pub fn select(slot: Int) {
  if 0 <= slot < @notebook.risers.size { @selected = slot }
}

pub fn call(page: PageNumber) {
  if @survey.call(@selected, page) { @selected = @notebook.first_uncalled() else @selected }
}

pub fn call_new() { call(@notebook.new_page(@selected)) }

pub fn open_page(page: PageNumber) { @opened = page }

pub fn close_page() { @opened = none }

// Unless it's refused, this closes the page, and gives the focus to the one that the visits went
// to.
pub fn correct(correction: Correction) {
  target = destination(@notebook.visits, correction)
  @survey.correct(correction)
  @opened = none
  if target is some(page) { Window.focus("page-{page}") }
}

pub fn start_renaming(page: PageNumber) { @renaming = page }

// Does nothing until the fish in the light has been called.
pub fn start_renaming_selected() { @renaming = @selected_page }

pub fn stop_renaming() { @renaming = none }

// Unless it's refused, this puts the field away.
pub fn rename(page: PageNumber, typed: Str) {
  @survey.rename(page, typed)
  @renaming = none
}

pub fn undo() { @survey.undo() }

pub fn clear_water(guess: Guess) {
  if not @survey.clear(guess) { return }
  @scene.begin_clearing()
  site = @survey.pond.site
  count = stars_for(guess).size
  @bests.change(it => it.record(site, count))
}

pub fn stars_for(guess: Int) -> List<Star> { stars_earned(@album, @survey.pond.fish.size, guess) }

// Leaves this pond for a fresh one at that site.
pub fn leave_for(site: Site) {
  forget(@survey.pond)
  show(game_at(Pond(site, random_number())))

  // The address may name the pond that was just left.
  router.replace("/")
}

fn show(take game: Survey) {
  @survey = game
  @selected = @notebook.first_uncalled() else 0
  @opened = none
  @renaming = none
  @scene.open(@survey)
}

pub fn advance_scene(seconds: F64, extent: Vector, is_still: Bool) {
  @scene.extent = extent
  @scene.advance(seconds, is_still: is_still)
}
