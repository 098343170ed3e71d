// The state of the page, and the moves that change it.
import router
import ./art/scene { Scene }
import ./art/vector { Vector }
import ./names { pet_name }
import ./roll_call { roll_call }
import ./rules/album { Album }
import ./rules/pond { Pond, PondNumber, Site, ponds_at_a_site }
import ./rules/survey { Guess, Name, Survey }

pub var survey = Survey(pond_in_address())
pub var scene = Scene {}

// The slot of the riser that the next call is about.
pub var selected = 0

pub live album = Album(@survey.sightings)
pub live residents = roll_call(@survey)

pub fn name_text(name: Name) -> Text { pet_name(@survey.pond, name) }

// A link names a pond by its site and number. Whatever it leaves out or garbles is chosen for it.
fn pond_in_address() -> Pond {
  site = Site.from_name(router.query("site") else "") else :courtyard
  Pond(site, number_in_address() else random_number())
}

fn number_in_address() -> PondNumber? { PondNumber.of(try (try router.query("pond")).to_int()) }

fn random_number() -> PondNumber { 1 + Random.below(ponds_at_a_site) }

// Ends the feeding, and throws the next pinch at this spot if there's one left.
pub fn move_on(spot: Vector = Vector {}) {
  if not @survey.move_on() { return }
  @selected = 0
  @scene.send_down()
  if @survey.stage == :feeding {
    @scene.raise(@survey.pinches_thrown, @survey.risers.map(riser => riser.fish), spot)
  }
}

pub fn select(slot: Int) {
  if 0 <= slot < @survey.risers.size { @selected = slot }
}

pub fn call(name: Name) {
  if @survey.call(@selected, name) { @selected = @survey.first_uncalled() else @selected }
}

pub fn call_new() { call(@survey.new_name(@selected)) }

// A touch near the feeding picks out a fish, and one on open water throws the next pinch.
pub fn touch_water(spot: Vector) {
  if @scene.slot_near(spot) is some(slot) { select(slot) } else { move_on(spot: spot) }
}

pub fn clear_water(guess: Guess) {
  if @survey.clear(guess) { @scene.begin_clearing() }
}

// Leaves this pond for a fresh one.
pub fn visit(site: Site) {
  @survey = Survey(Pond(site, random_number()))
  @selected = 0
  @scene.cloud_over()

  // The address may name the pond that was just left.
  router.replace("/")
}

pub fn advance_scene(seconds: F64, extent: Vector, is_still: Bool) {
  @scene.extent = extent
  @scene.is_still = is_still
  @scene.advance(seconds)
}
