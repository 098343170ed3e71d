// Everything that's moving in the pond. The game never waits for it, so nothing here can change a
// result.
import ../rules/survey { Survey }
import ./easing { ease }
import ./rise { Rise, seconds_to_dive }
import ./vector { Vector }

// `extent` is the distance from the pond's middle to its edges. A still scene is for someone who
// has asked for less motion: its clock is stopped, and each change is shown as already over.
pub data Scene {
  clock: F64 = 0.0,
  extent: Vector = Vector { x: 280.0, y: 280.0 },
  is_still: Bool = false,
  rises: List<Rise> = [],
  first_fed_at: F64? = none,
  cleared_at: F64? = none,
}

// Every change is over by the time that it's this old.
const seconds_to_settle = 20.0

pub fn Scene.advance(edit self, seconds: F64, is_still: Bool = false) {
  // Whatever is under way has to finish before the clock stops.
  if is_still and not @is_still { @clock += seconds_to_settle }
  @is_still = is_still
  if not @is_still { @clock += seconds }
  now = @clock
  @rises.retain(rise => now - (rise.ended else now) < seconds_to_dive)
}

// The feeding whose fish haven't been sent down yet.
pub fn Scene.current_rise(self) -> Rise? { @rises.last_where(rise => rise.ended is none) }

// The pond's numbers for the fish that are up, in the order of their letters.
pub fn Scene.fish_up(self) -> List<Int> { @current_rise()?.fish else [] }

// Sends down any fish that are up, and raises those that the survey is asking about.
pub fn Scene.follow(edit self, survey: Survey, thrown: Vector) {
  claim @fish_up() == survey.notebook.risers.map(riser => riser.fish)
  claim @rises.count(rise => rise.ended is none) <= 1

  start = @start_of_change()
  for edit rise in @rises { rise.ended = rise.ended else start }
  if survey.pinches_thrown > 0 { @first_fed_at = @first_fed_at else start }
  if survey.notebook.risers.is_empty() { return }

  fish = survey.notebook.risers.map(riser => riser.fish)
  @rises.push(Rise { pinch: survey.pinches_thrown, fish, thrown, began: start })
}

// A fish that's still diving would also be in the lineup.
pub fn Scene.begin_clearing(edit self) {
  @rises = []
  @cleared_at = @start_of_change()
}

// Starts over with this game, which may already have fish at the surface, or clear water.
pub fn Scene.open(edit self, survey: Survey) {
  claim @fish_up() == survey.notebook.risers.map(riser => riser.fish)
  claim (@cleared_at is not none) == (survey.stage is :cleared(_))

  @rises = []
  @first_fed_at = none
  @cleared_at = none
  @follow(survey, Vector {})
  if survey.stage is :cleared(_) { @begin_clearing() }
}

// This is 1 while the pond is undisturbed, and falls to 0 at the first pinch.
pub fn Scene.hush(self) -> F64 { 1.0 - ease((@clock - (@first_fed_at else @clock)) / 0.8) }

// This runs from 0 for murky water to 1 for clear.
pub fn Scene.clarity(self) -> F64 { ease((@clock - (@cleared_at else @clock)) / 3.0) }

fn Scene.start_of_change(self) -> F64 {
  if @is_still { @clock - seconds_to_settle } else { @clock }
}
