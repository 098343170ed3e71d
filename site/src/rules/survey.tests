import ../players { after_one_feeding, call_the_rest_new, called_as, muddled_calls, played_naively }
import ./pond { PondNumber, Site }

test "the next pinch waits until every fish has been called" {
  var survey = after_one_feeding(Pond(:courtyard, 1))
  survey.call(0, survey.notebook.new_page(0))
  expect not survey.move_on() and survey.pinches_thrown == 2
  expect survey.notebook.first_uncalled() == 1
}

test "giving a page to a second riser takes it from the first" {
  var survey = after_one_feeding(Pond(:courtyard, 1))
  expect survey.call(0, 1) and survey.call(1, 1)
  expect survey.notebook.risers[0].page is none and survey.notebook.risers[1].page == 1
}

test "a riser can't take a page that isn't in the notebook" {
  var survey = after_one_feeding(Pond(:courtyard, 1))
  expect not survey.call(0, survey.notebook.new_page(1))
  expect not survey.call(0, -1) and not survey.call(3, 0)
}

type Step = call_new(slot: u8) | call_known(slot: u8, page: u8) | move_on | guess(Guess)

fn play(edit survey: Survey, step: Step) {
  match step {
    :call_new(slot) => survey.call(slot % 3, survey.notebook.new_page(slot % 3))
    :call_known(slot, page) => survey.call(slot % 3, page % 8)
    :move_on => survey.move_on()
    :guess(guess) => survey.clear(guess)
  }
}

test "however it's played, the record is just what rose" (
  site: Site,
  number: PondNumber,
  steps: List<Step>,
) {
  pond = Pond(site, number)
  var survey = Survey(pond)
  while survey.stage == :feeding {
    for step in steps { play(edit survey, step) }
    call_the_rest_new(edit survey)

    survey.move_on()
  }

  for pinch, feeding in pond.feedings {
    rose = survey.notebook.visits.filter(visit => visit.pinch == pinch)
    expect rose.map(visit => visit.fish) == feeding
    expect Set.of(rose.map(visit => visit.page)).size == feeding.size
  }

  expect survey.notebook.visits.size == pond.feedings.sum(feeding => feeding.size)
  expect survey.notebook.visits.all(visit => survey.notebook.pages().has(visit.page))
}

test "nothing is corrected while feeding, and nothing is corrected or undone in clear water" {
  var feeding = after_one_feeding(Pond(:courtyard, 1))
  call_the_rest_new(edit feeding)

  feeding.move_on()
  expect feeding.correct(:join(0, 3)) fails Refusal.meaningless

  var survey = played_naively(Pond(:courtyard, 1))
  survey.correct(:join(0, 3))
  survey.clear(8)
  expect survey.correct(:move_to_new(3)) fails Refusal.meaningless
  expect not survey.undo() and survey.notebook.visits[3].page == 0
}

// The names in the notebook's order, with those of any new fish that are up.
fn names_of(survey: Survey) -> List<Text> {
  fresh = survey.notebook.risers
    .filter_map(riser => riser.page)
    .filter(page => page >= survey.notebook.visits.size)
  (survey.notebook.pages() + fresh).map(page => survey.notebook.name_of(page))
}

// At the second pinch of courtyard 3, fish A would be new as Edna, and B as Nemo.
test "a name outlasts the same call made again, and goes when its page does" {
  var survey = after_one_feeding(Pond(:courtyard, 3))
  expect survey.rename(3, "Ginger") fails Objection.meaningless
  survey.call(0, 3)
  survey.rename(3, "Ginger")
  survey.call(0, 3)
  expect names_of(survey) == ["Biscuit", "Noodle", "Miso", "Ginger"]
  survey.call(0, 1)
  survey.rename(1, "Ginger")
  survey.call(0, 3)
  expect names_of(survey) == ["Biscuit", "Ginger", "Miso", "Edna"]
}

test "a new page whose pet name the player has taken gets another, and keeps it" {
  var survey = after_one_feeding(Pond(:courtyard, 3))
  survey.rename(0, "edna")
  for slot in 0..2 { survey.call(slot, 3 + slot) }
  expect names_of(survey) == ["edna", "Noodle", "Miso", "Moby", "Nemo"]
  survey.rename(0, "Two-spot")
  expect names_of(survey) == ["Two-spot", "Noodle", "Miso", "Moby", "Nemo"]
}

test "a visit that leaves a renamed page can have the pet name that the page gave up" {
  var survey = called_as(muddled_calls)
  survey.rename(0, "Two-spot")
  survey.correct(:move_to_new(0))
  expect names_of(survey)[..4] == ["Biscuit", "Noodle", "Miso", "Edna"]
  expect names_of(survey)[4] == "Two-spot"
}

test "Undo takes back only a rename at the guess that changed something, and none in clear water" {
  var feeding = after_one_feeding(Pond(:courtyard, 3))
  feeding.rename(0, "Two-spot")
  expect not feeding.undo() and feeding.notebook.name_of(0) == "Two-spot"

  var survey = called_as(muddled_calls)
  survey.rename(10, " Otto ")
  expect not survey.undo()
  survey.rename(10, "Spot")
  survey.clear(8)
  expect survey.rename(10, "Ginger") fails Objection.meaningless
  expect not survey.undo()
    and survey.notebook.name_of(10) == "Spot"
    and survey.times_corrected() == 0
}
