import ./pond { PondNumber, Site }

fn after_one_feeding() -> Survey {
  var survey = Survey(Pond(:courtyard, 1))
  survey.move_on()
  for slot in 0..survey.risers.size { survey.call(slot, survey.new_name(slot)) }
  survey.move_on()
  survey
}

test "the next pinch waits until every fish has been called" {
  var survey = after_one_feeding()
  survey.call(0, survey.new_name(0))
  expect not survey.move_on() and survey.pinches_thrown == 2
  expect survey.first_uncalled() == 1
}

test "giving a name to a second riser takes it from the first" {
  var survey = after_one_feeding()
  expect survey.call(0, 1) and survey.call(1, 1)
  expect survey.risers[0].name is none and survey.risers[1].name == 1
}

test "a riser can't take a name that isn't in the notebook" {
  var survey = after_one_feeding()
  expect not survey.call(0, survey.new_name(1))
  expect not survey.call(0, -1) and not survey.call(3, 0)
}

type Step = call_new(slot: u8) | call_known(slot: u8, page: u8) | move_on | guess(Guess)

fn play(edit survey: Survey, step: Step) {
  match step {
    :call_new(slot) => survey.call(slot % 3, survey.new_name(slot % 3))
    :call_known(slot, page) => survey.call(slot % 3, page % 8)
    :move_on => survey.move_on()
    :guess(guess) => survey.clear(guess)
  }
}

test "however it's played, the record is just what rose" (
  site: Site,
  number: PondNumber,
  steps: List<Step>,
) {
  pond = Pond(site, number)
  var survey = Survey(pond)
  while survey.stage == :feeding {
    for step in steps { play(edit survey, step) }
    while survey.first_uncalled() is some(slot) { survey.call(slot, survey.new_name(slot)) }
    survey.move_on()
  }

  for pinch, feeding in pond.feedings {
    seen = survey.sightings.filter(sighting => sighting.pinch == pinch)
    expect seen.map(sighting => sighting.fish) == feeding
    expect Set.of(seen.map(sighting => sighting.name)).size == feeding.size
  }

  expect survey.sightings.size == pond.feedings.sum(feeding => feeding.size)
  expect survey.sightings.all(sighting => survey.pages().any(page => page.name == sighting.name))
}
