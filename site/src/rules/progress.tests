import json

fn restored(survey: Survey) -> Survey? {
  json.try_decode<Progress>(json.encode(progress_of(survey)))?.resume()
}

test "a game comes back as it was after every move" (
  number: PondNumber,
  choices: List<u8>,
  guess: Guess,
) {
  var survey = Survey(Pond(:courtyard, number)), moves = 0
  expect restored(survey) == survey
  while survey.move_on() {
    while survey.first_uncalled() is some(slot) {
      expect restored(survey) == survey
      page = survey.pages().get((choices.get(moves) else 99) % 100)
      survey.call(slot, page?.name else survey.new_name(slot))
      moves += 1
    }

    expect restored(survey) == survey
  }

  survey.clear(guess)
  expect survey.stage == :cleared(guess) and restored(survey) == survey
}

test "a save that skips a call stops at that feeding" {
  damaged = Progress {
    site: :courtyard,
    number: 3,
    times_moved_on: 1_000_000_000,
    names: [0, 77, 2],
    guess: 5,
  }

  survey = damaged.resume()
  expect survey.stage == :feeding and survey.pinches_thrown == 1 and survey.first_uncalled() == 1
}
