import json

pub fn restored(survey: Survey) -> Survey? {
  json.try_decode<Progress>(json.encode(progress_of(survey)))?.resume()
}

test "a game comes back as it was after every move" (
  number: PondNumber,
  choices: List<u8>,
  guess: Guess,
) {
  var survey = Survey(Pond(:courtyard, number)), moves = 0
  expect restored(survey) == survey
  while survey.move_on() {
    while survey.notebook.first_uncalled() is some(slot) {
      expect restored(survey) == survey
      page = survey.notebook.pages().get((choices.get(moves) else 99) % 100)
      survey.call(slot, page else survey.notebook.new_page(slot))
      moves += 1
    }

    expect restored(survey) == survey
  }

  survey.clear(guess)
  expect survey.stage == :cleared(guess) and restored(survey) == survey
}

test "a save that skips a call stops at that feeding" {
  damaged = Progress {
    site: :courtyard,
    number: 3,
    times_moved_on: 1_000_000_000,
    calls: [0, 77, 2],
    guess: 5,
  }

  survey = damaged.resume()
  expect survey.stage == :feeding
    and survey.pinches_thrown == 1
    and survey.notebook.first_uncalled() == 1
}

// This text is in the first version's format, so leave it as it is.
test "a finished game that was saved earlier keeps its calls and its guess" {
  text = `{"site":"courtyard","number":3,"times_moved_on":6,`
    + `"names":[0,1,2,3,0,2,6,2,8,2,10,6,2,0],"guess":9}`
  survey = json.decode<Progress>(text).resume()
  expect survey.stage == :cleared(9)
  expect survey.notebook.visits.map(visit => visit.fish)
    == [4, 5, 0, 5, 4, 0, 2, 0, 7, 0, 5, 2, 0, 3]
  expect survey.notebook.visits.map(visit => visit.page)
    == [0, 1, 2, 3, 0, 2, 6, 2, 8, 2, 10, 6, 2, 0]
}

// The muddled calls of the test above, at the guess.
fn muddled_save(corrections: Str) -> Survey {
  text = `{"site":"courtyard","number":3,"times_moved_on":6,`
    + `"names":[0,1,2,3,0,2,6,2,8,2,10,6,2,0],"corrections":[`
    + corrections
    + `]}`
  json.decode<Progress>(text).resume()
}

// This text is in the format of the first version that had corrections, so leave it as it is.
test "a save keeps its corrections, their pages and what Undo can take back" {
  var survey = muddled_save(`{"join":[10,3]},{"move_to_new":0},{"move":[4,4]},{"move_to_new":12}`)
  expect survey.notebook.visits.map(visit => visit.page)
    == [4, 1, 2, 3, 4, 2, 6, 2, 8, 2, 3, 6, 12, 0]
  for _ in 0..4 { expect restored(survey) == survey and survey.undo() }
  expect survey == muddled_save("")
}

test "a save with a correction that can't be made stops before it" {
  for damaged in [`{"join":[0,1]}`, `{"move":[99,0]}`, `{"move_to_new":-1}`] {
    expect muddled_save(`{"join":[10,3]},` + damaged + `,{"join":[1,3]}`)
      == muddled_save(`{"join":[10,3]}`)
  }
}

// This text is in the format of the first version that had renames, so leave it as it is.
test "a save keeps the feeding's names, even swapped ones, and each rename in its turn" {
  text = `{"site":"courtyard","number":3,"times_moved_on":6,`
    + `"names":[0,1,2,3,0,2,6,2,8,2,10,6,2,0],"titles":[[0,"Noodle"],[1,"Biscuit"]],`
    + `"corrections":[[10,"Spot"],{"join":[10,3]},[3,"Spot"]]}`
  var survey = json.decode<Progress>(text).resume()
  var shown = List<Text>()
  loop {
    expect restored(survey) == survey
    shown.push(survey.notebook.pages().map(page => survey.notebook.name_of(page)).join(" "))
    if not survey.undo() { break }
  }

  expect shown == [
    "Noodle Biscuit Miso Spot Yoyo Greta",
    "Noodle Biscuit Miso Edna Yoyo Greta",
    "Noodle Biscuit Miso Edna Yoyo Greta Spot",
    "Noodle Biscuit Miso Edna Yoyo Greta Otto",
  ]
}

test "a save with a name that can't be given keeps its calls, under the game's names" {
  whole = progress_of(muddled_save(""))
  (page, name) = each((0, ""), (0, "Marmalade 2"), (0, "Miso"), (99, "Spot"))
  expect Progress { ..whole, names: Map.of_pairs([(page, name)]) }.resume() == whole.resume()
  expect Progress { ..whole, changes: [:rename((page, name))] }.resume() == whole.resume()
}
