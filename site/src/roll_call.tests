import ./rules/pond { Pond }

test "the roll has those that rose in order, and then those that didn't" {
  var survey = Survey(Pond(:courtyard, 3))
  while survey.move_on() {
    for slot in 0..survey.notebook.risers.size { survey.call(slot, survey.notebook.new_page(slot)) }
  }

  expect roll_call(survey).map(resident => resident.fish) == [4, 5, 0, 2, 7, 3, 1, 6]
  expect roll_call(survey).map(resident => resident.label()) == [
    "Biscuit ×2", "Noodle ×3", "Miso ×5", "Yoyo ×2", "Greta", "Bubbles", "never rose", "never rose",
  ]
}

// Fish 2 comes to the third and fifth pinches, and is taken for Biscuit and then for Noodle.
test "a fish that only ever had other fish's names isn't listed as one of them" {
  var survey = Survey(Pond(:courtyard, 3))
  for calls in [[0, 1, 2].list(), [1, 0, 2], [0, 2, 8], [2, 1], [1, 2, 13]] {
    survey.move_on()
    for slot, page in calls { expect survey.call(slot, page) }
  }

  survey.move_on()
  expect roll_call(survey).map(resident => resident.label())
    == ["Biscuit", "Noodle", "Miso", "not Biscuit", "Greta", "Bubbles", "never rose", "never rose"]
}
