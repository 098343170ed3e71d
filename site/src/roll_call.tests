import ./rules/pond { Pond }

test "the roll has those that rose in order, and then those that didn't" {
  var survey = Survey(Pond(:courtyard, 3))
  while survey.move_on() {
    for slot in 0..survey.risers.size { survey.call(slot, survey.new_name(slot)) }
  }

  expect roll_call(survey).map(resident => resident.fish) == [4, 5, 0, 2, 7, 3, 1, 6]
  expect roll_call(survey).map(resident => resident.label()) == [
    "Biscuit ×2", "Noodle ×3", "Miso ×5", "Yoyo ×2", "Greta", "Bubbles", "never rose", "never rose",
  ]
}
