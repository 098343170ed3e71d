import ./players { called_as, perfect_calls, played_naively }
import ./rules/pond { Pond }

test "the roll has those that rose in order, and then those that didn't" {
  survey = played_naively(Pond(:courtyard, 3))
  expect roll_call(survey).map(resident => resident.fish) == [4, 5, 0, 2, 7, 3, 1, 6]
  expect roll_call(survey).map(resident => resident.label()) == [
    "Biscuit ×2", "Noodle ×3", "Miso ×5", "Yoyo ×2", "Greta", "Bubbles", "never rose", "never rose",
  ]
}

// Fish 2 comes to the third and fifth pinches, and is taken for Biscuit and then for Noodle.
test "a fish that only ever had other fish's names isn't listed as one of them" {
  var calls = perfect_calls
  calls[1][0] = "Biscuit"
  calls[3][0] = "Noodle"
  survey = called_as(calls)
  expect roll_call(survey).map(resident => resident.label())
    == ["Biscuit", "Noodle", "Miso", "not Biscuit", "Greta", "Bubbles", "never rose", "never rose"]
}
