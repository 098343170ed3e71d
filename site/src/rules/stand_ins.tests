import json
import random { Rng }
import ./corrections { Correction }
import ./pet_names { pet_name, pet_names }
import ./pond { Pond, PondNumber, Site }
import ./progress { progress_of, restored }
import ./survey { Survey }

// Most of these names are ones that another page has given up, or that a stand-in might be given.
fn rename_somehow(edit survey: Survey, edit rng: Rng) {
  page = survey.notebook.names.by_page.keys()[rng.below(survey.notebook.names.by_page.size)]
  pet = pet_name(survey.pond, rng.below(pet_names.size))
  name = ["Old {rng.below(6)}", "FISH {rng.below(4)}", pet][rng.below(3)]
  survey.rename(page, name) catch _ { return }
}

// The game is played with "Old 0" to "Old 5", and these are put in their place in its save.
const once_allowed = ["B", "never rose", "not Miso", "Miso ×2", "\u{2800}", "\u{1}"]

test "a save with names that are now refused loses just those, at each step of Undo" (
  site: Site,
  number: PondNumber,
  seed: u16,
) {
  set_time_limit(3m)
  var survey = Survey(Pond(site, number)), rng = random.new(seed)
  while survey.move_on() {
    for slot in 0..survey.notebook.risers.size {
      survey.call(slot, survey.notebook.new_page(slot))
      rename_somehow(edit survey, edit rng)
    }
  }

  for _ in 0..12 {
    rename_somehow(edit survey, edit rng)
    place = rng.below(survey.notebook.visits.size)
    joined = Correction.join(survey.notebook.visits[place].page, survey.notebook.pages()[0])
    survey.correct([joined, :move_to_new(rng.below(place + 1))][rng.below(2)]) catch _ { continue }
  }

  var text = json.encode(progress_of(survey))
  for place, name in once_allowed { text = text.replace("\"Old {place}\"", json.encode(name)) }
  var opened = json.decode<Progress>(text).resume()
  expect restored(opened) == opened and opened.revisions.size == survey.revisions.size
  loop {
    expect opened.notebook.visits == survey.notebook.visits
    for page, name in survey.notebook.names.by_page {
      if name.starts_with("Old ") {
        expect opened.notebook.name_of(page).starts_with("Fish ")
      } else {
        expect opened.notebook.name_of(page) == name
      }
    }

    if not (survey.undo() and opened.undo()) { break }
  }
}
