import random
import ../players { played_naively }
import ./pet_names { pet_name }
import ./pond { PondNumber, Site }
import ./survey { Survey }

// Each feeding lists the pages that its risers were given.
fn visits_on(feedings: List<List<PageNumber>>) -> List<Visit> {
  var visits = List<Visit>()
  for pinch, pages in feedings {
    for page in pages { visits.push(Visit { pinch, fish: visits.size, page }) }
  }

  visits
}

test "a join keeps the page with the earlier first visit, either way round" {
  before = visits_on([[2, 1], [0, 1]])
  for correction in [Correction.join(0, 2), :join(2, 0)] {
    expect corrected(before, correction) == visits_on([[2, 1], [2, 1]])
  }
}

test "a page keeps its number when its first visit leaves, or an earlier one arrives" {
  expect corrected(visits_on([[0, 1], [2, 1], [0, 1]]), :move(0, 2))
    == visits_on([[2, 1], [2, 1], [0, 1]])
  expect corrected(visits_on([[0, 1], [2, 1]]), :move(0, 2)) == visits_on([[2, 1], [2, 1]])
}

test "a new page is numbered as if its visit had been called new, unless that number is taken" {
  before = visits_on([[0, 1], [0, 1]])
  expect corrected(before, :move_to_new(3)) == visits_on([[0, 1], [0, 3]])
  expect corrected(before, :move_to_new(0)) == visits_on([[2, 1], [0, 1]])
}

test "a refusal names the earliest pinch at which two visits would share a page" {
  before = visits_on([[0, 1], [2, 1], [2, 0], [0, 2]])
  expect corrected(before, :join(2, 0)) fails Refusal.rose_together(2)
  expect corrected(before, :move(7, 0)) fails Refusal.rose_together(3)
}

test "a correction that would do nothing, or names what isn't there, is meaningless" {
  for correction in [
    Correction.join(1, 1), :join(0, 3), :join(-1, 0), :move(0, 0), :move(0, 3), :move(4, 0),
    :move(-1, 0), :move_to_new(0), :move_to_new(4), :move_to_new(-1),
  ] {
    expect corrected(visits_on([[0, 1], [2, 1]]), correction) fails Refusal.meaningless
  }
}

// A plain model of the notebook, written from the rules in README.md: a list of pages, each with
// the places of its visits.
data Leaf { page: PageNumber, places: List<Int> }

fn leaves_of(survey: Survey) -> List<Leaf> {
  all = List.filled_by(survey.notebook.visits.size, place => Int(place))
  survey.notebook.pages().map(page => Leaf {
    page: page,
    places: all.filter(place => survey.notebook.visits[place].page == page),
  })
}

fn model_join(take leaves: List<Leaf>, one: Int, other: Int) -> List<Leaf> {
  later = leaves.remove(max(one, other))
  leaves[min(one, other)].places.append(later.places)
  tidied(leaves)
}

fn model_move(take leaves: List<Leaf>, place: Int, to: Int) -> List<Leaf> {
  for edit leaf in leaves { leaf.places.retain(other => other != place) }
  leaves[to].places.push(place)
  tidied(leaves)
}

fn tidied(leaves: [Leaf]) -> List<Leaf> {
  leaves
    .filter(leaf => not leaf.places.is_empty())
    .map(leaf => Leaf { page: leaf.page, places: leaf.places.sorted() })
    .sorted_by(leaf => leaf.places[0])
}

fn shared_pinches(leaves: [Leaf], visits: [notebook.Visit]) -> List<Int> {
  leaves.flat_map(leaf => {
    pinches = leaf.places.map(place => visits[place].pinch)
    pinches.filter(pinch => pinches.count(other => other == pinch) > 1)
  })
}

test "corrections match a plain model, and Undo retraces them exactly" (
  site: Site,
  number: PondNumber,
  seed: u16,
) {
  called = played_naively(Pond(site, number))
  var survey = copy called, earlier = List<Survey>(), rng = random.new(seed)
  for _ in 0..120 {
    if rng.below(6) == 0 and earlier.pop() is some(last) { expect survey.undo() and survey == last }

    before = copy survey
    leaves = leaves_of(before)
    (from, to) = (rng.below(leaves.size), rng.below(leaves.size))
    place = leaves[from].places[rng.below(leaves[from].places.size)]
    if from == to {
      if leaves[from].places.size == 1 { continue }
      survey.correct(:move_to_new(place))
      page = survey.notebook.visits[place].page
      expect leaves.all(leaf => leaf.page != page) and 0 <= page < survey.notebook.visits.size
      expect leaves_of(survey)
        == model_move(leaves + [Leaf { page, places: [] }], place, leaves.size)
    } else {
      (correction, expected) = if rng.below(3) == 0 {
        (Correction.join(leaves[from].page, leaves[to].page), model_join(leaves, from, to))
      } else {
        (Correction.move(place, leaves[to].page), model_move(leaves, place, to))
      }

      if shared_pinches(expected, called.notebook.visits).min() is some(pinch) {
        expect refusal_of(edit survey, correction) == Refusal.rose_together(pinch)
          and survey == before
        continue
      }

      survey.correct(correction)
      expect leaves_of(survey) == expected
    }

    expect survey.notebook.pages().map(page => survey.notebook.fish_on(page))
      == leaves_of(survey).map(leaf => some(survey.notebook.visits[leaf.places[0]].fish))
    expect survey.as_called() == called.notebook
    expect survey.notebook.pages()
      .all(page => survey.notebook.name_of(page) == pet_name(survey.pond, page))
    earlier.push(before)
  }

  for last in reverse earlier { expect survey.undo() and survey == last }
  expect not survey.undo() and survey == called
}

fn refusal_of(edit survey: Survey, correction: Correction) -> Refusal? {
  survey.correct(correction) catch refusal { return refusal }
  none
}
