// Each feeding lists the pages that its risers were given.
fn notebook(feedings: List<List<PageNumber>>) -> List<Visit> {
  var visits = List<Visit>()
  for pinch, pages in feedings {
    for page in pages { visits.push(Visit { pinch, fish: visits.size, page }) }
  }

  visits
}

test "a join keeps the page with the earlier first visit, either way round" {
  before = notebook([[2, 1], [0, 1]])
  for correction in [Correction.join(0, 2), :join(2, 0)] {
    expect corrected(before, correction) == notebook([[2, 1], [2, 1]])
  }
}

test "a page keeps its number when its first visit leaves, or an earlier one arrives" {
  expect corrected(notebook([[0, 1], [2, 1], [0, 1]]), :move(0, 2))
    == notebook([[2, 1], [2, 1], [0, 1]])
  expect corrected(notebook([[0, 1], [2, 1]]), :move(0, 2)) == notebook([[2, 1], [2, 1]])
}

test "a new page is numbered as if its visit had been called new, unless that number is taken" {
  before = notebook([[0, 1], [0, 1]])
  expect corrected(before, :move_to_new(3)) == notebook([[0, 1], [0, 3]])
  expect corrected(before, :move_to_new(0)) == notebook([[2, 1], [0, 1]])
}

test "a refusal names the earliest pinch at which two visits would share a page" {
  before = notebook([[0, 1], [2, 1], [2, 0], [0, 2]])
  expect corrected(before, :join(2, 0)) fails Refusal.rose_together(2)
  expect corrected(before, :move(7, 0)) fails Refusal.rose_together(3)
}

test "a correction that would do nothing, or names what isn't there, is meaningless" {
  for correction in [
    Correction.join(1, 1), :join(0, 3), :join(-1, 0), :move(0, 0), :move(0, 3), :move(4, 0),
    :move(-1, 0), :move_to_new(0), :move_to_new(4), :move_to_new(-1),
  ] {
    expect corrected(notebook([[0, 1], [2, 1]]), correction) fails Refusal.meaningless
  }
}
