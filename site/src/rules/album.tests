// Each feeding lists its risers as (fish, page).
fn visits_of(feedings: List<List<(Int, PageNumber)>>) -> List<Visit> {
  var visits = List<Visit>()
  for pinch, risers in feedings {
    for (fish, page) in risers { visits.push(Visit { pinch, fish, page }) }
  }

  visits
}

test "perfect calls leave nothing to show, and the two estimates agree" {
  album = Album(visits_of([[(7, 0), (8, 1), (9, 2)], [(8, 1), (9, 2), (4, 5)]]))
  expect album.splits.is_empty() and album.merges.is_empty()
  expect album.perfect.best == 4 and album.by_notebook == album.perfect
}

test "a fish that's taken for a newcomer is counted twice, which inflates the notebook" {
  album = Album(visits_of([[(7, 0), (8, 1), (9, 2)], [(8, 3), (9, 2), (4, 5)]]))
  expect album.splits == [Split { fish: 8, pages: [1, 3] }] and album.merges.is_empty()
  expect album.perfect.best == 4 and album.by_notebook.best == 8
}

test "a newcomer that's taken for a regular is merged with it, which shrinks the notebook" {
  album = Album(visits_of([[(7, 0), (8, 1), (9, 2)], [(8, 1), (9, 2), (4, 0)]]))
  expect album.merges == [Merge { page: 0, fish: [7, 4] }] and album.splits.is_empty()
  expect album.perfect.best == 4 and album.by_notebook.best == 3
}

test "swapping two regulars splits and merges both, though the counts come out the same" {
  album = Album(visits_of([[(7, 0), (8, 1)], [(7, 1), (8, 0)]]))
  expect album.splits == [Split { fish: 7, pages: [0, 1] }, Split { fish: 8, pages: [1, 0] }]
  expect album.merges == [Merge { page: 0, fish: [7, 8] }, Merge { page: 1, fish: [8, 7] }]
  expect album.by_notebook == album.perfect
}

test "visits are grouped by their pinch" {
  visits = visits_of([[(7, 0), (8, 1)], [(8, 1), (9, 3), (4, 4)], [(4, 4), (7, 6)]])
  expect true_feedings(visits) == [[7, 8], [8, 9, 4], [4, 7]]
}

test "the player's calls have no bearing on the perfect estimate" (calls: [(u8, u8)]) {
  var called = List<Visit>()
  for place, (fish, page) in calls {
    called.push(Visit { pinch: place / 2, fish: place % 2 * 10 + fish % 5, page })
  }

  lumped = called.map(visit => Visit { ..visit, page: 0 })
  expect Album(called).perfect == Album(lumped).perfect
}
