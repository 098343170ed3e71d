// Each feeding lists its risers as (fish, name).
fn visits_of(feedings: List<List<(Int, Name)>>) -> List<Visit> {
  var visits = List<Visit>()
  for pinch, risers in feedings {
    for (fish, name) in risers { visits.push(Visit { pinch, fish, name }) }
  }

  visits
}

test "perfect calls leave nothing to show, and the two estimates agree" {
  album = Album(visits_of([[(7, 0), (8, 1), (9, 2)], [(8, 1), (9, 2), (4, 5)]]))
  expect album.splits.is_empty() and album.merges.is_empty()
  expect album.perfect.best == 4 and album.notebook == album.perfect
}

test "a fish that's taken for a newcomer is counted twice, which inflates the notebook" {
  album = Album(visits_of([[(7, 0), (8, 1), (9, 2)], [(8, 3), (9, 2), (4, 5)]]))
  expect album.splits == [Split { fish: 8, names: [1, 3] }] and album.merges.is_empty()
  expect album.perfect.best == 4 and album.notebook.best == 8
}

test "a newcomer that's taken for a regular is merged with it, which shrinks the notebook" {
  album = Album(visits_of([[(7, 0), (8, 1), (9, 2)], [(8, 1), (9, 2), (4, 0)]]))
  expect album.merges == [Merge { name: 0, fish: [7, 4] }] and album.splits.is_empty()
  expect album.perfect.best == 4 and album.notebook.best == 3
}

test "swapping two regulars splits and merges both, though the counts come out the same" {
  album = Album(visits_of([[(7, 0), (8, 1)], [(7, 1), (8, 0)]]))
  expect album.splits == [Split { fish: 7, names: [0, 1] }, Split { fish: 8, names: [1, 0] }]
  expect album.merges == [Merge { name: 0, fish: [7, 8] }, Merge { name: 1, fish: [8, 7] }]
  expect album.notebook == album.perfect
}

test "visits are grouped by their pinch" {
  visits = visits_of([[(7, 0), (8, 1)], [(8, 1), (9, 3), (4, 4)], [(4, 4), (7, 6)]])
  expect true_feedings(visits) == [[7, 8], [8, 9, 4], [4, 7]]
}

test "the player's calls have no bearing on the perfect estimate" (calls: [(u8, u8)]) {
  var called = List<Visit>()
  for place, (fish, name) in calls {
    called.push(Visit { pinch: place / 2, fish: place % 2 * 10 + fish % 5, name })
  }

  unnamed = called.map(visit => Visit { ..visit, name: 0 })
  expect Album(called).perfect == Album(unnamed).perfect
}
