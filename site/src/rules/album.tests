// Each feeding lists its risers as (fish, name).
fn sightings_of(feedings: List<List<(Int, Name)>>) -> List<Sighting> {
  var sightings = List<Sighting>()
  for pinch, risers in feedings {
    for (fish, name) in risers { sightings.push(Sighting { pinch, fish, name }) }
  }

  sightings
}

test "perfect calls leave nothing to show, and the two estimates agree" {
  album = Album(sightings_of([[(7, 0), (8, 1), (9, 2)], [(8, 1), (9, 2), (4, 5)]]))
  expect album.splits.is_empty() and album.merges.is_empty()
  expect album.perfect.best == 4 and album.notebook == album.perfect
}

test "a fish that's taken for a newcomer is counted twice, which inflates the notebook" {
  album = Album(sightings_of([[(7, 0), (8, 1), (9, 2)], [(8, 3), (9, 2), (4, 5)]]))
  expect album.splits == [Split { fish: 8, names: [1, 3] }] and album.merges.is_empty()
  expect album.perfect.best == 4 and album.notebook.best == 8
}

test "a newcomer that's taken for a regular is merged with it, which shrinks the notebook" {
  album = Album(sightings_of([[(7, 0), (8, 1), (9, 2)], [(8, 1), (9, 2), (4, 0)]]))
  expect album.merges == [Merge { name: 0, fish: [7, 4] }] and album.splits.is_empty()
  expect album.perfect.best == 4 and album.notebook.best == 3
}

test "swapping two regulars splits and merges both, though the counts come out the same" {
  album = Album(sightings_of([[(7, 0), (8, 1)], [(7, 1), (8, 0)]]))
  expect album.splits == [Split { fish: 7, names: [0, 1] }, Split { fish: 8, names: [1, 0] }]
  expect album.merges == [Merge { name: 0, fish: [7, 8] }, Merge { name: 1, fish: [8, 7] }]
  expect album.notebook == album.perfect
}

test "sightings are grouped by their pinch" {
  sightings = sightings_of([[(7, 0), (8, 1)], [(8, 1), (9, 3), (4, 4)], [(4, 4), (7, 6)]])
  expect true_feedings(sightings) == [[7, 8], [8, 9, 4], [4, 7]]
}

test "the player's calls have no bearing on the perfect estimate" (calls: [(u8, u8)]) {
  var called = List<Sighting>()
  for number, (fish, name) in calls {
    called.push(Sighting { pinch: number / 2, fish: number % 2 * 10 + fish % 5, name })
  }

  unnamed = called.map(sighting => Sighting { ..sighting, name: 0 })
  expect Album(called).perfect == Album(unnamed).perfect
}
