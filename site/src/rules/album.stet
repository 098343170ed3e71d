// Compares what the player called each fish with who it really was. It's given the sightings and
// nothing else, so neither estimate can know about a fish that never rose.
import ./estimate { Estimate, Feedings, estimate }
import ./survey { Name, Sighting, Survey, visits }

// One fish that went by several names. Some or all of them may be other fish's.
pub data Split { key fish: Int, names: List<Name> }

// One name that was given to several fish, which were counted as one.
pub data Merge { key name: Name, fish: List<Int> }

// `perfect` is the estimate if every fish had been recognized, and `notebook` is what the same
// method makes of the player's own calls.
pub data Album { splits: List<Split>, merges: List<Merge>, perfect: Estimate, notebook: Estimate }

pub fn Album.new(sightings: [Sighting]) -> Album {
  // Every fish that got two names is shown, and so is every name that went to two fish.
  claim every a in sightings {
    every b in sightings {
      if a.fish == b.fish and a.name != b.name {
        any split in result.splits { split.fish == a.fish }
      }
    }
  }

  claim every a in sightings {
    every b in sightings {
      if a.name == b.name and a.fish != b.fish {
        any merge in result.merges { merge.name == a.name }
      }
    }
  }

  // Nobody is blamed for a mix-up that they didn't make, or twice for the same one.
  claim every split in result.splits { is_true_split(split, sightings) }
  claim every merge in result.merges { is_true_merge(merge, sightings) }
  claim has_no_repeats(result.splits.map(split => split.fish))
  claim has_no_repeats(result.merges.map(merge => merge.name))

  claim result.perfect == estimate(true_feedings(sightings))
  claim result.perfect.seen == Set.of(sightings.map(sighting => sighting.fish)).size
  claim result.perfect.best >= Set.of(sightings.map(sighting => sighting.fish)).size
  claim result.notebook.seen == Set.of(sightings.map(sighting => sighting.name)).size

  Album {
    splits: find_splits(sightings),
    merges: find_merges(sightings),
    perfect: estimate(true_feedings(sightings)),
    notebook: estimate(by_pinch(sightings, sighting => sighting.name)),
  }
}

// A fish that was counted more than once always has a card to say so.
pub proof fn recounts_are_shown(survey: Survey, earlier: Int, later: Int) {
  require 0 <= earlier < later < survey.pages().size
  require survey.pages()[earlier].fish == survey.pages()[later].fish
  claim any split in Album(survey.sightings).splits { split.fish == survey.pages()[later].fish }
}

// Two players who saw the same visits get the same comparison, whatever they called the fish.
pub proof fn calls_have_no_bearing(mine: [Sighting], yours: [Sighting]) {
  require mine.size == yours.size
  require every number, seen in mine {
    seen.pinch == yours[number].pinch and seen.fish == yours[number].fish
  }

  claim Album(mine).perfect == Album(yours).perfect

  // Both lists fall into the same feedings, which are all that the estimate is given.
  prove identical(mine.map(seen => seen.pinch), yours.map(seen => seen.pinch))
  prove identical(mine.map(seen => seen.fish), yours.map(seen => seen.fish))
}

// However a game was played, its comparison comes from just the visits that the pond sent up.
pub proof fn comparison_is_of_what_rose(survey: Survey) {
  require survey.stage != :feeding
  claim Album(survey.sightings).perfect == estimate(survey.pond.feedings)

  feedings = survey.pond.feedings
  visits_group_into_feedings(feedings, feedings.size)
  spec rose = visits(feedings, feedings.size)
  prove identical(survey.sightings.map(seen => seen.pinch), rose.map(visit => visit.0))
  prove identical(survey.sightings.map(seen => seen.fish), rose.map(visit => visit.1))
}

proof fn visits_group_into_feedings(feedings: [List<Int>], count: Int) {
  require 0 < count <= feedings.size
  require every risers in feedings { 2 <= risers.size <= 3 }

  spec seen = visits(feedings, count)
  claim seen.size > 0 and seen[seen.size - 1].0 == count - 1
  claim grouped(seen.map(visit => visit.0), seen.map(visit => visit.1)) == feedings[..count]

  if count > 1 { visits_group_into_feedings(feedings, count - 1) }
}

spec fn is_true_split(split: Split, sightings: [Sighting]) -> Bool {
  split.names.size > 1
    and has_no_repeats(split.names)
    and (every name: Name {
      split.names.has(name) == was_called(sightings, split.fish, name)
    })
}

spec fn is_true_merge(merge: Merge, sightings: [Sighting]) -> Bool {
  merge.fish.size > 1
    and has_no_repeats(merge.fish)
    and (every fish: Int {
      merge.fish.has(fish) == was_called(sightings, fish, merge.name)
    })
}

fn find_splits(sightings: [Sighting]) -> List<Split> {
  // Every fish that got two names is shown.
  claim every a in sightings {
    every b in sightings {
      if a.fish == b.fish and a.name != b.name {
        any split in result { split.fish == a.fish }
      }
    }
  }

  // Nobody is blamed for a mix-up that they didn't make.
  claim every split in result {
    split.names == names_of(sightings, split.fish) and split.names.size > 1
  }

  claim has_no_repeats(result.map(split => split.fish))

  seen = distinct(sightings.map(sighting => sighting.fish))
  prove every sighting in sightings {
    seen.has(sighting.fish) and names_of(sightings, sighting.fish).has(sighting.name)
  }

  var splits = List<Split>()
  for done, fish in seen {
    invariant every earlier in seen[..done] {
      names_of(sightings, earlier).size <= 1 or (any split in splits { split.fish == earlier })
    }

    invariant every split in splits { seen[..done].has(split.fish) }

    names = names_of(sightings, fish)
    if names.size > 1 { splits.push(Split { fish, names }) }
  }

  splits
}

fn find_merges(sightings: [Sighting]) -> List<Merge> {
  claim every a in sightings {
    every b in sightings {
      if a.name == b.name and a.fish != b.fish {
        any merge in result { merge.name == a.name }
      }
    }
  }

  claim every merge in result {
    merge.fish == fish_called(sightings, merge.name) and merge.fish.size > 1
  }

  claim has_no_repeats(result.map(merge => merge.name))

  names = distinct(sightings.map(sighting => sighting.name))
  prove every sighting in sightings {
    names.has(sighting.name) and fish_called(sightings, sighting.name).has(sighting.fish)
  }

  var merges = List<Merge>()
  for done, name in names {
    invariant every earlier in names[..done] {
      fish_called(sightings, earlier).size <= 1 or (any merge in merges { merge.name == earlier })
    }

    invariant every merge in merges { names[..done].has(merge.name) }

    fish = fish_called(sightings, name)
    if fish.size > 1 { merges.push(Merge { name, fish }) }
  }

  merges
}

spec fn was_called(sightings: [Sighting], fish: Int, name: Name) -> Bool {
  any sighting in sightings { sighting.fish == fish and sighting.name == name }
}

spec fn has_no_repeats(labels: [Int]) -> Bool {
  every later in 0..labels.size {
    every earlier in 0..later { labels[earlier] != labels[later] }
  }
}

// The names that a fish went by, in the order that it got them. It has none if it never rose.
pub fn names_of(sightings: [Sighting], fish: Int) -> List<Name> {
  claim has_no_repeats(result)
  claim every name: Name { result.has(name) == was_called(sightings, fish, name) }

  distinct(sightings.filter(sighting => sighting.fish == fish).map(sighting => sighting.name))
}

fn fish_called(sightings: [Sighting], name: Name) -> List<Int> {
  claim has_no_repeats(result)
  claim every fish: Int { result.has(fish) == was_called(sightings, fish, name) }

  distinct(sightings.filter(sighting => sighting.name == name).map(sighting => sighting.fish))
}

// The feedings as someone who recognized every fish would have written them down.
pub fn true_feedings(sightings: [Sighting]) -> Feedings {
  claim result == grouped(sightings.map(seen => seen.pinch), sightings.map(seen => seen.fish))

  by_pinch(sightings, sighting => sighting.fish)
}

// The labels in order, with a new feeding wherever the pinch changes.
spec fn grouped(pinches: [Int], labels: [Int]) -> List<List<Int>> {
  claim result.size > 0

  last = labels.size - 1
  if last < 0 or pinches.size != labels.size { return [[]] }
  earlier = grouped(pinches[..last], labels[..last])
  if last > 0 and pinches[last] != pinches[last - 1] { return earlier + [[labels[last]]] }
  earlier[..earlier.size - 1] + [earlier[earlier.size - 1] + [labels[last]]]
}

fn by_pinch(sightings: [Sighting], label: pure fn(Sighting) -> Int) -> Feedings {
  claim result.flat_map(risers => risers) == sightings.map(label)
  claim result == grouped(sightings.map(sighting => sighting.pinch), sightings.map(label))

  var feedings = List<List<Int>>(), risers = List<Int>()
  for number, sighting in sightings {
    invariant feedings + [risers]
      == grouped(sightings.map(seen => seen.pinch)[..number], sightings.map(label)[..number])

    if number > 0 and sighting.pinch != sightings[number - 1].pinch {
      feedings.push(replace(edit risers, []))
    }

    risers.push(label(sighting))
  }

  feedings.push(risers)
  feedings
}

fn distinct(labels: [Int]) -> List<Int> {
  claim has_no_repeats(result)
  claim every label: Int { result.has(label) == labels.has(label) }

  var kept = List<Int>()
  for label in labels {
    if not kept.has(label) { kept.push(label) }
  }

  kept
}
