// Compares what the player called each fish with who it really was. It's given the sightings and
// nothing else, so neither estimate can know about a fish that never rose.
import ./estimate { Estimate, Feedings, estimate }
import ./survey { Name, Sighting }

// One fish that went by several names, and so was counted more than once.
pub data Split { key fish: Int, names: List<Name> }

// One name that was given to several fish, which were counted as one.
pub data Merge { key name: Name, fish: List<Int> }

// `perfect` is the estimate if every fish had been recognized, and `notebook` is what the same
// method makes of the player's own calls.
pub data Album { splits: List<Split>, merges: List<Merge>, perfect: Estimate, notebook: Estimate }

pub fn Album.new(sightings: [Sighting]) -> Album {
  claim result.perfect.best >= Set.of(sightings.map(sighting => sighting.fish)).size

  Album {
    splits: find_splits(sightings),
    merges: find_merges(sightings),
    perfect: estimate(true_feedings(sightings)),
    notebook: estimate(by_pinch(sightings, sighting => sighting.name)),
  }
}

fn find_splits(sightings: [Sighting]) -> List<Split> {
  // Every fish that got two names is shown.
  claim every a in sightings {
    every b in sightings {
      if a.fish == b.fish and a.name != b.name {
        any split in result { split.fish == a.fish }
      }
    }
  }

  // Nobody is blamed for a mix-up that they didn't make.
  claim every split in result {
    split.names == names_of(sightings, split.fish) and split.names.size > 1
  }

  seen = distinct(sightings.map(sighting => sighting.fish))
  prove every sighting in sightings {
    seen.has(sighting.fish) and names_of(sightings, sighting.fish).has(sighting.name)
  }

  var splits = List<Split>()
  for done, fish in seen {
    invariant every earlier in seen[..done] {
      names_of(sightings, earlier).size <= 1 or (any split in splits { split.fish == earlier })
    }

    names = names_of(sightings, fish)
    if names.size > 1 { splits.push(Split { fish, names }) }
  }

  splits
}

fn find_merges(sightings: [Sighting]) -> List<Merge> {
  claim every a in sightings {
    every b in sightings {
      if a.name == b.name and a.fish != b.fish {
        any merge in result { merge.name == a.name }
      }
    }
  }

  claim every merge in result {
    merge.fish == fish_called(sightings, merge.name) and merge.fish.size > 1
  }

  names = distinct(sightings.map(sighting => sighting.name))
  prove every sighting in sightings {
    names.has(sighting.name) and fish_called(sightings, sighting.name).has(sighting.fish)
  }

  var merges = List<Merge>()
  for done, name in names {
    invariant every earlier in names[..done] {
      fish_called(sightings, earlier).size <= 1 or (any merge in merges { merge.name == earlier })
    }

    fish = fish_called(sightings, name)
    if fish.size > 1 { merges.push(Merge { name, fish }) }
  }

  merges
}

spec fn was_called(sightings: [Sighting], fish: Int, name: Name) -> Bool {
  any sighting in sightings { sighting.fish == fish and sighting.name == name }
}

spec fn has_no_repeats(labels: [Int]) -> Bool {
  every later in 0..labels.size {
    every earlier in 0..later { labels[earlier] != labels[later] }
  }
}

// The names that a fish went by, in the order that it got them. It has none if it never rose.
pub fn names_of(sightings: [Sighting], fish: Int) -> List<Name> {
  claim has_no_repeats(result)
  claim every name: Name { result.has(name) == was_called(sightings, fish, name) }

  distinct(sightings.filter(sighting => sighting.fish == fish).map(sighting => sighting.name))
}

fn fish_called(sightings: [Sighting], name: Name) -> List<Int> {
  claim has_no_repeats(result)
  claim every fish: Int { result.has(fish) == was_called(sightings, fish, name) }

  distinct(sightings.filter(sighting => sighting.name == name).map(sighting => sighting.fish))
}

// The feedings as someone who recognized every fish would have written them down.
pub fn true_feedings(sightings: [Sighting]) -> Feedings {
  by_pinch(sightings, sighting => sighting.fish)
}

fn by_pinch(sightings: [Sighting], label: pure fn(Sighting) -> Int) -> Feedings {
  claim result.flat_map(risers => risers) == sightings.map(label)

  var feedings = List<List<Int>>(), risers = List<Int>()
  for number, sighting in sightings {
    if number > 0 and sighting.pinch != sightings[number - 1].pinch {
      feedings.push(replace(edit risers, []))
    }

    risers.push(label(sighting))
  }

  feedings.push(risers)
  feedings
}

fn distinct(labels: [Int]) -> List<Int> {
  claim has_no_repeats(result)
  claim every label: Int { result.has(label) == labels.has(label) }

  var kept = List<Int>()
  for label in labels {
    if not kept.has(label) { kept.push(label) }
  }

  kept
}
