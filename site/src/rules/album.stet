// Compares what the player called each fish with who it really was. It's given the visits and
// nothing else, so neither estimate can know about a fish that never rose.
import ./estimate { Estimate, Feedings, estimate }
import ./notebook { PageNumber, Visit }
import ./survey { Survey, what_rose }

// One fish whose visits are on several pages. Some or all of those may show other fish.
pub data Split { key fish: Int, pages: List<PageNumber> }

// One page that has the visits of several fish, which were counted as one.
pub data Merge { key page: PageNumber, fish: List<Int> }

// `perfect` is the estimate if every fish had been recognized, and `by_notebook` is what the same
// method makes of the player's own calls.
pub data Album {
  splits: List<Split>,
  merges: List<Merge>,
  perfect: Estimate,
  by_notebook: Estimate,
}

pub fn Album.new(visits: [Visit]) -> Album {
  // Every fish that's on two pages is shown, and so is every page that has two fish.
  claim every a in visits {
    every b in visits {
      if a.fish == b.fish and a.page != b.page {
        any split in result.splits { split.fish == a.fish }
      }
    }
  }

  claim every a in visits {
    every b in visits {
      if a.page == b.page and a.fish != b.fish {
        any merge in result.merges { merge.page == a.page }
      }
    }
  }

  // Nobody is blamed for a mix-up that they didn't make, or twice for the same one.
  claim every split in result.splits { is_true_split(split, visits) }
  claim every merge in result.merges { is_true_merge(merge, visits) }
  claim has_no_repeats(result.splits.map(split => split.fish))
  claim has_no_repeats(result.merges.map(merge => merge.page))

  claim result.perfect == estimate(true_feedings(visits))
  claim result.perfect.seen == Set.of(visits.map(visit => visit.fish)).size
  claim result.perfect.best >= Set.of(visits.map(visit => visit.fish)).size
  claim result.by_notebook.seen == Set.of(visits.map(visit => visit.page)).size

  Album {
    splits: find_splits(visits),
    merges: find_merges(visits),
    perfect: estimate(true_feedings(visits)),
    by_notebook: estimate(by_pinch(visits, visit => visit.page)),
  }
}

// A fish that was counted more than once always has a card to say so.
pub proof fn recounts_are_shown(survey: Survey, one: PageNumber, other: PageNumber, fish: Int) {
  require one != other and survey.notebook.pages().has(one) and survey.notebook.pages().has(other)
  require survey.notebook.fish_on(one) == fish and survey.notebook.fish_on(other) == fish
  claim any split in Album(survey.notebook.visits).splits { split.fish == fish }
}

// Two players who saw the same visits get the same comparison, whatever they called the fish.
pub proof fn calls_have_no_bearing(mine: [Visit], yours: [Visit]) {
  require mine.size == yours.size
  require every place, visit in mine {
    visit.pinch == yours[place].pinch and visit.fish == yours[place].fish
  }

  claim Album(mine).perfect == Album(yours).perfect

  // Both lists fall into the same feedings, which are all that the estimate is given.
  prove identical(mine.map(visit => visit.pinch), yours.map(visit => visit.pinch))
  prove identical(mine.map(visit => visit.fish), yours.map(visit => visit.fish))
}

// However a game was played, its comparison comes from just the visits that the pond sent up.
pub proof fn comparison_is_of_what_rose(survey: Survey) {
  require survey.stage != :feeding
  claim Album(survey.notebook.visits).perfect == estimate(survey.pond.feedings)

  feedings = survey.pond.feedings
  what_rose_groups_into_feedings(feedings, feedings.size)
  spec rose = what_rose(feedings, feedings.size)
  prove identical(survey.notebook.visits.map(visit => visit.pinch), rose.map(pair => pair.0))
  prove identical(survey.notebook.visits.map(visit => visit.fish), rose.map(pair => pair.1))
}

proof fn what_rose_groups_into_feedings(feedings: [List<Int>], count: Int) {
  require 0 < count <= feedings.size
  require every risers in feedings { 2 <= risers.size <= 3 }

  spec rose = what_rose(feedings, count)
  claim rose.size > 0 and rose[rose.size - 1].0 == count - 1
  claim grouped(rose.map(pair => pair.0), rose.map(pair => pair.1)) == feedings[..count]

  if count > 1 { what_rose_groups_into_feedings(feedings, count - 1) }
}

spec fn is_true_split(split: Split, visits: [Visit]) -> Bool {
  split.pages.size > 1
    and has_no_repeats(split.pages)
    and (every page: PageNumber {
      split.pages.has(page) == was_called(visits, split.fish, page)
    })
}

spec fn is_true_merge(merge: Merge, visits: [Visit]) -> Bool {
  merge.fish.size > 1
    and has_no_repeats(merge.fish)
    and (every fish: Int { merge.fish.has(fish) == was_called(visits, fish, merge.page) })
}

fn find_splits(visits: [Visit]) -> List<Split> {
  // Every fish that's on two pages is shown.
  claim every a in visits {
    every b in visits {
      if a.fish == b.fish and a.page != b.page {
        any split in result { split.fish == a.fish }
      }
    }
  }

  // Nobody is blamed for a mix-up that they didn't make.
  claim every split in result {
    split.pages == pages_of(visits, split.fish) and split.pages.size > 1
  }

  claim has_no_repeats(result.map(split => split.fish))

  risen = distinct(visits.map(visit => visit.fish))
  prove every visit in visits {
    risen.has(visit.fish) and pages_of(visits, visit.fish).has(visit.page)
  }

  var splits = List<Split>()
  for done, fish in risen {
    invariant every earlier in risen[..done] {
      pages_of(visits, earlier).size <= 1 or (any split in splits { split.fish == earlier })
    }

    invariant every split in splits { risen[..done].has(split.fish) }

    pages = pages_of(visits, fish)
    if pages.size > 1 { splits.push(Split { fish, pages }) }
  }

  splits
}

fn find_merges(visits: [Visit]) -> List<Merge> {
  claim every a in visits {
    every b in visits {
      if a.page == b.page and a.fish != b.fish {
        any merge in result { merge.page == a.page }
      }
    }
  }

  claim every merge in result {
    merge.fish == fish_called(visits, merge.page) and merge.fish.size > 1
  }

  claim has_no_repeats(result.map(merge => merge.page))

  pages = distinct(visits.map(visit => visit.page))
  prove every visit in visits {
    pages.has(visit.page) and fish_called(visits, visit.page).has(visit.fish)
  }

  var merges = List<Merge>()
  for done, page in pages {
    invariant every earlier in pages[..done] {
      fish_called(visits, earlier).size <= 1 or (any merge in merges { merge.page == earlier })
    }

    invariant every merge in merges { pages[..done].has(merge.page) }

    fish = fish_called(visits, page)
    if fish.size > 1 { merges.push(Merge { page, fish }) }
  }

  merges
}

spec fn was_called(visits: [Visit], fish: Int, page: PageNumber) -> Bool {
  any visit in visits { visit.fish == fish and visit.page == page }
}

spec fn has_no_repeats(labels: [Int]) -> Bool {
  every later in 0..labels.size {
    every earlier in 0..later { labels[earlier] != labels[later] }
  }
}

// The pages that a fish's visits are on, in the order of those visits. It has none if it never
// rose.
pub fn pages_of(visits: [Visit], fish: Int) -> List<PageNumber> {
  claim has_no_repeats(result)
  claim every page: PageNumber { result.has(page) == was_called(visits, fish, page) }

  distinct(visits.filter(visit => visit.fish == fish).map(visit => visit.page))
}

fn fish_called(visits: [Visit], page: PageNumber) -> List<Int> {
  claim has_no_repeats(result)
  claim every fish: Int { result.has(fish) == was_called(visits, fish, page) }

  distinct(visits.filter(visit => visit.page == page).map(visit => visit.fish))
}

// The feedings as someone who recognized every fish would have written them down.
pub fn true_feedings(visits: [Visit]) -> Feedings {
  claim result == grouped(visits.map(visit => visit.pinch), visits.map(visit => visit.fish))

  by_pinch(visits, visit => visit.fish)
}

// The labels in order, with a new feeding wherever the pinch changes.
spec fn grouped(pinches: [Int], labels: [Int]) -> List<List<Int>> {
  claim result.size > 0

  last = labels.size - 1
  if last < 0 or pinches.size != labels.size { return [[]] }
  earlier = grouped(pinches[..last], labels[..last])
  if last > 0 and pinches[last] != pinches[last - 1] { return earlier + [[labels[last]]] }
  earlier[..earlier.size - 1] + [earlier[earlier.size - 1] + [labels[last]]]
}

fn by_pinch(visits: [Visit], label: pure fn(Visit) -> Int) -> Feedings {
  claim result.flat_map(risers => risers) == visits.map(label)
  claim result == grouped(visits.map(visit => visit.pinch), visits.map(label))

  var feedings = List<List<Int>>(), risers = List<Int>()
  for place, visit in visits {
    invariant feedings + [risers]
      == grouped(visits.map(visit => visit.pinch)[..place], visits.map(label)[..place])

    if place > 0 and visit.pinch != visits[place - 1].pinch {
      feedings.push(replace(edit risers, []))
    }

    risers.push(label(visit))
  }

  feedings.push(risers)
  feedings
}

fn distinct(labels: [Int]) -> List<Int> {
  claim has_no_repeats(result)
  claim every label: Int { result.has(label) == labels.has(label) }

  var kept = List<Int>()
  for label in labels {
    if not kept.has(label) { kept.push(label) }
  }

  kept
}
