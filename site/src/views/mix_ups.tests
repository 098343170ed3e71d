import random
import test_tabs { BrowserTab, css }
import ../eyesight { portrait }
import ../names { pet_name }
import ../players { at_verdict, muddled_calls, open_game, perfect_calls }
import ../rules/pond { Pond, Site }
import ../rules/survey { Sighting, Survey }

with test_tabs

test "the album shows the fish that was counted three times, and the two that were merged" {
  set_time_limit(3m)
  tab = at_verdict(muddled_calls, 9)
  fish = Pond(:courtyard, 3).fish
  expect tab.texts(css(".mix-up h4"))
    == ["One fish, counted 3 times", "Two fish, merged as Biscuit"]
  expect tab.texts(css(".mix-up p"))
    == ["It went by Noodle, Edna and Otto.", "Look at the coat, head and left side."]
  expect tab.texts(css(".mix-up small"))
    == ["pinch 1", "pinch 2", "pinch 4", "pinches 1 and 2", "pinch 5"]
  expect tab.texts(css(".merged-fish b"))
    == ["lemon coat, plain head, black left side", "orange coat, white head, white left side"]
  for (place, number) in [
    (".split-fish figure:last-child", 5),
    (".merged-fish figure:first-child", 4),
    (".merged-fish figure:last-child", 3),
  ] {
    expect tab.attribute(css("{place} canvas"), "aria-label") == fish[number].description()
  }

  expect tab.texts(css(".everyone b"))
    == ["Biscuit", "Noodle ×3", "Miso", "Yoyo", "Greta", "not Biscuit", "never rose", "never rose"]
}

test "a regular that's taken for another regular isn't said to be counted twice" {
  set_time_limit(3m)
  tab = at_verdict(
    [
      ["Noodle", "Biscuit", "Miso"],
      ["new", "Miso", "new"],
      ["Miso", "Biscuit"],
      ["Yoyo", "Miso", "new"],
    ],
    8,
  )
  expect tab.texts(css(".mix-up h4"))
    == ["One fish, mistaken for another", "Two fish, merged as Biscuit"]
  expect tab.texts(css(".split-fish p")) == ["It went by Noodle and Biscuit."]
  expect tab.texts(css(".everyone b"))
    == ["Biscuit", "Noodle", "Miso", "Yoyo", "Greta", "Bubbles", "never rose", "never rose"]
  expect tab.texts(css(".stars .earned")) == ["A plausible guess", "Exactly right"]
}

test "a fish with three names and two pages was counted twice" {
  set_time_limit(3m)
  tab = at_verdict(
    [
      ["new", "Biscuit", "Miso"],
      ["new", "Miso", "new"],
      ["Miso", "Biscuit"],
      ["Yoyo", "Miso", "new"],
    ],
    8,
  )
  expect tab.texts(css(".mix-up h4")) == ["One fish, counted twice", "Two fish, merged as Biscuit"]
  expect tab.texts(css(".split-fish p")) == ["It went by Noodle, Edna and Biscuit."]
  expect tab.texts(css(".split-fish figure b")) == ["Noodle", "Edna", "Biscuit"]
  expect tab.texts(css(".everyone b"))[1] == "Noodle ×2"
  expect tab.has_text(css(".evidence"), "Your notebook had 7 fish")
}

test "a fish with two names and no page wasn't counted at all" {
  set_time_limit(3m)
  tab = at_verdict(
    [
      ["Noodle", "Biscuit", "Miso"],
      ["Biscuit", "Miso", "new"],
      ["Miso", "Noodle"],
      ["Noodle", "Miso", "new"],
    ],
    8,
  )
  expect tab.texts(css(".mix-up h4")) == [
    "One fish, mistaken for another",
    "Two fish, merged as Biscuit",
    "Two fish, merged as Noodle",
  ]
  expect tab.texts(css(".split-fish p")) == ["It went by Biscuit and Noodle."]
  expect tab.texts(css(".everyone b"))[3] == "not Biscuit"
  expect tab.has_text(css(".evidence"), "Your notebook had 5 fish")
}

test "a perfect game has no mix-ups, and lists every visit" {
  set_time_limit(3m)
  tab = at_verdict(perfect_calls, 8)
  expect tab.count(css(".mix-up")) == 0
    and tab.is_visible("No mix-ups. You knew every fish, every time.")
  expect tab.texts(css(".everyone small")) == [
    "pinches 1 and 2",
    "pinches 1, 2 and 4",
    "pinches 1, 2, 3, 4 and 5",
    "pinches 3 and 5",
    "pinch 3",
    "pinch 5",
  ]
}

// This player picks pages at random.
fn played_carelessly(pond: Pond, seed: Int) -> Survey {
  var survey = Survey(pond), rng = random.new(seed)
  while survey.move_on() {
    while survey.first_uncalled() is some(slot) {
      page = survey.pages().get(rng.below(survey.pages().size + 2))
      survey.call(slot, page?.name else survey.new_name(slot))
    }
  }

  survey.clear(20)
  survey
}

// A plain model of the album. It has an entry for each `subject` that went with several of the
// `other`, and that holds the first sighting with each of those.
fn entries(
  sightings: [Sighting],
  subject: fn(Sighting) -> Int,
  other: fn(Sighting) -> Int,
) -> List<List<Sighting>> {
  var found = Map<Int, List<Sighting>>()
  for seen in sightings {
    edit entry = found.get_or_insert(subject(seen), [])
    if entry.all(earlier => other(earlier) != other(seen)) { entry.push(seen) }
  }

  found.values().filter(entry => entry.size > 1)
}

fn expect_snapshots(tab: BrowserTab, article: Str, survey: Survey, entry: [Sighting]) {
  expect tab.texts(css("{article} small")) == entry.map(first => {
    visits = survey.sightings.filter(seen => seen.fish == first.fish and seen.name == first.name)
    pinches_text(visits.map(seen => seen.pinch))
  })

  for place, seen in entry {
    expect portrait(tab, "{article} figure:nth-child({place + 1})")
      == survey.pond.fish[seen.fish].description()
  }
}

test "a careless game's album has the right names, pinches and pictures for every mix-up" {
  set_time_limit(3m)
  survey = played_carelessly(Pond(:mill, 206), 1)
  splits = entries(survey.sightings, seen => seen.fish, seen => seen.name)
  merges = entries(survey.sightings, seen => seen.name, seen => seen.fish)
  expect splits.size > 3 and merges.any(entry => entry.size > 3)

  tab = open_game(survey)
  expect tab.count(css(".mix-up")) == splits.size + merges.size
  for place, entry in splits {
    article = ".split-fish:nth-of-type({place + 1})"
    expect tab.texts(css("{article} b")) == entry.map(seen => pet_name(survey.pond, seen.name))
    expect_snapshots(tab, article, survey, entry)
  }

  for place, entry in merges {
    article = ".merged-fish:nth-of-type({splits.size + place + 1})"
    expect tab.has_text(css("{article} h4"), "merged as {pet_name(survey.pond, entry[0].name)}")
    expect Set.of(tab.texts(css("{article} b"))).size == entry.size
    expect_snapshots(tab, article, survey, entry)
  }
}

// A plain model of the count: the names that a fish was the first to be given.
fn pages_showing(survey: Survey, fish: Int) -> List<Text> {
  var owners = Map<Int, Int>()
  for seen in survey.sightings {
    if not owners.has(seen.name) { owners[seen.name] = seen.fish }
  }

  owners.keys().filter(name => owners.get(name) == fish).map(name => pet_name(survey.pond, name))
}

test "however a game is played, each card and tag counts a fish once for each of its pages" {
  set_time_limit(3m)
  var counts_met = Set<Int>()
  for seed in 0..6 {
    survey = played_carelessly(Pond(Site.all[seed % 3], 1 + seed), seed)
    var headings = List<Text>(), tags = List<Text>()
    for fish in Set.of(survey.sightings.map(seen => seen.fish)) {
      names = survey.sightings.filter(seen => seen.fish == fish).map(seen => seen.name)
      pages = pages_showing(survey, fish)
      tags.push(match pages {
        [] => "not {pet_name(survey.pond, names[0])}"
        [own] => own
        [first, ..] => "{first} ×{pages.size}"
      })

      if Set.of(names).size == 1 { continue }
      counts_met.add(min(pages.size, 3))
      headings.push(match pages.size {
        0 | 1 => "One fish, mistaken for another"
        2 => "One fish, counted twice"
        else => "One fish, counted {pages.size} times"
      })
    }

    tab = open_game(survey)
    expect tab.texts(css(".split-fish h4")) == headings
    expect tab.texts(css(".everyone b")).filter(tag => tag != "never rose") == tags
    tab.close()
  }

  expect counts_met == Set.of([0, 1, 2, 3])
}
