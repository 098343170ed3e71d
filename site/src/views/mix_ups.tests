import random
import test_tabs { BrowserTab, css }
import ../eyesight { portrait }
import ../players {
  at_verdict, called_as, counts, join, listing, make_guess, mend_muddle, move_visit, muddled_calls,
  open_game, perfect_calls, rename_page,
}
import ../rules/notebook { Visit }
import ../rules/pet_names { pet_name }
import ../rules/pond { Pond, Site }
import ../rules/survey { Survey }

with test_tabs

test "the album shows the fish that was counted three times, and the two that were merged" {
  set_time_limit(3m)
  tab = at_verdict(muddled_calls, 9)
  fish = Pond(:courtyard, 3).fish
  expect tab.texts(css(".mix-up h4"))
    == ["One fish, counted 3 times", "Two fish, merged as Biscuit"]
  expect tab.texts(css(".mix-up p"))
    == ["It went by Noodle, Edna and Otto.", "Look at the coat, head and left side."]
  expect tab.texts(css(".mix-up small"))
    == ["pinch 1", "pinch 2", "pinch 4", "pinches 1 and 2", "pinch 5"]
  expect tab.texts(css(".merged-fish b"))
    == ["lemon coat, plain head, black left side", "orange coat, white head, white left side"]
  for (place, number) in [
    (".split-fish figure:last-child", 5),
    (".merged-fish figure:first-child", 4),
    (".merged-fish figure:last-child", 3),
  ] {
    expect tab.attribute(css("{place} canvas"), "aria-label") == fish[number].description()
  }

  expect tab.texts(css(".everyone b"))
    == ["Biscuit", "Noodle ×3", "Miso", "Yoyo", "Greta", "not Biscuit", "never rose", "never rose"]
}

test "a regular that's taken for another regular isn't said to be counted twice" {
  set_time_limit(3m)
  tab = at_verdict(
    [
      ["Noodle", "Biscuit", "Miso"],
      ["new", "Miso", "new"],
      ["Miso", "Biscuit"],
      ["Yoyo", "Miso", "new"],
    ],
    8,
  )
  expect tab.texts(css(".mix-up h4"))
    == ["One fish, mistaken for another", "Two fish, merged as Biscuit"]
  expect tab.texts(css(".split-fish p")) == ["It went by Noodle and Biscuit."]
  expect tab.texts(css(".everyone b"))
    == ["Biscuit", "Noodle", "Miso", "Yoyo", "Greta", "Bubbles", "never rose", "never rose"]
  expect tab.texts(css(".stars .earned")) == ["A plausible guess", "Exactly right"]
}

test "a fish with three names and two pages was counted twice" {
  set_time_limit(3m)
  tab = at_verdict(
    [
      ["new", "Biscuit", "Miso"],
      ["new", "Miso", "new"],
      ["Miso", "Biscuit"],
      ["Yoyo", "Miso", "new"],
    ],
    8,
  )
  expect tab.texts(css(".mix-up h4")) == ["One fish, counted twice", "Two fish, merged as Biscuit"]
  expect tab.texts(css(".split-fish p")) == ["It went by Noodle, Edna and Biscuit."]
  expect tab.texts(css(".split-fish figure b")) == ["Noodle", "Edna", "Biscuit"]
  expect tab.texts(css(".everyone b"))[1] == "Noodle ×2"
  expect tab.has_text(css(".evidence"), "Your notebook had 7 fish")
}

test "a fish with two names and no page wasn't counted at all" {
  set_time_limit(3m)
  tab = at_verdict(
    [
      ["Noodle", "Biscuit", "Miso"],
      ["Biscuit", "Miso", "new"],
      ["Miso", "Noodle"],
      ["Noodle", "Miso", "new"],
    ],
    8,
  )
  expect tab.texts(css(".mix-up h4")) == [
    "One fish, mistaken for another",
    "Two fish, merged as Biscuit",
    "Two fish, merged as Noodle",
  ]
  expect tab.texts(css(".split-fish p")) == ["It went by Biscuit and Noodle."]
  expect tab.texts(css(".everyone b"))[3] == "not Biscuit"
  expect tab.has_text(css(".evidence"), "Your notebook had 5 fish")
}

test "three fish that were merged share one card" {
  set_time_limit(3m)
  var calls = perfect_calls
  calls[1][2] = "Biscuit"
  calls[3][2] = "Biscuit"
  tab = at_verdict(calls, 8)
  expect tab.texts(css(".mix-up :is(h4, p)"))
    == ["3 fish, merged as Biscuit", "Look at the coat, head and left side."]
  expect tab.texts(css(".mix-up small")) == ["pinches 1 and 2", "pinch 3", "pinch 5"]
  expect tab.texts(css(".everyone b")) == [
    "Biscuit", "Noodle", "Miso", "Yoyo", "not Biscuit", "not Biscuit", "never rose", "never rose",
  ]
}

test "a perfect game has no mix-ups, and lists every visit" {
  set_time_limit(3m)
  tab = at_verdict(perfect_calls, 8)
  expect tab.count(css(".mix-up")) == 0
    and tab.is_visible("No mix-ups. You knew every fish, every time.")
  expect tab.texts(css(".everyone small")) == [
    "pinches 1 and 2",
    "pinches 1, 2 and 4",
    "pinches 1, 2, 3, 4 and 5",
    "pinches 3 and 5",
    "pinch 3",
    "pinch 5",
  ]
}

// This player picks pages at random.
fn played_carelessly(pond: Pond, seed: Int) -> Survey {
  var survey = Survey(pond), rng = random.new(seed)
  while survey.move_on() {
    while survey.notebook.first_uncalled() is some(slot) {
      page = survey.notebook.pages().get(rng.below(survey.notebook.pages().size + 2))
      survey.call(slot, page else survey.notebook.new_page(slot))
    }
  }

  survey.clear(20)
  survey
}

// A plain model of the album. It has an entry for each `subject` that went with several of the
// `other`, and that holds the first visit with each of those.
fn entries(
  visits: [Visit],
  subject: fn(Visit) -> Int,
  other: fn(Visit) -> Int,
) -> List<List<Visit>> {
  var found = Map<Int, List<Visit>>()
  for visit in visits {
    edit entry = found.get_or_insert(subject(visit), [])
    if entry.all(earlier => other(earlier) != other(visit)) { entry.push(visit) }
  }

  found.values().filter(entry => entry.size > 1)
}

fn expect_snapshots(tab: BrowserTab, article: Str, survey: Survey, entry: [Visit]) {
  expect tab.texts(css("{article} small")) == entry.map(first => {
    visits =
      survey.notebook.visits.filter(visit => visit.fish == first.fish and visit.page == first.page)
    pinches_text(visits.map(visit => visit.pinch))
  })

  for place, visit in entry {
    expect portrait(tab, "{article} figure:nth-child({place + 1})")
      == survey.pond.fish[visit.fish].description()
  }
}

test "a careless game's album has the right names, pinches and pictures for every mix-up" {
  set_time_limit(3m)
  survey = played_carelessly(Pond(:mill, 206), 1)
  splits = entries(survey.notebook.visits, visit => visit.fish, visit => visit.page)
  merges = entries(survey.notebook.visits, visit => visit.page, visit => visit.fish)
  expect splits.size > 3 and merges.any(entry => entry.size > 3)

  tab = open_game(survey)
  expect tab.count(css(".mix-up")) == splits.size + merges.size
  for place, entry in splits {
    article = ".split-fish:nth-of-type({place + 1})"
    expect tab.texts(css("{article} b")) == entry.map(visit => pet_name(survey.pond, visit.page))
    expect_snapshots(tab, article, survey, entry)
  }

  for place, entry in merges {
    article = ".merged-fish:nth-of-type({splits.size + place + 1})"
    expect tab.has_text(css("{article} h4"), "merged as {pet_name(survey.pond, entry[0].page)}")
    expect Set.of(tab.texts(css("{article} b"))).size == entry.size
    expect_snapshots(tab, article, survey, entry)
  }
}

// A plain model of the count: the names of the pages that a fish was the first to be given.
fn pages_showing(survey: Survey, fish: Int) -> List<Text> {
  var owners = Map<Int, Int>()
  for visit in survey.notebook.visits {
    if not owners.has(visit.page) { owners[visit.page] = visit.fish }
  }

  owners.keys().filter(page => owners.get(page) == fish).map(page => pet_name(survey.pond, page))
}

test "however a game is played, each card and tag counts a fish once for each of its pages" {
  set_time_limit(3m)
  var counts_met = Set<Int>()
  for seed in 0..6 {
    survey = played_carelessly(Pond(Site.all[seed % 3], 1 + seed), seed)
    var headings = List<Text>(), tags = List<Text>()
    for fish in Set.of(survey.notebook.visits.map(visit => visit.fish)) {
      called = survey.notebook.visits.filter(visit => visit.fish == fish).map(visit => visit.page)
      pages = pages_showing(survey, fish)
      tags.push(match pages {
        [] => "not {pet_name(survey.pond, called[0])}"
        [own] => own
        [first, ..] => "{first} ×{pages.size}"
      })

      if Set.of(called).size == 1 { continue }
      counts_met.add(min(pages.size, 3))
      headings.push(match pages.size {
        0 | 1 => "One fish, mistaken for another"
        2 => "One fish, counted twice"
        else => "One fish, counted {pages.size} times"
      })
    }

    tab = open_game(survey)
    expect tab.texts(css(".split-fish h4")) == headings
    expect tab.texts(css(".everyone b")).filter(tag => tag != "never rose") == tags
    tab.close()
  }

  expect counts_met == Set.of([0, 1, 2, 3])
}

fn expect_cards(tab: BrowserTab, before: Int, after: Int) {
  expect tab.texts(css(".album > p"))
    == ["Mix-ups before your corrections: {before}. After: {after}."]
  expect tab.count(css(".album h3 + p")) == 1 and tab.count(css(".mix-up")) == after
}

test "mending every slip earns every star, but the album doesn't say that you always knew" {
  set_time_limit(3m)
  tab = open_game(called_as(muddled_calls))
  mend_muddle(tab)
  make_guess(tab, 8)
  expect_cards(tab, 2, 0)
  expect tab.texts(css(".figures dd")) == ["8", "6", "8"] and tab.count(css(".stars .earned")) == 3
}

test "a bad correction is accepted and loses a star, and it's final once the water clears" {
  set_time_limit(3m)
  tab = open_game(called_as(perfect_calls))
  join(tab, "Bubbles", "Greta")
  expect counts(tab) == "5 fish, 0 once"
  make_guess(tab, 6)
  for _ in 0..2 {
    expect_cards(tab, 0, 1)
    expect tab.texts(css(".mix-up h4")) == ["Two fish, merged as Greta"]
    expect tab.texts(css(".everyone b"))
      == ["Biscuit", "Noodle", "Miso", "Yoyo", "Greta", "not Greta", "never rose", "never rose"]
    expect tab.texts(css(".figures dd")) == ["6", "6", "8"]
    expect tab.has_text(css(".evidence"), "had 5 fish, from which the same method gives 5.")
    expect tab.texts(css(".stars .earned")) == ["A plausible guess"]
    expect tab.texts(css("button")) == ["Challenge a friend", "Another pond"]
    tab.reload()
  }
}

test "a page that gains an earlier visit keeps its name, and moves up" {
  set_time_limit(3m)
  var calls = perfect_calls
  calls[1][0] = "Biscuit"
  calls[3][0] = "new"
  tab = open_game(called_as(calls))
  expect listing(tab) == "Biscuit 3, Noodle 3, Miso 5, Greta 1, Fig 1, Bubbles 1"
  move_visit(tab, "Biscuit", 3, "Fig")
  expect listing(tab) == "Biscuit 2, Noodle 3, Miso 5, Fig 2, Greta 1, Bubbles 1"
  make_guess(tab, 8)
  expect_cards(tab, 2, 0)
  expect tab.texts(css(".everyone b"))[3] == "Fig"
}

test "a page that loses its first visits keeps its name, and shows the fish that's left" {
  set_time_limit(3m)
  tab = open_game(called_as(muddled_calls))
  move_visit(tab, "Biscuit", 1, "new")
  move_visit(tab, "Biscuit", 2, "Nemo")
  expect counts(tab) == "8 fish, 5 once"
  expect listing(tab) == "Nemo 2, Noodle 1, Miso 5, Edna 1, Yoyo 2, Greta 1, Otto 1, Biscuit 1"
  expect portrait(tab, ".page:last-child") == Pond(:courtyard, 3).fish[3].description()
  make_guess(tab, 8)
  expect_cards(tab, 2, 1)
  expect tab.texts(css(".mix-up h4")) == ["One fish, counted 3 times"]
  expect tab.texts(css(".everyone b"))[5] == "Biscuit"
  expect tab.has_text(css(".evidence"), "had 8 fish, from which the same method gives 9.")
}

test "two fish that were swapped are put right by way of a new page" {
  set_time_limit(3m)
  var calls = perfect_calls
  calls[0] = ["Biscuit", "Noodle", "Miso"]
  tab = open_game(called_as(calls))
  move_visit(tab, "Biscuit", 2, "Noodle")
  expect tab.is_visible("Two fish that rose together at pinch 2 can’t share a page.")
  tab.click("New page")
  move_visit(tab, "Noodle", 2, "Biscuit")
  join(tab, "Edna", "Noodle")
  make_guess(tab, 8)
  expect_cards(tab, 4, 0)
  expect tab.count(css(".stars .earned")) == 3
}

test "the album goes by the player's names, and doesn't count a rename as a correction" {
  set_time_limit(3m)
  tab = open_game(called_as(muddled_calls))
  rename_page(tab, "Noodle", "Ginger")
  rename_page(tab, "Biscuit", "Two-spot")
  make_guess(tab, 8)
  for _ in 0..2 {
    expect tab.texts(css(".album > p")).is_empty()
    expect tab.texts(css(".mix-up h4"))
      == ["One fish, counted 3 times", "Two fish, merged as Two-spot"]
    expect tab.is_visible("It went by Ginger, Edna and Otto.")
    expect tab.texts(css(".split-fish b")) == ["Ginger", "Edna", "Otto"]
    expect tab.texts(css(".everyone b")) == [
      "Two-spot", "Ginger ×3", "Miso", "Yoyo", "Greta", "not Two-spot", "never rose", "never rose",
    ]
    tab.reload()
  }
}

test "a player who only renamed a page still knew every fish" {
  set_time_limit(3m)
  var survey = called_as(perfect_calls)
  survey.rename(0, "Two-spot")
  survey.clear(8)
  expect open_game(survey).is_visible("No mix-ups. You knew every fish, every time.")
}
