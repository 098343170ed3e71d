import test_tabs { BrowserTab, css }
import ../players { at_verdict, make_guess, muddled_calls, open_game, open_pond, played_perfectly }
import ../rules/pond { Pond }

with test_tabs

// The bar's height, as a percentage of the tallest.
fn bar(tab: BrowserTab, population: Int) -> F64 {
  tallest = tab.bounding_box(css("[data-population='6'] i")).height
  (100.0 * tab.bounding_box(css("[data-population='{population}'] i")).height / tallest).round()
}

// Six fish rose, in four threes and a pair. So the likelihood of n fish is in proportion to
// n! / (n - 6)! / C(n, 3)^4 / C(n, 2), which gives 100, 53, 24 and 11 for n from 6 to 9.
test "the comparison comes from who really rose, whatever the player called them" {
  set_time_limit(3m)
  tab = at_verdict(muddled_calls, 9)
  expect tab.texts(css(".figures dd")) == ["9", "6", "8"]
  expect tab.texts(css(".evidence p")) == [
    "6 different fish made those 14 visits. That’s likeliest in a pond of 6, and anything from 6 to 7 is plausible.",
    "So these visits were misleading, as they are in about one pond in four.",
    "Your notebook had 7 fish, from which the same method gives 7.",
  ]
  expect [5, 6, 7, 8, 9].map(population => bar(tab, population)) == [0.0, 100.0, 53.0, 24.0, 11.0]
  expect tab.texts(css(".plausible .tick")) == ["6", "7"]
  expect tab.texts(css("[data-population='9'] .pin")) == ["you"]
  expect tab.texts(css("[data-population='8'] .pin")) == ["truth"]
}

test "a wild guess fits on the chart, and a notebook with no returns sets no limit" {
  set_time_limit(3m)
  tab = at_verdict(
    [["new", "new", "new"], ["new", "new", "new"], ["new", "new"], ["new", "new", "new"]],
    99,
  )
  expect tab.texts(css(".figures dd")) == ["99", "6", "8"]
  expect tab.is_visible("Your notebook had 14 fish, from which the same method gives 99+.")
  expect tab.texts(css("[data-population='99'] .pin")) == ["you"]
  expect not tab.overflows_horizontally(css(".verdict"))
}

// All eight of this pond's fish rise, in four threes and a pair. Worked out as above, the
// likelihoods for 8 to 14 fish are 72, 100, 96, 81, 64, 49 and 37.
test "the estimate can be above the number seen, to allow for fish that stayed below" {
  set_time_limit(3m)
  tab = open_pond("/?site=courtyard&pond=7")
  tab.press("t")
  for _ in 0..5 {
    for key in ["n", "n", "n", "t"] { tab.press(key) }
  }

  tab.type("Your estimate", "11")
  tab.press("enter")
  expect tab.texts(css(".figures dd")) == ["11", "9", "8"]
  expect tab.texts(css(".plausible .tick")) == ["8", "9", "10", "11", "12"]
  expect tab.is_visible("You said 11, which is 3 too many. Every one of them came up.")
  expect tab.has_text(css(".evidence"), "likeliest in a pond of 9, and anything from 8 to 12")
  expect not tab.has_text(css(".evidence"), "misleading")
}

test "if only one population is plausible, the verdict says so, even where it isn't the truth" {
  set_time_limit(3m)
  tab = open_game(played_perfectly(Pond(:courtyard, 11)))
  make_guess(tab, 5)
  expect tab.texts(css("#outcome > *"))
    == ["There were 6 goldfish.", "You said 5, which is 1 too few. One never rose."]
  expect tab.texts(css(".evidence p")) == [
    "5 different fish made those 12 visits. That’s likeliest in a pond of 5, and less than half as likely in any other.",
    "So these visits were misleading, as they are in about one pond in four.",
  ]
  expect tab.texts(css(".stars .earned")) == ["No mix-ups", "A plausible guess"]
}
