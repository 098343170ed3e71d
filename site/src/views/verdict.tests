import test_tabs { css }
import ../players {
  at_verdict, known_pond, muddled_calls, open_game, open_pond, perfect_calls, played_perfectly,
}
import ../rules/pond { Pond, Site }

with test_tabs

test "the best game at a site is remembered, and a worse one doesn't replace it" {
  set_time_limit(3m)
  tab = at_verdict(perfect_calls, 7)
  expect tab.texts(css(".stars .earned")) == ["No mix-ups", "A plausible guess"]
  worse = at_verdict(muddled_calls, 6)
  expect worse.texts(css(".stars .earned")) == ["A plausible guess"]
  worse.click("Another pond")
  expect worse.count(css(".best")) == 1
  expect worse.attribute(css(".site:first-child .best"), "aria-label") == "Your best is 2 stars"
}

test "a challenge links to the pond that was just played" {
  set_time_limit(3m)
  tab = at_verdict(perfect_calls, 8)
  tab.click("Challenge a friend")
  expect (tab.copied() else "").ends_with(known_pond)
  expect tab.is_visible("Copied a link to this very pond.")
}

test "a friend who follows a challenge gets that pond, and none of the answers" {
  set_time_limit(3m)
  for site in [Site.garden, :mill] {
    var survey = played_perfectly(Pond(site, 9999))
    survey.clear(20)
    tab = open_game(survey)
    tab.click("Challenge a friend")
    link = tab.copied() else ""
    expect link.ends_with("/?site={site.name}&pond=9999")
    tab.close()

    friend = open_pond("/?{link.cut('?').1 else ""}")
    expect friend.is_visible("{site.title} no. 9999") and friend.is_visible("Throw the first pinch")
    friend.close()
  }
}
