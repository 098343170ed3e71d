import test_tabs { BrowserTab, css }
import ../players {
  at_second_pinch, at_verdict, call_all, calls, known_pond, open_game, open_pond, perfect_calls,
  played_perfectly,
}
import ../rules/markings { Feature, differences }
import ../rules/pond { Pond, Site }

with test_tabs

fn advice(tab: BrowserTab) -> Text { tab.texts(css(".welcome li"))[1] }

test "the welcome doesn't promise that patches and fins are enough, since in a garden they aren't" {
  fish = Pond(:garden, 4).fish
  expect fish.any(a => fish.any(b => differences(a, b) == [:coat, :eyes]))
  expect not advice(open_pond("/?site=garden&pond=4")).contains("the same patches and fins")
}

table everyday_word(feature: Feature) -> Str {
  :coat                             => "color"
  :head or :left or :right or :rump => "patches"
  :tips or :fins                    => "fins"
  :tail                             => "tail"
  :build                            => "body"
  :eyes                             => "eyes"
}

// Any one feature may be all that there is between two fish.
test "the welcome names every way in which fish differ" {
  told = advice(open_pond("/"))
  expect Feature.all.filter(feature => not told.contains(everyday_word(feature))) == []
}

test "the millpond has twelve pinches, and its notebook doesn't give away the coats" {
  tab = open_pond("/")
  tab.click(css(".site", showing: "Old millpond"))
  tab.click("Throw the first pinch")
  call_all(tab, ["new"])
  expect tab.is_visible("Pinch 1 of 12") and tab.has_text(css(".riser:first-child"), "coat")
  label = tab.attribute(css(".page .portrait"), "aria-label") else ""
  expect label.contains("tail") and not label.contains("coat")

  // The shoulders never have a patch, so this is the coat.
  box = tab.bounding_box(css(".page .portrait"))
  coat = tab.color_at(css(".page .portrait"), box.width * 0.5, box.height * 0.21)
  expect coat.a == 255 and (coat.r - coat.b).abs() < 25
}

test "choosing the site that's already chosen keeps a friend's pond" {
  tab = open_pond(known_pond)
  tab.click(css(".site", showing: "Courtyard pool"))
  expect tab.is_visible("Courtyard pool no. 3")
}

test "a garbled link still opens a pond" {
  for address in ["/?site=ocean&pond=0", "/?pond=99999999999999999999", "/?pond=two"] {
    expect open_pond(address).has_text(css(".pool p"), "Courtyard pool no.")
  }
}

test "leaving a pond asks first" {
  tab = at_second_pinch()
  tab.click("Leave")
  tab.click("Keep counting")
  expect tab.is_visible("Pinch 2 of 5")
  tab.click("Leave")
  tab.click("Leave it")
  expect tab.is_visible("Throw the first pinch") and tab.address() == "/"
  expect not tab.is_visible("Courtyard pool no. 3")
}

test "a challenge links to the pond that was just played" {
  set_time_limit(3m)
  tab = at_verdict(perfect_calls, 8)
  tab.click("Challenge a friend")
  expect (tab.copied() else "").ends_with(known_pond)
  expect tab.is_visible("Copied a link to this very pond.")
}

test "a friend who follows a challenge gets that pond, and none of the answers" {
  set_time_limit(3m)
  for site in [Site.garden, :mill] {
    var survey = played_perfectly(Pond(site, 9999))
    survey.clear(20)
    tab = open_game(survey)
    tab.click("Challenge a friend")
    link = tab.copied() else ""
    expect link.ends_with("/?site={site.name}&pond=9999")
    tab.close()

    friend = open_pond("/?{link.cut('?').1 else ""}")
    expect friend.is_visible("{site.title} no. 9999") and friend.is_visible("Throw the first pinch")
    friend.close()
  }
}

test "the keys make no calls behind the question about leaving" {
  tab = at_second_pinch()
  tab.click("Leave")
  tab.press("n")
  tab.click("Keep counting")
  expect calls(tab) == ["Who?", "Who?", "Who?"]
  tab.press("n")
  expect calls(tab) == ["Edna new", "Who?", "Who?"]
}
