import test_tabs { BrowserTab, css, role }
import ../eyesight { portrait }
import ../players {
  called_as, choice, counts, join, listed_page, listing, mended_listing, move_visit, muddled_calls,
  muddled_listing, open_game, played_naively,
}
import ../rules/pond { Pond }

with test_tabs

fn visits(tab: BrowserTab) -> List<Text> { tab.texts(css(".visits .page b")) }

// What each visit's portrait shows, which has to be what its description says.
fn pictures(tab: BrowserTab) -> List<Text> {
  List.filled_by(visits(tab).size, place => {
    visit = ".visits .page:nth-child({place + 1})"
    expect tab.name_of(css("{visit} .portrait")) == portrait(tab, visit)
    portrait(tab, visit)
  })
}

test "a page opens on the fish that really rose at each of its visits" {
  set_time_limit(3m)
  fish = Pond(:courtyard, 3).fish
  tab = open_game(called_as(muddled_calls))
  tab.click(listed_page("Biscuit"))
  expect visits(tab) == ["pinch 1", "pinch 2", "pinch 5"]
  expect pictures(tab) == [4, 4, 3].map(number => fish[number].description())
  expect fish[4].coat == :lemon and fish[3].coat == :orange
  expect tab.bounding_box(css(".open-page")) == tab.bounding_box(css(".notebook"))
  tab.click("Close")
  expect visits(tab).is_empty() and tab.is_focused(listed_page("Biscuit"))
}

test "at the millpond, a visit is in pencil, and its description has no coat" {
  set_time_limit(3m)
  survey = played_naively(Pond(:mill, 111))
  tab = open_game(survey)
  tab.click(listed_page("Agnes"))
  expect pictures(tab) == [survey.pond.fish[survey.sightings[0].fish].description(with_coat: false)]
}

test "the counts follow every correction, and a guess that's been typed stays" {
  set_time_limit(3m)
  tab = open_game(called_as(muddled_calls))
  tab.type("Your estimate", "8")
  join(tab, "Otto", "Edna")
  expect counts(tab) == "6 fish, 2 once" and tab.is_focused(listed_page("Edna"))
  expect listing(tab) == "Biscuit 3, Noodle 1, Miso 5, Edna 2, Yoyo 2, Greta 1"
  join(tab, "Noodle", "Edna")
  expect counts(tab) == "5 fish, 1 once" and tab.is_focused(listed_page("Noodle"))
  expect listing(tab) == "Biscuit 3, Noodle 3, Miso 5, Yoyo 2, Greta 1"
  move_visit(tab, "Biscuit", 5, "new")
  expect counts(tab) == "6 fish, 2 once" and tab.is_focused(listed_page("Bubbles"))
  expect listing(tab) == mended_listing and tab.value("Your estimate") == "8"
}

fn expect_refusal(tab: BrowserTab, pinch: Int) {
  expect tab.texts(role(:alert))
    == ["Two fish that rose together at pinch {pinch} can't share a page."]
  tab.click("Cancel")
  tab.click("Close")
}

test "a refusal names the earliest pinch, and neither it nor Cancel changes anything" {
  set_time_limit(3m)
  tab = open_game(called_as(muddled_calls))
  join(tab, "Biscuit", "Edna")
  expect_refusal(tab, 2)
  join(tab, "Yoyo", "Miso")
  expect_refusal(tab, 3)
  move_visit(tab, "Otto", 4, "Miso")
  expect not tab.is_visible("New page")
  expect_refusal(tab, 4)

  tab.click(listed_page("Otto"))
  tab.click("Join with another page")
  expect tab.texts(css(".choices b")) == ["Biscuit", "Noodle", "Miso", "Edna", "Yoyo", "Greta"]

  // A screen reader announces what's added to a live region that it has already found.
  expect tab.count(css("[role=alert]")) == 1 and tab.count(css("[role=alert] p")) == 0
  tab.press("escape")
  expect visits(tab) == ["pinch 4"]
  tab.press("escape")
  expect listing(tab) == muddled_listing and tab.is_focused(listed_page("Otto"))
  expect tab.is_disabled("Undo")
}

test "a move matches that visit's portrait, and a join matches the page's" {
  set_time_limit(3m)
  fish = Pond(:courtyard, 3).fish
  tab = open_game(called_as(muddled_calls))
  tab.click(listed_page("Biscuit"))
  tab.click("Move pinch 5")
  expect portrait(tab, ".matching") == fish[3].description()
  tab.click("Cancel")
  tab.click("Join with another page")
  expect portrait(tab, ".matching") == fish[4].description()
}
