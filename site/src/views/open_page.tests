import test_tabs { BrowserTab, css }
import ../eyesight { portrait }
import ../players { called_as, listed_page, muddled_calls, open_game, played_naively }
import ../rules/pond { Pond }

with test_tabs

fn visits(tab: BrowserTab) -> List<Text> { tab.texts(css(".visits .page b")) }

// What each visit's portrait shows, which has to be what its description says.
fn pictures(tab: BrowserTab) -> List<Text> {
  List.filled_by(visits(tab).size, place => {
    visit = ".visits .page:nth-child({place + 1})"
    expect tab.name_of(css("{visit} .portrait")) == portrait(tab, visit)
    portrait(tab, visit)
  })
}

test "a page opens on the fish that really rose at each of its visits" {
  set_time_limit(3m)
  fish = Pond(:courtyard, 3).fish
  tab = open_game(called_as(muddled_calls))
  tab.click(listed_page("Biscuit"))
  expect visits(tab) == ["pinch 1", "pinch 2", "pinch 5"]
  expect pictures(tab) == [4, 4, 3].map(number => fish[number].description())
  expect fish[4].coat == :lemon and fish[3].coat == :orange
  expect tab.bounding_box(css(".open-page")) == tab.bounding_box(css(".notebook"))
  tab.click("Close")
  expect visits(tab).is_empty() and tab.is_focused(listed_page("Biscuit"))
}

test "at the millpond, a visit is in pencil, and its description has no coat" {
  set_time_limit(3m)
  survey = played_naively(Pond(:mill, 111))
  tab = open_game(survey)
  tab.click(listed_page("Agnes"))
  expect pictures(tab) == [survey.pond.fish[survey.sightings[0].fish].description(with_coat: false)]
}
