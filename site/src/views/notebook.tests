import test_tabs { BrowserTab, css, role, wait }
import ../eyesight { portrait }
import ../players {
  at_second_pinch, call_all, calls, click_water, known_pond, open_pond, page_names,
}
import ../rules/pond { Pond }

with test_tabs

test "new fish get pages, and the next pinch waits for the last of them" {
  tab = open_pond(known_pond)
  tab.click("Throw the first pinch")
  expect tab.is_visible("Pinch 1 of 5") and calls(tab) == ["Who?", "Who?", "Who?"]
  call_all(tab, ["new", "new"])
  expect tab.texts(role(:status)) == ["It’s the first pinch, so fish C must be new."]
  expect tab.is_disabled("Throw the next pinch")
  call_all(tab, ["new"])
  expect page_names(tab) == ["Biscuit", "Noodle", "Miso"]
  tab.click("Throw the next pinch")
  expect tab.is_visible("Pinch 2 of 5") and tab.count(css(".flakes .thrown")) == 2
}

test "a page shows the fish that began it, and a returning fish looks the same" {
  tab = at_second_pinch()
  noodle = Pond(:courtyard, 3).fish[5].description()
  expect tab.attribute(css(".page:nth-child(2) .portrait"), "aria-label") == noodle
  expect tab.has_text(css(".riser:first-child"), noodle)
}

test "a page keeps the picture of the fish that began it, even once others are given its name" {
  set_time_limit(3m)
  fish = Pond(:courtyard, 3).fish
  tab = at_second_pinch()
  call_all(tab, ["Miso", "new", "Noodle"])
  expect pictures(tab) == [4, 5, 0, 4].map(number => fish[number].description())

  // The next fish B is new as well, so its page takes the place of the last one's.
  tab.click("Throw the next pinch")
  call_all(tab, ["Biscuit", "new", "new"])
  expect pictures(tab) == [4, 5, 0, 4, 0, 7].map(number => fish[number].description())
}

fn pictures(tab: BrowserTab) -> List<Text> {
  List.filled_by(tab.count(css(".page")), place => portrait(tab, ".page:nth-child({place + 1})"))
}

test "a call can be changed until the next pinch" {
  tab = at_second_pinch()
  call_all(tab, ["new", "Biscuit", "Miso"])
  expect calls(tab) == ["Edna new", "Biscuit returning", "Miso returning"]
  tab.click(css(".riser:first-child"))
  call_all(tab, ["Noodle"])
  expect calls(tab) == ["Noodle returning", "Biscuit returning", "Miso returning"]
  expect page_names(tab) == ["Biscuit", "Noodle", "Miso"]
  expect tab.texts(css(".page .letter")) == ["B", "A", "C"]
}

test "one name can't go to two fish that are up together" {
  tab = at_second_pinch()
  call_all(tab, ["Biscuit", "Biscuit"])
  expect calls(tab) == ["Who?", "Biscuit returning", "Who?"]
  expect tab.texts(role(:status)) == ["Is fish A new, or one of those below?"]
}

test "C picks nothing when just two fish are up" {
  set_time_limit(3m)
  tab = at_second_pinch()
  for names in [["Noodle", "Biscuit", "Miso"], ["new", "Miso", "new"]] {
    call_all(tab, names)
    tab.press("t")
  }

  for key in ["b", "c"] { tab.press(key) }
  expect tab.texts(role(:status)) == ["Is fish B new, or one of those below?"]
  for key in ["n", "n"] { tab.press(key) }
  expect tab.texts(role(:status)) == ["All called. Pick a letter to change your mind."]
}

test "open water takes the next pinch only once everyone has been called" {
  tab = at_second_pinch()
  wait(1s)
  click_water(tab, 30.0, 150.0)
  expect tab.is_visible("Pinch 2 of 5")
  call_all(tab, ["Noodle", "Biscuit", "Miso"])
  click_water(tab, 30.0, 150.0)
  expect tab.is_visible("Pinch 3 of 5")
}

test "a click on a fish picks it out, and doesn't end the feeding" {
  tab = at_second_pinch()
  call_all(tab, ["Noodle", "Biscuit", "Miso"])
  wait(3s)
  click_water(tab, 500.0, 265.0)
  expect tab.texts(css(".riser[aria-pressed=true] .called")) == ["Noodle returning"]
  click_water(tab, 255.0, 385.0)
  expect tab.texts(css(".riser[aria-pressed=true] .called")) == ["Miso returning"]
}
