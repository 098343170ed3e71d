import test_tabs { css }
import ./players { at_second_pinch, at_verdict, call_all, calls, muddled_calls, open_pond }

with test_tabs

test "a reload in the middle of a feeding loses nothing" {
  tab = at_second_pinch()
  call_all(tab, ["Noodle"])
  tab.reload()
  expect tab.is_visible("Pinch 2 of 5") and calls(tab) == ["Noodle returning", "Who?", "Who?"]
  expect tab.is_visible("Is fish B new, or one of those below?")
}

test "a reload doesn't give a second guess" {
  set_time_limit(3m)
  tab = at_verdict(muddled_calls, 9)
  tab.reload()
  expect tab.texts(css(".figures dd")) == ["9", "6", "8"] and tab.count(css(".mix-up")) == 2
}

test "a link to another pond starts that one" {
  tab = at_second_pinch()
  tab.visit("/?site=garden&pond=3")
  expect tab.is_visible("Garden pond no. 3") and tab.is_visible("Throw the first pinch")
}

test "a save that can't be read is a fresh start" {
  tab = open_pond("/")
  tab.store(:tab, "game", `{"site":"garden","number":0}`, is_heard: false)
  tab.reload()
  expect tab.has_text(css(".pool p"), "Courtyard pool") and tab.is_visible("Throw the first pinch")
}
