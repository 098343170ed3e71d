// Leaving a pond in the middle of a game.
import test_tabs
import ./players { at_second_pinch, calls, known_pond }

with test_tabs

test "leaving a pond asks first" {
  tab = at_second_pinch()
  tab.click("Leave")
  tab.click("Keep counting")
  expect tab.is_visible("Pinch 2 of 5")
  tab.click("Leave")
  tab.click("Leave it")
  expect tab.is_visible("Throw the first pinch") and tab.address() == "/"
  expect not tab.is_visible("Courtyard pool no. 3")
}

test "the keys make no calls behind the question about leaving" {
  tab = at_second_pinch()
  tab.click("Leave")
  tab.press("n")
  tab.click("Keep counting")
  expect calls(tab) == ["Who?", "Who?", "Who?"]
  tab.press("n")
  expect calls(tab) == ["Edna new", "Who?", "Who?"]
}

test "a reload after leaving a friend's pond stays at the new one" {
  tab = at_second_pinch()
  tab.click("Leave")
  tab.click("Leave it")
  tab.press("t")
  before = tab.screen()
  tab.reload()
  expect tab.screen() == before and not tab.is_visible("Courtyard pool no. 3")
}

test "a pond that was left starts afresh from its link" {
  tab = at_second_pinch()
  tab.click("Leave")
  tab.click("Leave it")
  tab.visit(known_pond)
  expect tab.is_visible("Courtyard pool no. 3") and tab.is_visible("Throw the first pinch")
}
