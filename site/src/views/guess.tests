import test_tabs { css, role, wait }
import ../players { at_guess, at_verdict, muddled_calls, perfect_calls }

with test_tabs

test "the guess is made from the player's own notebook, mistakes and all" {
  set_time_limit(3m)
  tab = at_guess(muddled_calls)
  expect tab.has_text(
    css(".guessing"),
    "has 7 fish from 14 sightings, and you met 4 of them only once",
  )
  expect tab.texts(css(".page b")) == ["Biscuit", "Noodle", "Miso", "Edna", "Yoyo", "Greta", "Otto"]
  expect tab.texts(css(".page small"))
    == ["3 visits", "1 visit", "5 visits", "1 visit", "2 visits", "1 visit", "1 visit"]
}

test "only a whole number from 1 to 99 clears the water" {
  set_time_limit(3m)
  tab = at_guess(perfect_calls)
  expect tab.is_disabled("Clear the water") and not tab.is_visible(role(:alert))
  for typed in ["0", "100", "7.5", "lots", "-3"] {
    tab.type("Your estimate", typed)
    tab.press("enter")
    expect tab.is_disabled("Clear the water") and tab.is_visible(role(:alert))
  }

  tab.type("Your estimate", " 8 ")
  tab.press("enter")
  expect tab.is_visible("You said 8, which is exactly right! 2 of them never rose.")
}

test "the buttons count from the notebook, and stop at the ends" {
  set_time_limit(3m)
  tab = at_guess(perfect_calls)
  tab.click("One more")
  expect tab.value("Your estimate") == "7"
  for (typed, button) in [("1", "One fewer"), ("99", "One more")] {
    tab.type("Your estimate", typed)
    tab.click(button)
    expect tab.value("Your estimate") == typed
  }
}

test "the water clears after the guess, and is murky again in the next pond" {
  set_time_limit(3m)
  tab = at_verdict(perfect_calls, 5)
  expect tab.is_visible("There were 8 goldfish.")
  expect tab.is_visible("You said 5, which is 3 too few. 2 of them never rose.")
  wait(4s)
  expect tab.color_at(css("#pond"), 15.0, 400.0).a < 220
  tab.click("Another pond")
  wait(1s)
  expect tab.color_at(css("#pond"), 15.0, 400.0).a == 255
    and tab.is_visible("Throw the first pinch")
}
