import test_tabs { css, role, wait }
import ../players {
  at_guess, at_verdict, called_as, counts, join, known_pond, listed_page, listing, make_guess,
  mend_muddle, mended_listing, muddled_calls, muddled_listing, open_game, page_names, perfect_calls,
}

with test_tabs

test "the guess is made from the player's own notebook, mistakes and all" {
  set_time_limit(3m)
  tab = at_guess(muddled_calls)
  expect tab.has_text(
    css(".guessing"),
    "has 7 fish from 14 sightings, and you met 4 of them only once",
  )
  expect page_names(tab) == ["Biscuit", "Noodle", "Miso", "Edna", "Yoyo", "Greta", "Otto"]
  expect tab.texts(css(".page small"))
    == ["3 visits", "1 visit", "5 visits", "1 visit", "2 visits", "1 visit", "1 visit"]
}

test "only a whole number from 1 to 99 clears the water" {
  set_time_limit(3m)
  tab = at_guess(perfect_calls)
  expect tab.is_disabled("Clear the water") and not tab.is_visible(role(:alert))
  for typed in ["0", "100", "7.5", "lots", "-3"] {
    tab.type("Your estimate", typed)
    tab.press("enter")
    expect tab.is_disabled("Clear the water") and tab.is_visible(role(:alert))
  }

  tab.type("Your estimate", " 8 ")
  tab.press("enter")
  expect tab.is_visible("You said 8, which is exactly right! 2 of them never rose.")
}

test "the buttons count from the notebook, and stop at the ends" {
  set_time_limit(3m)
  tab = at_guess(perfect_calls)
  tab.click("One more")
  expect tab.value("Your estimate") == "7"
  for (typed, button) in [("1", "One fewer"), ("99", "One more")] {
    tab.type("Your estimate", typed)
    tab.click(button)
    expect tab.value("Your estimate") == typed
  }
}

test "the water clears after the guess, and is murky again in the next pond" {
  set_time_limit(3m)
  tab = at_verdict(perfect_calls, 5)
  expect tab.is_visible("There were 8 goldfish.")
  expect tab.is_visible("You said 5, which is 3 too few. 2 of them never rose.")
  wait(4s)
  expect tab.color_at(css("#pond"), 15.0, 400.0).a < 220
  tab.click("Another pond")
  wait(1s)
  expect tab.color_at(css("#pond"), 15.0, 400.0).a == 255
    and tab.is_visible("Throw the first pinch")
}

test "corrections outlast a reload and another pond, and can then all be undone" {
  set_time_limit(3m)
  tab = at_guess(muddled_calls)
  mend_muddle(tab)
  tab.reload()
  expect listing(tab) == mended_listing
  tab.visit("/?site=garden&pond=5")
  tab.visit(known_pond)
  expect listing(tab) == mended_listing and tab.texts(role(:status)) == ["3 corrections so far"]
  for expected in ["5 fish, 1 once", "6 fish, 2 once", "7 fish, 4 once"] {
    tab.click("Undo")
    expect counts(tab) == expected
  }

  expect listing(tab) == muddled_listing and tab.is_disabled("Undo") and tab.is_focused("Undo")
  make_guess(tab, 8)
  expect tab.screen() == at_verdict(muddled_calls, 8).screen()
}

// The browser keeps the first page in memory, with Otto still open.
test "Back doesn't show an open page that has since been joined to another" {
  set_time_limit(3m)
  tab = open_game(called_as(muddled_calls))
  tab.click(listed_page("Otto"))
  tab.click("Join with another page")
  tab.visit("/")
  join(tab, "Otto", "Edna")
  tab.back()
  expect counts(tab) == "6 fish, 2 once" and tab.count(css(".open-page")) == 0
}

test "if Back finds that the page with the focus has gone, the focus stays at the guess" {
  set_time_limit(3m)
  tab = open_game(called_as(muddled_calls))
  tab.focus(listed_page("Otto"))
  tab.visit("/")
  join(tab, "Otto", "Edna")
  tab.back()
  expect tab.is_focused(css(".guessing"))
  tab.press("tab")
  expect tab.is_focused("One fewer")
}

test "a correction or an Undo that can't be saved says so" {
  set_time_limit(3m)
  tab = open_game(called_as(muddled_calls))
  join(tab, "Otto", "Edna")
  tab.set_storage_full(true)
  if each(true, false) { tab.click("Undo") } else { join(tab, "Noodle", "Edna") }
  expect tab.has_text(css(".toast"), "isn’t saving your game")
}

test "on a phone, the guess, the line about corrections and Undo are all in sight" {
  set_time_limit(3m)
  tab = open_game(called_as(muddled_calls))
  tab.resize(320, 568)
  expect tab.has_text(css("footer"), "Open a page to correct it.")
  (button, footer) = (tab.bounding_box("Clear the water"), tab.bounding_box(css("footer")))
  expect button.y + button.height <= footer.y and footer.y + footer.height <= 568.0
}
