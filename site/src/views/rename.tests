import test_tabs { BrowserTab, css, role }
import ../players {
  at_second_pinch, call_all, called_as, calls, is_renaming, known_pond, listed_page, listing,
  make_guess, muddled_calls, open_game, open_pond, page_names, page_of, perfect_calls, rename,
  with_a_called,
}

with test_tabs

test "a page goes by the player's name to the end of the game, but not in a friend's link" {
  set_time_limit(3m)
  tab = open_pond(known_pond)
  for key in ["t", "r"] { tab.press(key) }
  expect tab.is_disabled("Rename") and not is_renaming(tab)
  tab.click("New fish")
  expect tab.is_disabled("Rename")
  tab.click(css(".riser:first-child"))
  rename(tab, " Two-spot ")
  expect calls(tab) == ["Two-spot new", "Who?", "Who?"] and page_names(tab) == ["Two-spot"]
  tab.press("b")
  call_all(tab, ["new", "new"])
  for names in perfect_calls {
    tab.press("t")
    for name in names { call_all(tab, [name.replace("Biscuit", "Two-spot")]) }
  }

  tab.press("t")
  make_guess(tab, 8)
  expect tab.texts(css(".everyone b"))
    == ["Two-spot", "Noodle", "Miso", "Yoyo", "Greta", "Bubbles", "never rose", "never rose"]
  expect tab.is_visible("No mix-ups. You knew every fish, every time.")
  expect tab.count(css(".stars .earned")) == 3
  tab.press("r")
  expect not is_renaming(tab) and not tab.is_visible("Rename")

  tab.click("Challenge a friend")
  expect tab.copied() == "https://page.test{known_pond}"
  friend = open_pond(known_pond)
  for key in ["t", "n"] { friend.press(key) }
  expect page_names(friend) == ["Biscuit"]
}

test "the keyboard alone renames a page, whose letters aren't shortcuts, and the name is kept" {
  set_time_limit(3m)
  tab = at_second_pinch()
  tab.press_in(page_of("Noodle"), "enter")
  for key in ["a", "r"] { tab.press(key) }
  expect tab.is_focused("Name") and tab.value("Name") == "Noodle"
  for key in ["T", "a", "n", "space", "c", "a", "b", "enter"] { tab.press(key) }
  expect tab.is_focused(page_of("Tan cab"))
  for look in 0..3 {
    if look == 1 { tab.reload() }
    if look == 2 {
      for address in ["/?site=garden&pond=5", known_pond] { tab.visit(address) }
    }

    expect tab.is_visible("Pinch 2 of 5") and calls(tab) == ["Tan cab returning", "Who?", "Who?"]
    expect page_names(tab) == ["Biscuit", "Tan cab", "Miso"]
  }
}

test "a name that's refused says why, and neither it nor one that's dropped changes anything" {
  set_time_limit(3m)
  tab = with_a_called("Miso")
  saved = tab.stored(:tab, "game")
  tab.click("Rename")

  // A screen reader announces what's added to a live region that it has already found.
  expect tab.count(css("[role=alert]")) == 1 and tab.count(css("[role=alert] p")) == 0
  for (typed, why) in [
    ("", "A name needs at least 1 character."),
    ("   ", "A name needs at least 1 character."),
    ("Marmalade 2", "A name can’t have more than 10 characters."),
    ("noodle", "Another page is already called Noodle."),
  ] {
    tab.type("Name", typed)
    tab.press("enter")
    expect tab.texts(role(:alert)) == [why] and tab.value("Name") == typed
  }

  tab.type("Name", "Sunny")
  tab.press("escape")
  expect not is_renaming(tab) and tab.is_focused("Rename")
  tab.click("Rename")
  expect tab.value("Name") == "Miso" and tab.count(css("[role=alert] p")) == 0
  tab.type("Name", "Sunny")
  tab.click("Cancel")
  expect page_names(tab) == ["Biscuit", "Noodle", "Miso"] and tab.stored(:tab, "game") == saved
}

test "ten characters are accepted and shown as they are, however they're typed" {
  set_time_limit(3m)
  tab = with_a_called("Miso")
  for (typed, shown) in [
    ("<b>Zo\u{eb}</b>", "<b>Zoë</b>"),
    ("Marmalade2", "Marmalade2"),
    ("<b>Zoe\u{308}</b>", "<b>Zoë</b>"),
  ] {
    rename(tab, typed)
    expect page_names(tab) == ["Biscuit", "Noodle", shown] and calls(tab)[0] == "{shown} returning"
  }
}

test "a name goes with its page when a call is changed" {
  set_time_limit(3m)
  tab = with_a_called("new")
  rename(tab, "Ginger")
  expect page_names(tab) == ["Biscuit", "Noodle", "Miso", "Ginger"]
  call_all(tab, ["Noodle"])
  expect page_names(tab) == ["Biscuit", "Noodle", "Miso"]
  for key in ["a", "n"] { tab.press(key) }
  expect page_names(tab) == ["Biscuit", "Noodle", "Miso", "Edna"]
}

// The browser keeps the first page in memory, with the field still open.
test "Back doesn't offer to rename a page that has since gone" {
  set_time_limit(3m)
  tab = with_a_called("new")
  tab.click("Rename")
  tab.visit("/")
  tab.press("a")
  call_all(tab, ["Noodle"])
  tab.back()
  expect calls(tab)[0] == "Noodle returning" and not is_renaming(tab)
}

test "no shortcut plays the game while the field is open, even if the focus has left it" {
  set_time_limit(3m)
  tab = at_second_pinch()
  call_all(tab, ["Noodle", "Biscuit", "Miso"])
  tab.click("Rename")
  tab.click(css(".rename h2"))
  for key in ["a", "n", "t"] { tab.press(key) }
  expect calls(tab) == ["Noodle returning", "Biscuit returning", "Miso returning"]
  expect tab.value("Name") == "Miso"
}

const misleading_names: List<(Text, Text)> = [
  ("B", "A name can’t be A, B or C, which tag the fish that are up."),
  (" c ", "A name can’t be A, B or C, which tag the fish that are up."),
  ("Never Rose", "A name can’t be “never rose”, which tags a fish that stayed below."),
  ("not Miso", "A name can’t begin with the word “not”, which tags a mistaken fish."),
  ("NOT sure", "A name can’t begin with the word “not”, which tags a mistaken fish."),
  ("Miso ×2", "A name can’t have a “×”, which tags a fish that has several pages."),
  ("\u{2800}", "A name needs at least 1 character."),
  ("\u{1}", "A name needs at least 1 character."),
]

test "a name that passes for a tag, or for nothing, is refused in a feeding and at the guess" {
  set_time_limit(3m)
  is_at_guess = each(false, true)
  tab = if is_at_guess { open_game(called_as(muddled_calls)) } else { with_a_called("new") }
  if is_at_guess { tab.click(listed_page("Edna")) }
  saved = tab.stored(:tab, "game")
  for (typed, why) in misleading_names {
    tab.click("Rename")
    tab.paste("Name", typed)
    tab.press("enter")
    expect (typed, tab.texts(css(".rename [role=alert]"))) == (typed, [why])
    expect tab.value("Name") == typed
    tab.press("escape")
    expect page_names(tab)[3] == "Edna" and tab.stored(:tab, "game") == saved
  }

  if is_at_guess { expect tab.is_disabled(css(".corrections button")) }
  for typed in ["D", "Bee", "Notch", "Rose", "Miso x2"] {
    rename(tab, typed)
    expect page_names(tab)[3] == typed and not is_renaming(tab)
  }
}

// This text was saved by the last version that accepted such a name, so leave it as it is.
test "a game that was saved with a page named B opens whole, and that page has another name" {
  set_time_limit(3m)
  text = `{"site":"courtyard","number":3,"times_moved_on":6,`
    + `"names":[0,1,2,3,0,2,6,2,8,2,10,6,2,0],"titles":[[0,"Biscuit"],[1,"Noodle"],[2,"Miso"],`
    + `[3,"Edna"],[6,"Yoyo"],[8,"Greta"],[10,"Otto"]],`
    + `"corrections":[[2,"B"],[6,"Spot"],{"join":[10,3]}]}`
  tab = open_pond(known_pond)
  tab.store(:tab, "game", text, is_heard: false)
  for _ in 0..2 {
    tab.reload()
    expect listing(tab) == "Biscuit 3, Noodle 1, Fish 1 5, Edna 2, Spot 2, Greta 1"
    expect tab.is_visible("1 correction so far")
  }
}

// An earlier version could have saved this text, so leave it as it is.
test "a saved name that's now refused gets the next stand-in that the save doesn't use" {
  text = `{"site":"courtyard","number":3,"times_moved_on":2,"names":[0,1,2],`
    + `"titles":[[0,"B"],[1,"fish 1"],[2,"not Miso"]]}`
  tab = open_pond(known_pond)
  tab.store(:tab, "game", text, is_heard: false)
  tab.reload()
  expect tab.is_visible("Pinch 2 of 5") and page_names(tab) == ["Fish 2", "fish 1", "Fish 3"]
}
