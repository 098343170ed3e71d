import test_tabs { BrowserTab, css, role }
import ../players {
  at_second_pinch, call_all, called_as, choice, hold, listed_page, listing, muddled_calls,
  open_game, perfect_calls, played_naively,
}
import ../rules/pond { Pond }

with test_tabs

// Each kind of button that looks or corrects, in an order that they can be pressed in.
fn tour() -> List<Text> {
  [
    listed_page("Otto"),
    "Rename",
    "Save",
    "Join with another page",
    "Cancel",
    "Close",
    listed_page("Otto"),
    "Join with another page",
    choice("Miso"),
    choice("Edna"),
    listed_page("Biscuit"),
    "Move pinch 5",
    "New page",
    listed_page("Noodle"),
    "Move pinch 1",
    choice("Edna"),
    "Undo",
  ]
}

type Manner = double_click | held_enter | held_space | tap

test "a double click, a held key and a tap each do just what one click does" {
  set_time_limit(10m)
  tabs = List.filled_by(2, _ => open_game(called_as(muddled_calls)))
  for tab in tabs {
    tab.resize(320, 568)
    tab.type("Your estimate", "8")
  }

  manner = each(Manner.double_click, :held_enter, :held_space, :tap)
  for button in tour() {
    tabs[0].click(button)
    match manner {
      :double_click => tabs[1].double_click(button)
      :tap => tabs[1].tap(button)
      :held_enter | :held_space => {
        tabs[1].focus(button)
        hold(tabs[1], if manner == :held_enter { "enter" } else { "space" }, 3)
      }
    }

    expect (button, tabs[1].texts(css(".notebook"))) == (button, tabs[0].texts(css(".notebook")))
  }

  expect listing(tabs[1]) == "Biscuit 2, Noodle 1, Miso 5, Edna 2, Yoyo 2, Greta 1, Bubbles 1"
}

test "a double click that makes a correction doesn't go on to the guess that lay under it" {
  set_time_limit(3m)
  tab = open_game(played_naively(Pond(:courtyard, 3)))

  // In a shorter window, the guess would scroll out from under the pointer.
  tab.resize(320, 800)
  tab.type("Your estimate", "8")
  under = tab.bounding_box(each("One fewer", "One more", "Clear the water"))
  tab.click(listed_page("Biscuit"))
  tab.click("Join with another page")
  pages = tab.bounding_box(css(".choices"))
  tab.point_at(css(".choices"), under.x + 15.0 - pages.x, under.y + 15.0 - pages.y)
  tab.double_click(css(".choices"))
  expect tab.is_visible("1 correction so far") and tab.value("Your estimate") == "8"
  expect tab.bounding_box("One more").y == under.y
}

test "a held Escape goes back just one step" {
  set_time_limit(3m)
  tab = open_game(called_as(muddled_calls))
  tab.click(listed_page("Otto"))
  tab.click(each("Join with another page", "Rename"))
  hold(tab, "escape", 3)
  expect tab.is_visible("Otto’s visits")
}

test "a T that's held at the last pinch doesn't type into the guess" {
  set_time_limit(3m)
  tab = at_second_pinch()
  for pinch, names in perfect_calls {
    if pinch > 0 { tab.click("Throw the next pinch") }
    call_all(tab, names.map(name => name[..]))
  }

  hold(tab, "t", 5)
  expect tab.value("Your estimate") == "" and not tab.is_visible(role(:alert))
  for key in ["8", "enter"] { tab.press(key) }
  expect tab.is_visible("There were 8 goldfish.")
}
