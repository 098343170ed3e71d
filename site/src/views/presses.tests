import json
import test_tabs { BrowserTab, css, role, wait }
import ../players {
  at_second_pinch, call_all, called_as, choice, hold, listed_page, listing, muddled_calls,
  open_game, perfect_calls, played_naively,
}
import ../rules/pond { Pond }
import ../rules/progress { Progress, progress_of }

with test_tabs

// Each kind of button that looks or corrects, in an order that they can be pressed in.
fn tour() -> List<Text> {
  [
    listed_page("Otto"),
    "Rename",
    "Save",
    "Join with another page",
    "Cancel",
    "Close",
    listed_page("Otto"),
    "Join with another page",
    choice("Miso"),
    choice("Edna"),
    listed_page("Biscuit"),
    "Move pinch 5",
    "New page",
    listed_page("Noodle"),
    "Move pinch 1",
    choice("Edna"),
    "Undo",
  ]
}

type Manner = double_click | held_enter | held_space | tap

test "a double click, a held key and a tap each do just what one click does" {
  set_time_limit(10m)
  tabs = List.filled_by(2, _ => open_game(called_as(muddled_calls)))
  for tab in tabs {
    tab.resize(320, 568)
    tab.type("Your estimate", "8")
  }

  manner = each(Manner.double_click, :held_enter, :held_space, :tap)
  for button in tour() {
    tabs[0].click(button)
    match manner {
      :double_click => tabs[1].double_click(button)
      :tap => tabs[1].tap(button)
      :held_enter | :held_space => {
        tabs[1].focus(button)
        hold(tabs[1], if manner == :held_enter { "enter" } else { "space" }, 3)
      }
    }

    expect (button, tabs[1].texts(css(".notebook"))) == (button, tabs[0].texts(css(".notebook")))
  }

  expect listing(tabs[1]) == "Biscuit 2, Noodle 1, Miso 5, Edna 2, Yoyo 2, Greta 1, Bubbles 1"
}

test "a double click that makes a correction doesn't go on to the guess that lay under it" {
  set_time_limit(3m)
  tab = open_game(played_naively(Pond(:courtyard, 3)))

  // In a shorter window, the guess would scroll out from under the pointer.
  tab.resize(320, 800)
  tab.type("Your estimate", "8")
  under = tab.bounding_box(each("One fewer", "One more", "Clear the water"))
  tab.click(listed_page("Biscuit"))
  tab.click("Join with another page")
  pages = tab.bounding_box(css(".choices"))
  tab.point_at(css(".choices"), under.x + 15.0 - pages.x, under.y + 15.0 - pages.y)
  tab.double_click(css(".choices"))
  expect tab.is_visible("1 correction so far") and tab.value("Your estimate") == "8"
  expect tab.bounding_box("One more").y == under.y
}

test "a held Escape goes back just one step" {
  set_time_limit(3m)
  tab = open_game(called_as(muddled_calls))
  tab.click(listed_page("Otto"))
  tab.click(each("Join with another page", "Rename"))
  hold(tab, "escape", 3)
  expect tab.is_visible("Otto’s visits")
}

test "a T that's held at the last pinch doesn't type into the guess" {
  set_time_limit(3m)
  tab = at_second_pinch()
  for pinch, names in perfect_calls {
    if pinch > 0 { tab.click("Throw the next pinch") }
    call_all(tab, names.map(name => name[..]))
  }

  hold(tab, "t", 5)
  expect tab.value("Your estimate") == "" and not tab.is_visible(role(:alert))
  for key in ["8", "enter"] { tab.press(key) }
  expect tab.is_visible("There were 8 goldfish.")
}

// The muddled game, with this many pinches thrown and this many calls made.
fn part_way(pinches: Int, calls: Int) -> Progress {
  whole = progress_of(called_as(muddled_calls))
  Progress { ..whole, times_moved_on: pinches, calls: whole.calls[..calls] }
}

// The welcome, a feeding before and after its calls, and the end of the last one.
const moments = [(0, 0), (2, 3), (2, 6), (5, 14)]

// All that the page shows after these steps, with what's in its fields, and what has the focus.
fn outcome(tab: BrowserTab, start: Progress, steps: fn()) -> (Text, Text) {
  for key in ["game", "game/courtyard/3"] {
    tab.store(:tab, key, json.encode(start), is_heard: false)
  }

  tab.reload()
  wait(500ms)
  steps()
  (tab.screen(), if tab.count(css(":focus")) == 1 { tab.name_of(css(":focus")) } else { "" })
}

test "from the welcome to the last pinch, a held key does just what one press does" {
  set_time_limit(10m)
  (pinches, calls) = moments[each(0..4)]
  start = part_way(pinches, calls)
  tab = open_game(start.resume())
  for key in ["a", "b", "c", "n", "r", "t", "enter", "escape"] {
    outcomes = [0, 3].map(repeats => outcome(tab, start, () => hold(tab, key, repeats)))
    expect (key, outcomes[1]) == (key, outcomes[0])
  }
}

test "a key that's already held doesn't type in a field as it opens, but one pressed there does" {
  set_time_limit(3m)
  (button, field, text) =
    each(("Make your estimate", "Your estimate", ""), ("Rename", "Name", "Yoyo"))
  tab = open_game(part_way(5, 14).resume())
  tab.key_down("x")
  tab.click(button)

  // Shift doesn't stop a key from repeating.
  for _ in 0..2 {
    tab.key_repeat("x")
    tab.press("shift")
  }

  tab.key_up("x")
  expect tab.value(field) == text
  hold(tab, "x", 3)
  hold(tab, "backspace", 1)
  expect tab.value(field) == "xx"
}

test "a held Tab goes on through a text field" {
  set_time_limit(3m)
  tab = open_game(called_as(muddled_calls))
  tab.focus("One fewer")
  hold(tab, "tab", 1)
  expect tab.is_focused("One more")
}

test "a double click anywhere on the water does just what one click does" {
  set_time_limit(10m)
  (pinches, calls) = moments[each(0..4)]
  start = part_way(pinches, calls)
  tab = open_game(start.resume())
  tab.resize(1200, 800)
  tab.set_reduced_motion(each(false, true))
  for (x, y) in [(380.0, 740.0), (380.0, 400.0), (100.0, 100.0), (245.0, 500.0)] {
    outcomes = [false, true].map(is_double => outcome(tab, start, () => {
      tab.point_at(css("#pond"), x, y)
      if is_double { return tab.double_click(css("#pond")) }
      tab.pointer_down()
      tab.pointer_up()
    }))

    expect (x, y, outcomes[1]) == (x, y, outcomes[0])
  }
}

test "a double click on the water that drops a rename doesn't throw the next pinch" {
  set_time_limit(3m)
  tab = open_game(part_way(2, 6).resume())
  tab.click("Rename")
  tab.point_at(css(".rename"), -700.0, -600.0)
  tab.double_click(css(".rename"))
  expect tab.is_visible("Pinch 2 of 5") and tab.count(css(".rename")) == 0
}
