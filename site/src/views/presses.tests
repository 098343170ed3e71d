// One press acts once. The sweeps come first, then the exceptions, and then particular cases.
import json
import test_tabs { BrowserTab, css, role, wait }
import ../players {
  asked_about, at_second_pinch, call_all, called_as, calls, choice, click_water, hold, is_renaming,
  known_pond, listed_page, listing, muddled_calls, open_game, open_pond, page_names, page_of,
  perfect_calls, played_naively, with_a_called,
}
import ../rules/pond { Pond }
import ../rules/progress { Progress, progress_of }

with test_tabs

// The muddled game, with this many pinches thrown and this many calls made.
fn part_way(pinches: Int, calls_made: Int) -> Progress {
  whole = progress_of(called_as(muddled_calls))
  Progress { ..whole, times_moved_on: pinches, calls: whole.calls[..calls_made] }
}

type Press = key(Text) | click(button: Text) | enter(button: Text) | water(x: F64, y: F64)

// A heavy press is a double click, or a key that's held.
fn make(tab: BrowserTab, press: Press, is_heavy: Bool) {
  repeats = if is_heavy { 3 } else { 0 }
  match press {
    :key(key) => hold(tab, key, repeats)
    :click(button) | :enter(button) if tab.is_disabled(button) => {}
    :click(button) => if is_heavy { tab.double_click(button) } else { tab.click(button) }
    :enter(button) => {
      tab.focus(button)
      hold(tab, "enter", repeats)
    }
    :water(x, y) if is_heavy => {
      tab.point_at(css("#pond"), x, y)
      tab.double_click(css("#pond"))
    }
    :water(x, y) => click_water(tab, x, y)
  }
}

// All that the page shows after this press, with what's in its fields, and what has the focus.
fn outcome(tab: BrowserTab, start: Progress, press: Press, is_heavy: Bool) -> (Text, Text) {
  for key in ["game", "game/courtyard/3"] {
    tab.store(:tab, key, json.encode(start), is_heard: false)
  }

  tab.reload()
  wait(500ms)
  make(tab, press, is_heavy)
  (tab.screen(), if tab.count(css(":focus")) == 1 { tab.name_of(css(":focus")) } else { "" })
}

fn expect_to_act_once(tab: BrowserTab, start: Progress, presses: [Press]) {
  for press in presses {
    (heavy, light) = (outcome(tab, start, press, true), outcome(tab, start, press, false))
    expect (press, heavy.0) == (press, light.0)

    // The rest of a double click may take the focus, if its button has just been disabled.
    if press is not :click(_) { expect (press, heavy.1) == (press, light.1) }
  }
}

// The welcome, the second pinch before and after its calls, and the end of the last one.
fn moments() -> List<Progress> {
  [part_way(0, 0), part_way(2, 3), part_way(2, 6), part_way(5, 14)]
}

// The second pinch, with every fish called new.
fn all_new() -> Progress { Progress { ..part_way(2, 6), calls: [0, 1, 2, 3, 4, 5] } }

test "from the welcome to the last pinch, a held key does just what one press does" {
  set_time_limit(10m)
  start = (moments() + [all_new()])[each(0..5)]
  keys = ["a", "b", "c", "n", "r", "t", "enter", "escape"]
  expect_to_act_once(open_game(start.resume()), start, keys.map(key => Press.key(key)))
}

test "after the first pinch, a double click or a held Enter presses each kind of button once" {
  set_time_limit(10m)
  start = [part_way(2, 3), all_new()][each(0, 1)]
  tab = open_game(start.resume())
  tab.resize(320, 568)
  for button in [
    css(".riser:last-child"), css(".prompt button"), page_of("Miso"), css("footer :last-child"),
  ] {
    expect_to_act_once(tab, start, [:click(button), :enter(button)])
  }
}

test "a double click anywhere on the water does just what one click does" {
  set_time_limit(10m)
  start = moments()[each(0..4)]
  tab = open_game(start.resume())
  tab.resize(1200, 800)
  tab.set_reduced_motion(each(false, true))
  spots = [(380.0, 740.0), (380.0, 400.0), (100.0, 100.0), (245.0, 500.0)]
  expect_to_act_once(tab, start, spots.map(((x, y)) => Press.water(x, y)))
}

// Each kind of button that looks or corrects, in an order that they can be pressed in.
fn tour() -> List<Text> {
  [
    listed_page("Otto"),
    "Rename",
    "Save",
    "Join with another page",
    "Cancel",
    "Close",
    listed_page("Otto"),
    "Join with another page",
    choice("Miso"),
    choice("Edna"),
    listed_page("Biscuit"),
    "Move pinch 5",
    "New page",
    listed_page("Noodle"),
    "Move pinch 1",
    choice("Edna"),
    "Undo",
  ]
}

type Manner = double_click | held_enter | held_space | tap

test "at the guess, a double click, a held key and a tap each do just what one click does" {
  set_time_limit(10m)
  tabs = List.filled_by(2, _ => open_game(called_as(muddled_calls)))
  for tab in tabs {
    tab.resize(320, 568)
    tab.type("Your estimate", "8")
  }

  manner = each(Manner.double_click, :held_enter, :held_space, :tap)
  for button in tour() {
    tabs[0].click(button)
    match manner {
      :double_click => tabs[1].double_click(button)
      :tap => tabs[1].tap(button)
      :held_enter | :held_space => {
        tabs[1].focus(button)
        hold(tabs[1], if manner == :held_enter { "enter" } else { "space" }, 3)
      }
    }

    expect (button, tabs[1].texts(css(".notebook"))) == (button, tabs[0].texts(css(".notebook")))
  }

  expect listing(tabs[1]) == "Biscuit 2, Noodle 1, Miso 5, Edna 2, Yoyo 2, Greta 1, Bubbles 1"
}

test "at the first pinch, every click on New fish counts, but a held key acts once" {
  set_time_limit(3m)
  tab = open_pond(known_pond)
  tab.click("Throw the first pinch")
  tab.double_click("New fish")
  expect calls(tab) == ["Biscuit new", "Noodle new", "Who?"]

  other = open_pond(known_pond)
  other.click("Throw the first pinch")
  hold(other, "n", 2)
  expect calls(other) == ["Biscuit new", "Who?", "Who?"]
}

test "every click on One more counts" {
  tab = open_game(called_as(muddled_calls))
  tab.double_click("One more")
  expect tab.value("Your estimate") == "9"
}

test "a key that's already held doesn't type in a field as it opens, but one pressed there does" {
  set_time_limit(3m)
  (button, field, text) =
    each(("Make your estimate", "Your estimate", ""), ("Rename", "Name", "Yoyo"))
  tab = open_game(part_way(5, 14).resume())
  tab.key_down("x")
  tab.click(button)

  // Shift doesn't stop a key from repeating.
  for _ in 0..2 {
    tab.key_repeat("x")
    tab.press("shift")
  }

  tab.key_up("x")
  expect tab.value(field) == text
  hold(tab, "x", 3)
  hold(tab, "backspace", 1)
  expect tab.value(field) == "xx"
}

test "a held Tab goes on through a text field" {
  set_time_limit(3m)
  tab = open_game(called_as(muddled_calls))
  tab.focus("One fewer")
  hold(tab, "tab", 1)
  expect tab.is_focused("One more")
}

test "a double click on a page calls just one fish" {
  tab = at_second_pinch()
  tab.double_click(page_of("Noodle"))
  expect calls(tab) == ["Noodle returning", "Who?", "Who?"]
}

test "a double click on New fish calls just one fish, and so does each press of N" {
  set_time_limit(3m)
  tab = at_second_pinch()
  tab.double_click("New fish")
  expect calls(tab) == ["Edna new", "Who?", "Who?"]
  hold(tab, "n", 2)
  expect calls(tab) == ["Edna new", "Nemo new", "Who?"]
  tab.press("n")
  expect calls(tab) == ["Edna new", "Nemo new", "Toast new"]
}

test "a T that's still held doesn't end the feeding at the last call" {
  set_time_limit(3m)
  tab = open_pond(known_pond)
  tab.key_down("t")
  call_all(tab, ["new", "new", "new"])
  tab.key_repeat("t")
  expect tab.texts(css("h2")) == ["Pinch 1 of 5"]
}

test "a T that's held at the last pinch doesn't type into the guess" {
  set_time_limit(3m)
  tab = at_second_pinch()
  for pinch, names in perfect_calls {
    if pinch > 0 { tab.click("Throw the next pinch") }
    call_all(tab, names.map(name => name[..]))
  }

  hold(tab, "t", 5)
  expect tab.value("Your estimate") == "" and not tab.is_visible(role(:alert))
  for key in ["8", "enter"] { tab.press(key) }
  expect tab.is_visible("There were 8 goldfish.")
}

test "a double click on open water throws a pinch that asks about A, and a click then picks C" {
  set_time_limit(3m)
  tab = open_pond(known_pond)
  tab.resize(1200, 800)
  tab.click("Throw the first pinch")
  call_all(tab, ["new", "new", "new"])
  wait(3s)
  tab.point_at(css("#pond"), 380.0, 740.0)
  tab.double_click(css("#pond"))
  expect asked_about(tab) == "Pinch 2 of 5, A"
  wait(3s)
  click_water(tab, 235.0, 490.0)
  expect asked_about(tab) == "Pinch 2 of 5, C"
}

test "a double click on the water that drops a rename doesn't throw the next pinch" {
  set_time_limit(3m)
  tab = open_game(part_way(2, 6).resume())
  tab.click("Rename")
  tab.point_at(css(".rename"), -700.0, -600.0)
  tab.double_click(css(".rename"))
  expect tab.is_visible("Pinch 2 of 5") and tab.count(css(".rename")) == 0
}

test "a held R doesn't type, and a held Enter doesn't go on to the button that had the focus" {
  set_time_limit(3m)
  tab = with_a_called("Noodle")
  tab.focus("New fish")
  hold(tab, "r", 3)
  expect tab.value("Name") == "Noodle"
  hold(tab, "z", 2)
  hold(tab, "enter", 3)
  expect calls(tab) == ["zzz returning", "Who?", "Who?"]
  tab.focus("Rename")
  hold(tab, "enter", 3)
  expect tab.value("Name") == "zzz"
}

test "a double click opens the field, or closes it, and doesn't throw the pinch that lay under it" {
  set_time_limit(3m)
  tab = at_second_pinch()
  tab.resize(320, 568)
  call_all(tab, ["Noodle", "Biscuit", "Miso"])
  for (button, name) in [("Cancel", "Miso"), ("Save", "Sunny")] {
    tab.double_click("Rename")
    tab.type("Name", "Sunny")
    tab.double_click(button)
    expect tab.is_visible("Pinch 2 of 5") and page_names(tab)[2] == name and not is_renaming(tab)
  }
}

test "a double click that makes a correction doesn't go on to the guess that lay under it" {
  set_time_limit(3m)
  tab = open_game(played_naively(Pond(:courtyard, 3)))

  // In a shorter window, the guess would scroll out from under the pointer.
  tab.resize(320, 800)
  tab.type("Your estimate", "8")
  under = tab.bounding_box(each("One fewer", "One more", "Clear the water"))
  tab.click(listed_page("Biscuit"))
  tab.click("Join with another page")
  pages = tab.bounding_box(css(".choices"))
  tab.point_at(css(".choices"), under.x + 15.0 - pages.x, under.y + 15.0 - pages.y)
  tab.double_click(css(".choices"))
  expect tab.is_visible("1 correction so far") and tab.value("Your estimate") == "8"
  expect tab.bounding_box("One more").y == under.y
}

test "a held Escape goes back just one step" {
  set_time_limit(3m)
  tab = open_game(called_as(muddled_calls))
  tab.click(listed_page("Otto"))
  tab.click(each("Join with another page", "Rename"))
  hold(tab, "escape", 3)
  expect tab.is_visible("Otto’s visits")
}
