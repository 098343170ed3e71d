// Helpers that play the game, in a tab as a person would, or by the rules alone.
import json
import test_tabs { BrowserTab, css, open_blank_tab }
import ./rules/pet_names { pet_name }
import ./rules/pond { Pond }
import ./rules/progress { progress_of }
import ./rules/survey { Survey }

// The pond is painted in every frame, so the tests have few of them.
pub fn open_pond(address: Str) -> BrowserTab {
  tab = open_blank_tab()
  tab.set_frame_rate(2)
  tab.visit(address)
  tab
}

pub fn page_of(name: Str) -> Text { css(".page.known", showing: name) }

// Each call is "new", or the name of a page in the notebook.
pub fn call_all(tab: BrowserTab, names: [Str]) {
  for name in names {
    tab.click(if name == "new" { "New fish" } else { page_of(name) })
  }
}

// Eight fish live here, and two of them never rise. Recognizing everyone gives these calls:
//
//   1. Biscuit, Noodle and Miso, all new
//   2. Noodle, Biscuit, Miso
//   3. Yoyo (new), Miso, Greta (new)
//   4. Miso, Noodle
//   5. Yoyo, Miso, Bubbles (new)
pub const known_pond = "/?site=courtyard&pond=3"

pub fn at_second_pinch() -> BrowserTab {
  tab = open_pond(known_pond)
  tab.click("Throw the first pinch")
  call_all(tab, ["new", "new", "new"])
  tab.click("Throw the next pinch")
  tab
}

// At the second pinch, with fish A called this and in the light.
pub fn with_a_called(name: Str) -> BrowserTab {
  tab = at_second_pinch()
  call_all(tab, [name])
  tab.press("a")
  tab
}

// What the player has called each fish at the surface.
pub fn calls(tab: BrowserTab) -> List<Text> { tab.texts(css(".riser .called")) }

// Such as "Pinch 1 of 5, A".
pub fn asked_about(tab: BrowserTab) -> Text {
  tab.texts(css("h2, .riser[aria-pressed=true] .letter")).join(", ")
}

pub fn page_names(tab: BrowserTab) -> List<Text> { tab.texts(css(".page b")) }

pub const perfect_calls: List<List<Text>> = [
  ["Noodle", "Biscuit", "Miso"],
  ["new", "Miso", "new"],
  ["Miso", "Noodle"],
  ["Yoyo", "Miso", "new"],
]

// Noodle is taken for a newcomer twice, as Edna and then Otto, and the last stranger for Biscuit.
pub const muddled_calls: List<List<Text>> = [
  ["new", "Biscuit", "Miso"],
  ["new", "Miso", "new"],
  ["Miso", "new"],
  ["Yoyo", "Miso", "Biscuit"],
]

// Plays the known pond up to the guess, with these calls for every pinch after the first.
pub fn at_guess(feedings: List<List<Text>>) -> BrowserTab {
  tab = at_second_pinch()
  for number, names in feedings {
    call_all(tab, names.map(name => name[..]))
    tab.click(if number < 3 { "Throw the next pinch" } else { "Make your estimate" })
  }

  tab
}

pub fn at_verdict(feedings: List<List<Text>>, guess: Int) -> BrowserTab {
  tab = at_guess(feedings)
  make_guess(tab, guess)
  tab
}

pub fn make_guess(tab: BrowserTab, guess: Int) {
  tab.type("Your estimate", "{guess}")
  tab.click("Clear the water")
}

// Opens the page on a saved game, which is quicker than playing up to that point.
pub fn open_game(survey: Survey) -> BrowserTab {
  tab = open_blank_tab()
  tab.set_frame_rate(2)
  tab.store(:tab, "game", json.encode(progress_of(survey)))
  tab.visit("/")
  tab
}

// A game that's waiting for its guess, in which every fish was recognized.
pub fn played_perfectly(pond: Pond) -> Survey {
  var survey = Survey(pond)
  while survey.move_on() {
    for slot, riser in copy survey.notebook.risers {
      page =
        survey.notebook.pages().first_where(page => survey.notebook.fish_on(page) == riser.fish)
      survey.call(slot, page else survey.notebook.new_page(slot))
    }
  }

  survey
}

// The same, if every fish was called new.
pub fn played_naively(pond: Pond) -> Survey {
  var survey = Survey(pond)
  while survey.move_on() { call_the_rest_new(edit survey) }
  survey
}

// A game at its second pinch, with a page for each fish of the first.
pub fn after_one_feeding(pond: Pond) -> Survey {
  var survey = Survey(pond)
  survey.move_on()
  call_the_rest_new(edit survey)
  survey.move_on()
  survey
}

pub fn call_the_rest_new(edit survey: Survey) {
  while survey.notebook.first_uncalled() is some(slot) {
    expect survey.call(slot, survey.notebook.new_page(slot))
  }
}

// The game that `at_guess` plays.
pub fn called_as(feedings: List<List<Text>>) -> Survey {
  var survey = Survey(Pond(:courtyard, 3))
  while survey.move_on() {
    for slot in 0..survey.notebook.risers.size {
      said = if survey.pinches_thrown == 1 {
        "new"
      } else {
        feedings[survey.pinches_thrown - 2][slot]
      }

      page = survey.notebook.pages().first_where(page => pet_name(survey.pond, page) == said)
      expect (page is none) == (said == "new")
      survey.call(slot, page else survey.notebook.new_page(slot))
    }
  }

  survey
}

// A page in the list under the guess.
pub fn listed_page(name: Str) -> Text { css(".guessing .page", showing: name) }

// A page that's offered for a join or a move.
pub fn choice(name: Str) -> Text { css(".choices .page", showing: name) }

pub fn join(tab: BrowserTab, name: Str, other: Str) {
  tab.click(listed_page(name))
  tab.click("Join with another page")
  tab.click(choice(other))
}

// `to` is "new", or the name of a page.
pub fn move_visit(tab: BrowserTab, name: Str, pinch: Int, to: Str) {
  tab.click(listed_page(name))
  tab.click("Move pinch {pinch}")
  tab.click(if to == "new" { "New page" } else { choice(to) })
}

// These three corrections put the muddled calls right.
pub fn mend_muddle(tab: BrowserTab) {
  join(tab, "Otto", "Edna")
  join(tab, "Noodle", "Edna")
  move_visit(tab, "Biscuit", 5, "new")
}

// The pages under the guess, with their numbers of visits, as in "Biscuit 3, Noodle 1".
pub fn listing(tab: BrowserTab) -> Text {
  names = tab.texts(css(".guessing .page b"))
  visits = tab.texts(css(".guessing .page small"))
  List.filled_by(names.size, place => "{names[place]} {visits[place].cut(' ').0}").join(", ")
}

pub const muddled_listing = "Biscuit 3, Noodle 1, Miso 5, Edna 1, Yoyo 2, Greta 1, Otto 1"
pub const mended_listing = "Biscuit 2, Noodle 3, Miso 5, Yoyo 2, Greta 1, Bubbles 1"

// The counts above the guess, as in "7 fish, 4 once".
pub fn counts(tab: BrowserTab) -> Text { "{tab.texts(css(".guessing > p b")).join(", ")} once" }

// The point is in pixels from the target's top left corner.
pub fn click_at(tab: BrowserTab, target: Str, x: F64, y: F64) {
  tab.point_at(target, x, y)
  tab.pointer_down()
  tab.pointer_up()
}

pub fn click_water(tab: BrowserTab, x: F64, y: F64) { click_at(tab, css("#pond"), x, y) }

// Holds a key until it has repeated this many times.
pub fn hold(tab: BrowserTab, key: Str, repeats: Int) {
  tab.key_down(key)
  for _ in 0..repeats { tab.key_repeat(key) }
  tab.key_up(key)
}

pub fn is_renaming(tab: BrowserTab) -> Bool { tab.count(css(".rename")) == 1 }

// Renames the page that's open, or the one that the fish in the light was given.
pub fn rename(tab: BrowserTab, typed: Str) {
  tab.click("Rename")
  tab.type("Name", typed)
  tab.click("Save")
}

pub fn rename_page(tab: BrowserTab, name: Str, typed: Str) {
  tab.click(listed_page(name))
  rename(tab, typed)
  tab.click("Close")
}
