import test_tabs { BrowserTab, css, role, wait }
import ../eyesight { portrait }
import ../players {
  called_as, choice, click_at, counts, join, listed_page, listing, mended_listing, move_visit,
  muddled_calls, muddled_listing, open_game, page_names, played_naively, rename, rename_page,
}
import ../rules/pond { Pond }

with test_tabs

fn visits(tab: BrowserTab) -> List<Text> { tab.texts(css(".visits .page b")) }

// What each visit's portrait shows, which has to be what its description says.
fn pictures(tab: BrowserTab) -> List<Text> {
  List.filled_by(visits(tab).size, place => {
    visit = ".visits .page:nth-child({place + 1})"
    expect tab.name_of(css("{visit} .portrait")) == portrait(tab, visit)
    portrait(tab, visit)
  })
}

test "a page opens on the fish that really rose at each of its visits" {
  set_time_limit(3m)
  fish = Pond(:courtyard, 3).fish
  tab = open_game(called_as(muddled_calls))
  tab.click(listed_page("Biscuit"))
  expect visits(tab) == ["pinch 1", "pinch 2", "pinch 5"]
  expect pictures(tab) == [4, 4, 3].map(number => fish[number].description())
  expect fish[4].coat == :lemon and fish[3].coat == :orange
  expect tab.bounding_box(css(".open-page")) == tab.bounding_box(css(".notebook"))
  tab.click("Close")
  expect visits(tab).is_empty() and tab.is_focused(listed_page("Biscuit"))
}

test "at the millpond, a visit is in pencil, and its description has no coat" {
  set_time_limit(3m)
  survey = played_naively(Pond(:mill, 111))
  tab = open_game(survey)
  tab.click(listed_page("Agnes"))
  expect pictures(tab)
    == [survey.pond.fish[survey.notebook.visits[0].fish].description(with_coat: false)]
}

test "the counts follow every correction, and a guess that's been typed stays" {
  set_time_limit(3m)
  tab = open_game(called_as(muddled_calls))
  tab.type("Your estimate", "8")
  join(tab, "Otto", "Edna")
  expect counts(tab) == "6 fish, 2 once" and tab.is_focused(listed_page("Edna"))
  expect listing(tab) == "Biscuit 3, Noodle 1, Miso 5, Edna 2, Yoyo 2, Greta 1"
  join(tab, "Noodle", "Edna")
  expect counts(tab) == "5 fish, 1 once" and tab.is_focused(listed_page("Noodle"))
  expect listing(tab) == "Biscuit 3, Noodle 3, Miso 5, Yoyo 2, Greta 1"
  move_visit(tab, "Biscuit", 5, "new")
  expect counts(tab) == "6 fish, 2 once" and tab.is_focused(listed_page("Bubbles"))
  expect listing(tab) == mended_listing and tab.value("Your estimate") == "8"
}

fn expect_refusal(tab: BrowserTab, pinch: Int) {
  expect tab.texts(role(:alert))
    == ["Two fish that rose together at pinch {pinch} can’t share a page."]
  tab.click("Cancel")
  tab.click("Close")
}

test "a refusal names the earliest pinch, and neither it nor Cancel changes anything" {
  set_time_limit(3m)
  tab = open_game(called_as(muddled_calls))
  join(tab, "Biscuit", "Edna")
  expect_refusal(tab, 2)
  join(tab, "Yoyo", "Miso")
  expect_refusal(tab, 3)
  move_visit(tab, "Otto", 4, "Miso")
  expect not tab.is_visible("New page")
  expect_refusal(tab, 4)

  tab.click(listed_page("Otto"))
  tab.click("Join with another page")
  expect tab.texts(css(".choices b")) == ["Biscuit", "Noodle", "Miso", "Edna", "Yoyo", "Greta"]

  // A screen reader announces what's added to a live region that it has already found.
  expect tab.count(css("[role=alert]")) == 1 and tab.count(css("[role=alert] p")) == 0
  tab.press("escape")
  expect visits(tab) == ["pinch 4"]
  tab.press("escape")
  expect listing(tab) == muddled_listing and tab.is_focused(listed_page("Otto"))
  expect tab.is_disabled("Undo")
}

test "each click on the water goes back one step, from a join to the guess" {
  set_time_limit(3m)
  tab = open_game(called_as(muddled_calls))
  tab.resize(1200, 800)
  tab.click(listed_page("Otto"))
  tab.click("Join with another page")
  for heading in ["Otto’s visits", ""] {
    wait(1s)

    // The page is in a dialog, so the middle of the water can only be pointed at from there.
    click_at(tab, css(".open-page"), -380.0, 300.0)
    expect tab.texts(css(".open-page h2")).join("") == heading
  }

  expect listing(tab) == muddled_listing and tab.is_focused(listed_page("Otto"))
}

test "a move matches that visit's portrait, and a join matches the page's" {
  set_time_limit(3m)
  fish = Pond(:courtyard, 3).fish
  tab = open_game(called_as(muddled_calls))
  tab.click(listed_page("Biscuit"))
  tab.click("Move pinch 5")
  expect portrait(tab, ".matching") == fish[3].description()
  tab.click("Cancel")
  tab.click("Join with another page")
  expect portrait(tab, ".matching") == fish[4].description()
}

fn tab_to(tab: BrowserTab, target: Str) {
  for _ in 0..40 {
    if not tab.is_focused(target) { tab.press("tab") }
  }

  expect tab.is_focused(target)
}

test "on a phone, the keyboard alone joins two of 33 pages, with the portrait in sight" {
  set_time_limit(3m)
  tab = open_game(played_naively(Pond(:mill, 111)))
  tab.resize(320, 568)
  names = page_names(tab)
  expect names.size == 33 and names[0] == "Agnes" and names[31..] == ["Ivan", "Ziggy"]
  for button in [listed_page("Agnes"), "Join with another page"] {
    tab_to(tab, button)
    tab.press("enter")
  }

  matched = tab.bounding_box(css(".matching .portrait"))
  tab_to(tab, choice("Ivan"))
  ivan = tab.bounding_box(choice("Ivan"))
  expect tab.bounding_box(css(".matching .portrait")) == matched and matched.y >= 0.0
  expect matched.y + matched.height <= ivan.y and ivan.y + ivan.height <= 568.0
  tab.press("enter")
  expect counts(tab) == "32 fish, 31 once"

  tab.press("enter")
  expect visits(tab) == ["pinch 1", "pinch 12"] and Set.of(pictures(tab)).size == 1
  for button in ["Join with another page", choice("Ziggy")] {
    tab_to(tab, button)
    tab.press("enter")
  }

  expect tab.texts(role(:alert)) == ["Two fish that rose together at pinch 12 can’t share a page."]
  for key in ["escape", "escape", "shift+tab", "shift+tab", "1", "6", "enter"] { tab.press(key) }
  expect tab.is_visible("Mix-ups before your corrections: 11. After: 12.")
  expect tab.texts(css(".mix-up:last-child :is(h4, p)"))
    == ["Two fish, merged as Agnes", "Look at the coat."]
}

test "random clicking and typing at the guess never breaks the page" {
  set_time_limit(3m)
  open_game(called_as(muddled_calls)).run_random_steps(80)
}

// Ponds whose numbers are this far apart have the same pet names.
const name_cycle = 40 * 41

test "the same corrections get the same words in two ponds, though they're right in only one" {
  set_time_limit(3m)
  (mine, yours) = List
      .filled_by(2000, low => (Pond(:courtyard, low + 1), Pond(:courtyard, low + 1 + name_cycle)))
      .first_where(((one, other)) => {
        one.feedings.map(risers => risers.size) == other.feedings.map(risers => risers.size)
          and one.feedings[0][0] == one.feedings[1][0]
          and other.feedings[0][0] != other.feedings[1][0]
      })
    else panic("some pair has as many fish at each pinch")
  expect words_while_correcting(mine) == words_while_correcting(yours)
}

// This joins the first two pinches' fish A, has a move refused, and parts them again.
fn words_while_correcting(pond: Pond) -> List<Text> {
  tab = open_game(played_naively(pond))
  names = page_names(tab)
  var words = List<Text>()
  for button in [
    listed_page(names[0]), "Join with another page", choice(names[pond.feedings[0].size]),
    listed_page(names[0]), "Move pinch 1", choice(names[1]), "New page", "Undo",
  ] {
    tab.click(button)
    words += tab.texts(css(".notebook"))
  }

  words
}

test "an open page's portraits are as sharp as the notebook's" {
  set_time_limit(3m)
  tab = open_game(called_as(muddled_calls))
  tab.click(listed_page("Otto"))
  expect tab.attribute(css(".visits .portrait"), "width")
    == tab.attribute(css(".guessing .page:first-child .portrait"), "width")
}

test "a rename isn't counted as a correction, but Undo takes it back in its turn" {
  set_time_limit(3m)
  tab = open_game(called_as(muddled_calls))
  tab.type("Your estimate", "8")
  rename_page(tab, "Otto", "Spot")
  expect counts(tab) == "7 fish, 4 once" and tab.is_visible("0 corrections so far")
  expect tab.is_focused(listed_page("Spot")) and not tab.is_disabled("Undo")
  join(tab, "Spot", "Edna")
  expect listing(tab) == "Biscuit 3, Noodle 1, Miso 5, Edna 2, Yoyo 2, Greta 1"
  move_visit(tab, "Edna", 4, "new")
  expect listing(tab) == muddled_listing
  expect tab.is_visible("2 corrections so far") and tab.value("Your estimate") == "8"
  tab.reload()
  for last in ["Greta", "Spot", "Otto"] {
    tab.click("Undo")
    expect tab.texts(css(".page:last-child b")) == [last]
  }

  expect listing(tab) == muddled_listing and tab.is_disabled("Undo")
}

test "a page stays open while it's renamed, and an unchanged name leaves nothing to undo" {
  set_time_limit(3m)
  tab = open_game(called_as(muddled_calls))
  tab.click(listed_page("Otto"))
  tab_to(tab, "Rename")
  for key in ["enter", "x", "escape", "enter", "enter"] { tab.press(key) }
  rename(tab, " Otto ")
  expect tab.is_visible("Otto’s visits") and tab.is_focused("Rename")
  tab.press("escape")
  expect listing(tab) == muddled_listing and tab.is_disabled("Undo")
  tab.press("enter")
  tab_to(tab, "Rename")
  for key in ["enter", "x", "enter"] { tab.press(key) }
  expect tab.is_visible("x’s visits") and tab.is_focused("Rename")
}
