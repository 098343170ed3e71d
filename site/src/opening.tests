import random
import test_tabs { BrowserTab, becomes_true, css, open_blank_tab, wait }
import ./eyesight { portrait }
import ./players {
  at_guess, at_second_pinch, at_verdict, call_all, calls, join, known_pond, listing, make_guess,
  move_visit, muddled_calls, open_pond, page_names, rename_page,
}
import ./rules/pond { Pond, Site }

with test_tabs

test "a reload in the middle of a feeding loses nothing" {
  tab = at_second_pinch()
  call_all(tab, ["Noodle"])
  tab.reload()
  expect tab.is_visible("Pinch 2 of 5") and calls(tab) == ["Noodle returning", "Who?", "Who?"]
  expect tab.is_visible("Is fish B new, or one of those below?")
}

test "a reload doesn't give a second guess" {
  set_time_limit(3m)
  tab = at_verdict(muddled_calls, 9)
  tab.reload()
  expect tab.texts(css(".figures dd")) == ["9", "6", "8"] and tab.count(css(".mix-up")) == 2
}

test "a link to another pond starts that one" {
  tab = at_second_pinch()
  tab.visit("/?site=garden&pond=3")
  expect tab.is_visible("Garden pond no. 3") and tab.is_visible("Throw the first pinch")
}

test "a save that can't be read is a fresh start" {
  tab = open_pond("/")
  tab.store(:tab, "game", `{"site":"garden","number":0}`, is_heard: false)
  tab.reload()
  expect tab.has_text(css(".pool p"), "Courtyard pool") and tab.is_visible("Throw the first pinch")
}

test "a link to another pond at the same site starts that one" {
  tab = at_second_pinch()
  tab.visit("/?site=courtyard&pond=4")
  expect tab.is_visible("Courtyard pool no. 4") and tab.is_visible("Throw the first pinch")
}

// The ponds' fingerprints are taken in native code, so this also checks that the browser agrees.
test "a link that was shared earlier brings up the same fish, at every site" {
  set_time_limit(3m)
  for (link, pond) in [
    ("/?site=courtyard&pond=1", Pond(:courtyard, 1)),
    ("/?site=garden&pond=42", Pond(:garden, 42)),
    ("/?site=mill&pond=9999", Pond(:mill, 9999)),
  ] {
    tab = open_pond(link)
    for risers in pond.feedings[..2] {
      tab.press("t")
      expect tab.texts(css(".riser .sr-only")) == risers.map(fish => pond.fish[fish].description())
      for _ in risers { tab.press("n") }
    }

    tab.close()
  }
}

// This text was saved by the first version, so leave it as it is.
test "a game that was saved earlier goes on with the same fish and names" {
  tab = open_blank_tab()
  tab.set_frame_rate(2)
  tab.store(
    :tab,
    "game",
    `{"site":"garden","number":42,"times_moved_on":3,"names":[0,1,2,3,4,null,6]}`,
  )
  tab.visit("/")
  expect tab.is_visible("Garden pond no. 42") and tab.is_visible("Pinch 3 of 8")
  expect page_names(tab) == ["Mabel", "Juno", "Noodle", "Hugo", "Gus", "Nemo"]
  expect calls(tab) == ["Who?", "Nemo new"]
  expect tab.texts(css(".riser .sr-only"))
    == [8, 1].map(fish => Pond(:garden, 42).fish[fish].description())
}

// Tabs hold saves in this form, so leave the text as it is.
test "a game's calls, names, corrections and guess are saved in just this text" {
  set_time_limit(3m)
  tab = at_guess(muddled_calls)
  rename_page(tab, "Yoyo", "Spot")
  join(tab, "Otto", "Edna")
  move_visit(tab, "Biscuit", 5, "new")
  move_visit(tab, "Noodle", 1, "Edna")
  expect listing(tab) == "Biscuit 2, Edna 3, Miso 5, Spot 2, Greta 1, Bubbles 1"
  make_guess(tab, 8)
  text = `{"site":"courtyard","number":3,"times_moved_on":6,`
    + `"names":[0,1,2,3,0,2,6,2,8,2,10,6,2,0],"titles":[[0,"Biscuit"],[1,"Noodle"],[2,"Miso"],`
    + `[3,"Edna"],[6,"Yoyo"],[8,"Greta"],[10,"Otto"]],`
    + `"corrections":[[6,"Spot"],{"join":[10,3]},{"move_to_new":13},{"move":[1,3]}],"guess":8}`
  for key in ["game", "game/courtyard/3"] { expect tab.stored(:tab, key) == text }
}

test "Back doesn't swap a game that couldn't be saved for its last save" {
  tab = at_second_pinch()
  tab.set_storage_full(true)
  call_all(tab, ["Noodle"])
  tab.visit("/?site=garden&pond=3")
  tab.back()
  expect calls(tab) == ["Noodle returning", "Who?", "Who?"]
}

test "a game is still there after a look at a friend's pond" {
  tab = open_pond("/")
  for key in ["t", "n"] { tab.press(key) }
  before = tab.texts(css(".pool p, .notebook"))
  tab.visit("/?site=garden&pond=3")
  tab.back()
  tab.reload()
  expect tab.texts(css(".pool p, .notebook")) == before
}

// The browser keeps the first page in memory, and Back shows it again without loading it.
test "Back to an older page of the same game doesn't undo the pinches since" {
  set_time_limit(3m)
  tab = at_second_pinch()
  tab.press("n")
  tab.visit("/")
  for key in ["n", "n", "t", "n"] { tab.press(key) }
  tab.back()
  expect tab.texts(css("h2")) == ["Pinch 3 of 5"]
  expect portrait(tab, ".page.fresh") == Pond(:courtyard, 3).fish[2].description()
}

test "a garbled link still opens a pond" {
  for address in ["/?site=ocean&pond=0", "/?pond=99999999999999999999", "/?pond=two"] {
    expect open_pond(address).has_text(css(".pool p"), "Courtyard pool no.")
  }
}

const notice = "That link is damaged, so this may not be the pond that you were sent."

// The notice waits for the page's first frame, and a moment more.
fn gives_notice(tab: BrowserTab) -> Bool { becomes_true(1s, () => tab.is_visible(notice)) }

test "a damaged link says so, and the first pinch can be thrown at once" {
  set_time_limit(3m)
  for (address, site) in [
    ("/?site=mill&pond=165.", "Old millpond"),
    ("/?site=mil&pond=165", "Courtyard pool no. 165"),
    ("/?site=garden&pond=0", "Garden pond"),
    ("/?site=garden&pond=10000", "Garden pond"),
    ("/?site=garden&pond=", "Garden pond"),
  ] {
    tab = open_pond(address)
    expect gives_notice(tab) and pond_shown(tab).starts_with(site)
    tab.click("Throw the first pinch")
    expect tab.has_text(css("h2"), "Pinch 1 of") and tab.is_visible(notice)
    tab.close()
  }
}

test "an address that leaves something out, or adds something, isn't damaged" {
  set_time_limit(3m)
  for address in ["/", "/?site=mill", "/?pond=3", "/?site=mill&pond=165&from=chat"] {
    tab = open_pond(address)
    expect tab.is_visible("Throw the first pinch") and not gives_notice(tab)
    tab.close()
  }
}

test "a damaged link that leads back to the game under way says so, until a reload" {
  set_time_limit(3m)
  tab = at_second_pinch()
  tab.visit("/?site=courtyard&pond=10000")
  expect tab.is_visible("Courtyard pool no. 3") and tab.is_visible("Pinch 2 of 5")
  expect gives_notice(tab)
  tab.reload()
  expect tab.is_visible("Courtyard pool no. 3") and tab.is_visible("Pinch 2 of 5")
  expect not gives_notice(tab)
}

// A link that's cut short anywhere, or that has picked something up beside either value.
fn mangled_links() -> List<Text> {
  whole = "site=mill&pond=9999"
  var queries = List.filled_by(whole.size + 1, length => "{whole.first_bytes(length)}")
  for junk in [".", "0", "-", "%20", "%", "%ff", "%E2%80%A6"] {
    queries.push("site=mill{junk}&pond=9999")
    queries.push("site=mill&pond=9999{junk}")
    queries.push("pond=9{junk}9")
  }

  queries.map(query => "/?{query}")
}

// What an address gives for this name, just as it's written.
fn given(address: Str, name: Str) -> Text? {
  part = try address[2..].split('&').list().first_where(part => part.cut('=').0 == name)
  "{part.cut('=').1 else ""}"
}

test "a link either opens the site and the pond that it gives, or says that it's damaged" {
  set_time_limit(3m)
  tab = open_pond("/")
  tab.resize(320, 568)
  for address in mangled_links() {
    tab.visit(address)
    (title, some(number)) = pond_shown(tab).cut_text(" no. ") else panic("a pond has a number")
    site = Site.all.first_where(site => site.title == title) else panic("it's one of the sites")
    is_as_given = (given(address, "site") else site.name) == site.name
      and (given(address, "pond") else number) == number
    expect (address, gives_notice(tab)) == (address, not is_as_given)
  }
}

test "the notice is announced, and stays for ten seconds unless it's dismissed" {
  set_time_limit(3m)
  tab = open_pond("/?site=mill&pond=165.")

  // A screen reader announces what's added to a live region, and not what it came with.
  expect tab.attribute(css(".toasts"), "aria-live") == "polite" and tab.count(css(".toast")) == 0
  expect gives_notice(tab)
  wait(10s)
  expect tab.has_text(css("[aria-live]"), notice)
  tab.click("Dismiss")
  wait(1s)
  expect not tab.is_visible(notice)
}

test "on a phone, the notice doesn't stop play" {
  set_time_limit(3m)
  tab = at_second_pinch()
  tab.resize(320, 568)
  tab.visit("/?site=courtyard&pond=10000")
  expect gives_notice(tab)
  toast = tab.bounding_box(css(".toast"))
  expect tab.bounding_boxes(css(".page")).all(page => page.y + page.height / 2.0 < toast.y)
  expect toast.y + toast.height < tab.bounding_box("Throw the next pinch").y
  call_all(tab, ["Noodle", "Biscuit", "new"])
  tab.click("Throw the next pinch")
  expect tab.is_visible("Pinch 3 of 5") and tab.is_visible(notice)
}

test "a damaged link that's opened in a hidden tab says so when the tab is looked at" {
  set_time_limit(3m)
  tab = open_blank_tab()
  tab.set_frame_rate(2)
  tab.hide()
  tab.visit("/?site=mill&pond=165.")
  wait(1m)
  tab.show()
  expect gives_notice(tab)
}

const warning = "This browser isn’t saving your game, so a reload would lose it."

test "a browser that won't save the game says so, before a reload loses it" {
  tab = at_second_pinch()
  tab.set_storage_full(true)
  call_all(tab, ["Noodle"])
  expect tab.is_visible(warning)
}

table Move | key: Str {
  throw    | "t"
  call     | "n"
  guess    | "enter"
}

// These take the known pond from the welcome to the verdict.
fn whole_game() -> List<Move> {
  feedings = Pond(:courtyard, 3).feedings
  feedings.flat_map(risers => [Move.throw].list() + risers.map(_ => Move.call)) + [:throw, :guess]
}

test "at every move, either a reload keeps it or the player is warned" {
  set_time_limit(3m)
  tab = open_pond(known_pond)
  for move in whole_game() {
    for is_full in [true, false] {
      if move == :guess { tab.type("Your estimate", "8") }
      tab.set_storage_full(is_full)
      tab.press(move.key)
      expect tab.is_visible(warning) == is_full
      shown = tab.texts(css(".notebook"))
      tab.set_storage_full(false)
      tab.reload()
      expect is_full or tab.texts(css(".notebook")) == shown
    }
  }

  expect tab.is_visible("There were 8 goldfish.")
}

type Trip = link | home | back | forward | reload

// The last two leave something for the page to choose.
const links: List<Text> = [
  "/?site=courtyard&pond=3", "/?site=courtyard&pond=4", "/?site=garden&pond=3", "/?site=mill",
  "/?pond=3",
]

fn pond_shown(tab: BrowserTab) -> Text { tab.texts(css(".pool header p"))[0] }

fn notebook_shown(tab: BrowserTab) -> List<Text> { tab.texts(css("h2, .called, .page b")) }

// The player makes a move on every page that they come to. The model is each pond's notebook as
// they left it, and the pond at each place in the tab's history.
test "wherever a tab goes, each pond's notebook is as it was left" {
  set_time_limit(3m)
  tab = open_pond("/")
  var rng = random.new(each(1, 2)), notebooks = Map<Text, List<Text>>()
  var history = [pond_shown(tab)].list(), place = 0
  for visit in 0..24 {
    for key in ["t", "n"] { tab.press(key) }
    notebooks[pond_shown(tab)] = notebook_shown(tab)
    match Trip.all[rng.below(Trip.all.size)] {
      :back if place > 0 => {
        tab.back()
        place -= 1
      }
      :forward if place < history.size - 1 => {
        tab.forward()
        place += 1
      }
      :reload => tab.reload()
      trip => {
        // A browser adds nothing to its history for the address that it's at, so each is new.
        address = if trip == :home { "/?" } else { "{links[rng.below(links.size)]}&" }
        tab.visit("{address}visit={visit}")
        place += 1
        history.truncate(place)
        history.push(pond_shown(tab))
      }
    }

    expect pond_shown(tab) == history[place]
    if notebooks.get(pond_shown(tab)) is some(left) { expect notebook_shown(tab) == left }
  }
}
