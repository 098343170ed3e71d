// What a click or a tap on the water does.
import test_tabs { BrowserTab, css, wait }
import ./players { call_all, calls, known_pond, open_pond, page_of, rename }

with test_tabs

// In this window, with the fish held still, the points below were read off a picture.
fn still_pond() -> BrowserTab {
  tab = open_pond(known_pond)
  tab.resize(1200, 800)
  tab.set_reduced_motion(true)
  wait(1s)
  tab
}

fn play(tab: BrowserTab, feedings: [List<Str>]) {
  for names in feedings {
    tab.click(css("footer .primary"))
    call_all(tab, names)
  }

  wait(1s)
}

fn click_at(tab: BrowserTab, x: F64, y: F64) {
  tab.point_at(css("#pond"), x, y)
  tab.pointer_down()
  tab.pointer_up()
}

// Such as "Pinch 1 of 5, A".
fn asked_about(tab: BrowserTab) -> Text {
  tab.texts(css("h2, .riser[aria-pressed=true] .letter")).join(", ")
}

test "a click on the end of a tail picks that fish, and only open water throws" {
  set_time_limit(3m)
  tab = still_pond()
  play(tab, [["new", "new", "new"], ["Noodle", "Biscuit", "Miso"], ["new", "Biscuit", "new"]])
  click_at(tab, 245.0, 560.0)
  tab.click(page_of("Miso"))
  expect calls(tab) == ["Yoyo new", "Miso returning", "Greta new"]
  for (x, y, letter) in [(310.0, 200.0, "A"), (612.0, 412.0, "C")] {
    click_at(tab, x, y)
    expect asked_about(tab) == "Pinch 3 of 5, {letter}"
  }

  click_at(tab, 380.0, 400.0)
  expect tab.is_visible("Pinch 3 of 5")
  click_at(tab, 100.0, 100.0)
  expect asked_about(tab) == "Pinch 4 of 5, A"
}

test "a click on the end of a long tag picks its fish" {
  set_time_limit(3m)
  tab = still_pond()
  play(tab, [["new", "new", "new"]])
  rename(tab, "Split fin")
  tab.press("a")
  click_at(tab, 680.0, 432.0)
  expect asked_about(tab) == "Pinch 1 of 5, C"
}
