import test_tabs { BrowserTab, TestColor, css, wait }
import ./art/vector { polar }
import ./players {
  at_guess, at_second_pinch, at_verdict, calls, known_pond, muddled_calls, open_pond, page_of,
}

with test_tabs

fn pond_at(tab: BrowserTab, x: F64, y: F64) -> TestColor { tab.color_at(css("#pond"), x, y) }

fn looks(color: TestColor) -> Str {
  TestColor { r, g, b, .. } = color
  if r > 200 and g > 200 and b > 200 { return "white" }
  if r < 70 and g < 70 and b < 70 { return "black" }
  if r > 200 and b < 110 {
    return if g > 180 { "lemon" } else { "orange" }
  }

  if b > 180 and b > g and g > r { return "blue" }
  if g > r and g > b { "green" } else { "something else" }
}

test "the pond is green, and too murky to see the bed" {
  tab = open_pond("/")
  wait(1s)
  expect looks(pond_at(tab, 15.0, 400.0)) == "green" and pond_at(tab, 15.0, 400.0).a == 255
}

// The points were read off a picture. Biscuit is at the top, heading right, and Noodle is below.
test "fish at the surface wear their markings, and hold still if motion is reduced" {
  tab = at_second_pinch()
  tab.set_reduced_motion(true)
  tab.reload()
  for _ in 0..2 {
    wait(2s)
    biscuit = [(435.0, 256.0), (385.0, 222.0), (385.0, 282.0), (238.0, 236.0)]
    expect biscuit.map(((x, y)) => looks(pond_at(tab, x, y)))
      == ["lemon", "black", "white", "black"]
    noodle = [(258.0, 436.0), (272.0, 478.0), (305.0, 540.0)]
    expect noodle.map(((x, y)) => looks(pond_at(tab, x, y))) == ["white", "orange", "black"]
  }
}

test "the fish go back down when their feeding is over" {
  set_time_limit(3m)
  tab = at_guess(muddled_calls)
  wait(3s)
  for step in 0..12 {
    point = polar(F64(step) * 0.52, 155.0)
    expect looks(pond_at(tab, 403.0 + point.x, 400.0 + point.y)) == "green"
  }
}

test "a portrait has the same markings, on the same sides" {
  tab = at_second_pinch()
  biscuit = css(".page:first-child .portrait")
  box = tab.bounding_box(biscuit)
  shown = [(0.5, 0.19), (0.38, 0.3), (0.62, 0.3)].map(
    ((x, y)) => looks(tab.color_at(biscuit, x * box.width, y * box.height))
  )
  expect shown == ["lemon", "black", "white"]
}

test "the cleared pond shows every fish, down to the blue one that never rose" {
  set_time_limit(3m)
  tab = at_verdict(muddled_calls, 9)
  wait(6s)
  var coats = List<Text>()
  for y in [168.0, 501.0] {
    for x in [131.0, 312.0, 494.0, 675.0] { coats.push(looks(pond_at(tab, x, y))) }
  }

  expect coats == ["lemon", "orange", "lemon", "lemon", "lemon", "orange", "lemon", "blue"]
}

test "a click on the water throws the first pinch" {
  tab = open_pond(known_pond)
  tab.click(css("#pond"))
  expect tab.is_visible("Pinch 1 of 5")
}

test "a whole feeding can be played from the keyboard" {
  tab = open_pond(known_pond)
  for key in ["n", "t", "t", "n", "n", "n", "t"] { tab.press(key) }
  expect tab.is_visible("Pinch 2 of 5") and tab.is_focused(css(".riser:first-child"))
  for key in ["c", "n"] { tab.press(key) }
  tab.press_in(css(".page.known:first-child"), "enter")
  expect calls(tab) == ["Biscuit returning", "Who?", "Toast new"]
}

test "the short game in README.md goes as it says" {
  set_time_limit(3m)
  tab = open_pond(known_pond)
  steps = "T N N N  T N Biscuit Miso  T N Miso N  T Miso Noodle  T Yoyo Miso N  T 8 Enter"
  for step in steps.words() {
    is_key = step.size == 1 or step == "Enter"
    if is_key { tab.press(step.lower_ascii()) } else { tab.click(page_of(step)) }
  }

  expect tab.texts(css("#outcome > *"))
    == ["There were 8 goldfish.", "You said 8, which is exactly right! 2 of them never rose."]
  expect tab.texts(css(".figures dd")) == ["8", "6", "8"]
  expect tab.texts(css(".stars .earned")) == ["A plausible guess", "Exactly right"]
  expect tab.texts(css(".mix-up :is(h4, p)"))
    == ["One fish, counted twice", "It went by Noodle and Edna."]
  expect tab.texts(css(".everyone b"))[..6]
    == ["Biscuit", "Noodle ×2", "Miso", "Yoyo", "Greta", "Bubbles"]
}

test "random clicking and typing never breaks the page" {
  set_time_limit(3m)
  open_pond(known_pond).run_random_steps(60)
}

test "the notebook and the album fit a phone" {
  set_time_limit(3m)
  tab = at_second_pinch()
  tab.resize(360, 640)
  for target in ["New fish", "Throw the next pinch", css(".page.known:last-child")] {
    box = tab.bounding_box(target)
    expect box.x + box.width <= 360.0 and box.y + box.height <= 640.0
  }

  finished = at_verdict(muddled_calls, 9)
  finished.resize(360, 640)
  expect not finished.overflows_horizontally(css("html"))
  expect not finished.overflows_horizontally(css(".verdict"))
}

// That's what's left of a window of 1280 by 1024 at four times the size.
test "the pond is still there when the page is zoomed in" {
  tab = at_second_pinch()
  tab.resize(320, 256)
  expect tab.is_visible(css("#pond")) and tab.bounding_box(css("#pond")).width == 320.0
}

test "the way to another pond isn't cut off on a narrow phone" {
  set_time_limit(3m)
  tab = at_verdict(muddled_calls, 9)
  tab.resize(320, 568)
  box = tab.bounding_box("Another pond")
  expect box.x + box.width <= 320.0
}
