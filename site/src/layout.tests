// Every screen, in windows from a zoomed-in laptop's to a large monitor's.
import test_tabs { BrowserTab, css }
import ./players {
  after_one_feeding, call_all, open_game, open_pond, page_names, played_naively, played_perfectly,
}
import ./rules/pond { Pond }
import ./rules/survey { Survey }

with test_tabs

pub const widths = [320, 360, 427, 544, 545, 640, 900, 1920]
pub const heights = [180, 256, 360, 450, 568, 1080]

// The page may scroll down in a short window, but never sideways.
fn flaws(tab: BrowserTab) -> List<Text> {
  var found = List<Text>()
  water = tab.bounding_box(css("#pond"))
  if min(water.width, water.height) < 200.0 { found.push("the fish are too small to tell apart") }
  if tab.overflows_horizontally(css("html, .notebook, .notebook > *")) {
    found.push("something is cut off")
  }

  picture = tab.bounding_boxes(css(".portrait"))[0]
  if tab.bounding_box(css(".leaves")).height < picture.height {
    found.push("no picture can be seen whole")
  }

  found
}

fn expect_to_fit(survey: Survey) {
  tab = open_game(survey)
  for width in widths {
    for height in heights {
      tab.resize(width, height)
      expect (width, height, flaws(tab)) == (width, height, [])
    }
  }
}

const millpond = Pond(:mill, 206)

test "the welcome fits any window" {
  set_time_limit(3m)
  expect_to_fit(Survey(millpond))
}

test "the notebook fits any window" {
  set_time_limit(3m)
  expect_to_fit(after_one_feeding(millpond))
}

test "the guess fits any window" {
  set_time_limit(3m)
  expect_to_fit(played_perfectly(millpond))
}

test "the verdict fits any window" {
  set_time_limit(3m)
  var survey = played_perfectly(millpond)
  survey.clear(99)
  expect_to_fit(survey)
}

test "an open page fits any window, with portraits no smaller than the notebook's" {
  set_time_limit(3m)
  var survey = played_naively(millpond)
  survey.correct(:join(0, 3))
  tab = open_game(survey)
  tab.click(css(".page:first-child"))
  if each(false, true) { tab.click("Move pinch 1") }
  for width in widths {
    for height in heights {
      tab.resize(width, height)
      usual = tab.bounding_boxes(css(".guessing .portrait"))[0]
      page = tab.bounding_box(css(".open-page"))
      expect tab.bounding_boxes(css(".open-page .portrait"))
        .all(box => box.width > usual.width - 0.1)
      expect tab.bounding_box(css(".open-page .leaves")).height >= usual.height
      expect page.y >= 0.0 and page.y + page.height <= F64(height)
      expect not page.overlaps(tab.bounding_box(css("h1")))
      expect not tab.overflows_horizontally(css("html, .open-page, .open-page > *"))
    }
  }
}

const widest_names: List<Text> = ["WWWWWWWWWW", "MMMMMMMMMM"]

fn expect_whole_names(tab: BrowserTab) {
  expect not tab.overflows_horizontally(
    css("html, .notebook, .notebook > *, .open-page > *, .riser, .page b, figure, .mix-up")
  )
}

test "on a phone, a finger gives two long names, which are whole, apart and in sight" {
  set_time_limit(3m)
  tab = open_pond("/?site=mill&pond=111")
  tab.resize(320, 568)
  tab.click("Throw the first pinch")
  call_all(tab, ["new", "new", "new"])
  for slot, name in widest_names {
    for button in [css(".riser:nth-child({slot + 1})"), "Rename"] { tab.tap(button) }
    tab.type("Name", name)
    tab.tap("Save")
  }

  expect page_names(tab)[..2] == widest_names
  expect_whole_names(tab)
  names = tab.bounding_boxes(css(".page b"))
  footer = tab.bounding_box(css("footer"))
  expect names[0].x + names[0].width < names[1].x
  expect names.all(box => box.y + box.height <= footer.y)
  for slot, button in tab.bounding_boxes(css(".riser")) {
    call = tab.bounding_boxes(css(".called"))[slot]
    expect button.y <= call.y and call.y + call.height <= button.y + button.height
  }

  throw = tab.bounding_box("Throw the next pinch")
  expect throw.x + throw.width <= 320.0 and throw.y + throw.height <= 568.0
}

test "long names are whole at the guess, on an open page and in the album, at any width" {
  set_time_limit(3m)
  var survey = played_naively(Pond(:courtyard, 3))
  for page, name in widest_names { survey.rename(page, name) }
  survey.correct(:join(0, 3))
  tab = open_game(survey)
  tab.type("Your estimate", "8")
  for buttons in [
    List<Text>(),
    [css(".page:first-child")],
    ["Move pinch 1"],
    ["Cancel", "Close", "Clear the water"],
  ] {
    for button in buttons { tab.click(button) }
    for width in widths {
      tab.resize(width, 568)
      expect_whole_names(tab)
    }
  }
}

test "the field for a name, its refusal and its buttons fit any window" {
  set_time_limit(3m)
  tab = open_pond("/?site=mill&pond=111")
  for key in ["t", "n", "a", "r"] { tab.press(key) }

  // These have the shortest refusal and the longest.
  tab.type("Name", each("", "not sure"))
  tab.press("enter")
  for width in widths {
    for height in heights {
      tab.resize(width, height)
      boxes = tab.bounding_boxes(css(".rename :is(p, input, button)"))
      expect boxes.size == 4
      expect boxes.all(box => box.x >= 0.0 and box.x + box.width <= F64(width))
      expect boxes.all(box => box.y >= 0.0 and box.y + box.height <= F64(height))
    }
  }
}
