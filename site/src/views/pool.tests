import test_tabs { BoundingBox, BrowserTab, css }
import ../art/lineup { Lineup, seconds_to_line_up }
import ../art/rise { Rise, Swimmer, outline }
import ../layout { heights, widths }
import ../players { known_pond, make_guess, open_game, open_pond, played_perfectly }
import ../roll_call { roll_call }
import ../ruler { Ruler }
import ../rules/markings { Markings }
import ../rules/pond { Pond }
import ../rules/survey { Survey }

with test_tabs

test "a screen reader is told what the water shows, from the welcome to the verdict" {
  set_time_limit(3m)
  tab = open_pond(known_pond)
  expect tab.name_of(css("#pond")) == "A pond of green water"
  for count in [3, 3, 3, 2, 3] {
    tab.press("t")
    expect tab.name_of(css("#pond")) == "Green water, with {count} goldfish at the surface"
    for _ in 0..count { tab.press("n") }
  }

  tab.press("t")
  expect tab.name_of(css("#pond")) == "A pond of green water"
  make_guess(tab, 8)
  expect tab.name_of(css("#pond")) == "Clear water, with 8 goldfish in rows"
}

// Where the water and the two lines of the title are, in the window's pixels.
data Layout { water: Ruler, title: List<BoundingBox> }

fn Layout.new(tab: BrowserTab) -> Layout {
  water = Ruler(tab)
  expect water.scale == pixels_a_unit(water.box.width, water.box.height)
  Layout { water, title: [tab.bounding_box(css("h1")), tab.bounding_box(css("h1 + p"))] }
}

// A tag is taken to be as large as one with the longest name.
fn Layout.covers(self, fish: Markings, swimmer: Swimmer) -> Bool {
  tag = [(-55.0, -16.0), (55.0, -16.0), (-55.0, 16.0), (55.0, 16.0)].map(
    ((x, y)) => swimmer.tag_at + Vector { x, y }
  )
  (outline(fish, swimmer.pose) + tag).any(point => {
    at = Vector { x: @water.box.x, y: @water.box.y } + @water.pixel_at(point)
    @title.any(line => line.x < at.x < line.x + line.width and line.y < at.y < line.y + line.height)
  })
}

// The flakes land all round the pond and in its middle, and the fish swim a full circle.
fn Layout.covers_a_riser(self, pond: Pond, pinch: Int) -> Bool {
  fish = pond.feedings[pinch - 1]
  extent = @water.extent()
  for spot in 0..9 {
    thrown = Vector { x: extent.x * F64(spot % 3 - 1), y: extent.y * F64(spot / 3 - 1) }
    rise = Rise { pinch, fish, thrown, began: 0.0 }
    for age in 3..35 by 2 {
      for slot, number in fish {
        if @covers(pond.fish[number], rise.swimmer(slot, F64(age), extent)) { return true }
      }
    }
  }

  false
}

fn Layout.covered_in_lineup(self, fish: [Markings]) -> Int {
  lineup = Lineup(fish.size, @water.extent())
  List
    .filled_by(fish.size, place => place)
    .count(place => @covers(fish[place], lineup.swimmer(place, seconds_to_line_up)))
}

const phones = [(320, 568), (360, 640)]

test "on a phone, the title is clear of the fish at each pinch, wherever it's thrown" {
  set_time_limit(3m)
  pond = Pond(:courtyard, 3)
  tab = open_game(Survey(pond))
  (width, height) = phones[each(0, 1)]
  tab.resize(width, height)
  for pinch, risers in pond.feedings {
    tab.press("t")
    expect not Layout(tab).covers_a_riser(pond, pinch + 1)
    for _ in risers { tab.press("n") }
  }
}

test "on a phone, the title is clear of a line-up of 23" {
  set_time_limit(3m)
  var survey = played_perfectly(Pond(:mill, 165))
  survey.clear(23)
  fish = roll_call(survey).map(resident => survey.pond.fish[resident.fish])
  tab = open_game(survey)
  for (width, height) in phones {
    tab.resize(width, height)
    expect fish.size == 23 and Layout(tab).covered_in_lineup(fish) == 0
  }
}

// This pond has the longest title.
test "in any window, the title is in sight, and clear of every riser and line-up" {
  set_time_limit(3m)
  pond = Pond(:courtyard, 9999)
  largest = Markings { tail: :veil, fins: :long, build: :round, eyes: :bulging }
  tab = open_game(Survey(pond))
  var failures = List<Text>()
  for width in widths {
    for height in heights {
      tab.resize(width, height)
      layout = Layout(tab)
      window = "{width} by {height}"
      if layout.covers_a_riser(pond, 1 + (width + height) % 2) {
        failures.push("a riser at {window}")
      }

      if [5, 9, 15, 23].any(count => layout.covered_in_lineup(List.filled(count, largest)) > 0) {
        failures.push("a line-up at {window}")
      }

      expect tab.is_visible("Courtyard pool no. 9999")
        and not tab.overflows_horizontally(css("h1 + p"))
      for line in layout.title {
        expect 0.0 <= line.x and line.x + line.width <= F64(width)
        expect 0.0 <= line.y and line.y + line.height <= F64(height)
      }
    }
  }

  expect failures == []
}

// Each window has the pixels that a fish of 100 units took up when these sizes were settled.
test "the fish at the surface are no smaller than they were" {
  set_time_limit(3m)
  tab = open_game(Survey(Pond(:courtyard, 3)))
  for (width, height, pixels) in [
    (320, 180, 45.6),
    (320, 568, 47.7),
    (360, 640, 53.7),
    (568, 320, 46.4),
    (844, 390, 78.0),
    (768, 1024, 86.0),
    (1280, 800, 142.8),
    (1920, 1080, 192.8),
  ] {
    tab.resize(width, height)
    expect pixels <= 100.0 * Layout(tab).water.scale
  }
}
