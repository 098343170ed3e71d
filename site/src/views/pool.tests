import test_tabs { BoundingBox, BrowserTab, css }
import ../art/lineup { Lineup, seconds_to_line_up }
import ../art/rise { Rise, Swimmer, outline }
import ../players { open_game, played_perfectly }
import ../roll_call { roll_call }
import ../rules/markings { Markings }
import ../rules/pond { Pond }
import ../rules/survey { Survey }

with test_tabs

// Where the water and the two lines of the title are, in the window's pixels.
data Layout { water: BoundingBox, title: List<BoundingBox> }

fn Layout.new(tab: BrowserTab) -> Layout {
  Layout {
    water: tab.bounding_box(css("#pond")),
    title: [tab.bounding_box(css("h1")), tab.bounding_box(css("h1 + p"))],
  }
}

fn Layout.scale(self) -> F64 { pixels_a_unit(@water.width, @water.height) }

fn Layout.extent(self) -> Vector {
  Vector { x: @water.width, y: @water.height } / (2.0 * @scale())
}

// A tag is taken to be as large as one with the longest name.
fn Layout.covers(self, fish: Markings, swimmer: Swimmer) -> Bool {
  tag = [(-55.0, -16.0), (55.0, -16.0), (-55.0, 16.0), (55.0, 16.0)].map(
    ((x, y)) => swimmer.tag_at + Vector { x, y }
  )
  (outline(fish, swimmer.pose) + tag).any(point => {
    at = Vector { x: @water.x, y: @water.y } + (point + @extent()) * @scale()
    @title.any(line => line.x < at.x < line.x + line.width and line.y < at.y < line.y + line.height)
  })
}

// The flakes land all round the pond and in its middle, and the fish swim a full circle.
fn Layout.covers_a_riser(self, pond: Pond, pinch: Int) -> Bool {
  fish = pond.feedings[pinch - 1]
  for spot in 0..9 {
    thrown = Vector { x: @extent().x * F64(spot % 3 - 1), y: @extent().y * F64(spot / 3 - 1) }
    rise = Rise { pinch, fish, thrown, began: 0.0 }
    for age in 3..35 by 2 {
      for slot, number in fish {
        if @covers(pond.fish[number], rise.swimmer(slot, F64(age), @extent())) { return true }
      }
    }
  }

  false
}

fn Layout.covered_in_lineup(self, fish: [Markings]) -> Int {
  lineup = Lineup(fish.size, @extent())
  List
    .filled_by(fish.size, place => place)
    .count(place => @covers(fish[place], lineup.swimmer(place, seconds_to_line_up)))
}

const phones = [(320, 568), (360, 640)]

test "on a phone, the title is clear of the fish at each pinch, wherever it's thrown" {
  set_time_limit(3m)
  pond = Pond(:courtyard, 3)
  tab = open_game(Survey(pond))
  (width, height) = phones[each(0, 1)]
  tab.resize(width, height)
  for pinch, risers in pond.feedings {
    tab.press("t")
    expect not Layout(tab).covers_a_riser(pond, pinch + 1)
    for _ in risers { tab.press("n") }
  }
}

test "on a phone, the title is clear of a line-up of 23" {
  set_time_limit(3m)
  var survey = played_perfectly(Pond(:mill, 165))
  survey.clear(23)
  fish = roll_call(survey).map(resident => survey.pond.fish[resident.fish])
  tab = open_game(survey)
  for (width, height) in phones {
    tab.resize(width, height)
    expect fish.size == 23 and Layout(tab).covered_in_lineup(fish) == 0
  }
}
