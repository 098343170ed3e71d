import math { pi }
import test_tabs { BrowserTab, TestColor, css, wait }
import ../art/rise { Rise, Swimmer }
import ../art/vector { Vector, polar }
import ../eyesight { Specimen }
import ../players {
  called_as, known_pond, muddled_calls, open_game, open_pond, perfect_calls, played_naively,
  played_perfectly, rename,
}
import ../roll_call { roll_call }
import ../ruler { Ruler }
import ../rules/corrections { Correction }
import ../rules/pond { Pond }
import ../rules/survey { Survey }

with test_tabs

// The pond's canvas.
data Water { tab: BrowserTab, ruler: Ruler }

fn Water.new(tab: BrowserTab) -> Water { Water { tab, ruler: Ruler(tab) } }

fn Water.fish_at(self, swimmer: Swimmer) -> Text {
  Specimen {
    tab: @tab,
    canvas: css("#pond"),
    pose: swimmer.pose,
    origin: @ruler.middle(),
    scale: @ruler.scale,
  }.appearance()
}

// Where the fish of a pinch are, in the order of their letters, this long after it was thrown.
fn Water.swimmers(self, pinch: Int, count: Size, age: F64) -> List<Swimmer> {
  rise = Rise { pinch: pinch + 1, fish: List.filled(count, 0), thrown: Vector {}, began: 0.0 }
  List.filled_by(count, slot => rise.swimmer(slot, age, @ruler.extent()))
}

// With reduced motion, everything is shown as it would be after this many seconds.
const still_age = 20.0

test "each pinch, as it's thrown, brings up the fish that the notebook asks about" {
  set_time_limit(3m)
  pond = Pond(:courtyard, 3)
  tab = open_pond(known_pond)
  water = Water(tab)
  wait(1s)
  for pinch, risers in pond.feedings {
    tab.press("t")
    wait(3s)
    shown = water.swimmers(pinch, risers.size, 3.0).map(swimmer => water.fish_at(swimmer))
    expect shown == risers.map(fish => pond.fish[fish].description())
    expect shown == tab.texts(css(".riser .sr-only"))
    for _ in risers { tab.press("n") }
  }
}

test "a millpond's fish keep every feature from the first pinch to the last, across a reload" {
  set_time_limit(3m)
  pond = Pond(:mill, 206)
  tab = open_game(Survey(pond))
  tab.set_reduced_motion(true)
  water = Water(tab)
  wait(1s)
  for pinch, risers in pond.feedings {
    tab.press("t")
    if pinch == 6 { tab.reload() }
    wait(1s)
    expect water.swimmers(pinch, risers.size, still_age).map(swimmer => water.fish_at(swimmer))
      == risers.map(fish => pond.fish[fish].description())
    for _ in risers { tab.press("n") }
  }
}

test "the clear water shows every feature of every fish, in the album's order" {
  set_time_limit(3m)
  var survey = played_perfectly(Pond(:garden, 42))
  survey.clear(15)
  tab = open_game(survey)
  tab.set_reduced_motion(true)
  tab.reload()
  wait(1s)
  water = Water(tab)
  lineup = Lineup(15, water.ruler.extent())
  for place, resident in roll_call(survey) {
    expect water.fish_at(lineup.swimmer(place, still_age))
      == survey.pond.fish[resident.fish].description()
  }
}

fn Water.color_at(self, point: Vector) -> TestColor {
  pixel = @ruler.pixel_at(point)
  @tab.color_at(css("#pond"), pixel.x, pixel.y)
}

// This looks above the tag's letters, and `across` from its middle.
fn Water.is_gold_tag(self, swimmer: Swimmer, across: F64) -> Bool {
  @color_at(swimmer.tag_at + Vector { x: across, y: -11.5 })
    == TestColor { r: 0xff, g: 0xd1, b: 0x66, a: 255 }
}

// In any font, a line down the middle of a B crosses three strokes, and a C is open on the right.
fn Water.letter_on_gold(self, swimmer: Swimmer) -> Str {
  down = List
    .filled_by(36, step => Vector { y: F64(step) / 2.0 - 9.0 })
    .map(offset => @color_at(swimmer.tag_at + offset).r < 150)
  strokes = List.filled_by(35, step => down[step + 1] and not down[step]).count(begins => begins)
  if strokes == 3 { return "B" }

  right = List.filled_by(7, step => swimmer.tag_at + Vector { x: F64(step) })
  if right.any(point => @color_at(point).r < 150) { "A" } else { "C" }
}

// Whether much of the water around a fish is sunlit. Some of these points fall on the fish itself.
fn Water.is_lit(self, swimmer: Swimmer) -> Bool {
  around =
    List.filled_by(8, step => @color_at(swimmer.middle() + polar(F64(step) * pi / 4.0, 50.0)))
  around.count(color => color.g > 125 and color.g > color.r + 10) >= 3
}

test "a letter's key lights that fish and its lettered tag, which widens to take its name" {
  set_time_limit(3m)
  tab = open_pond(known_pond)
  tab.set_reduced_motion(true)
  wait(1s)
  tab.press("t")
  water = Water(tab)
  swimmers = water.swimmers(0, 3, still_age)
  for (key, slot) in [("c", 2), ("a", 0), ("b", 1)] {
    only_it = List.filled_by(3, other => other == slot)
    tab.press(key)
    wait(1s)
    expect swimmers.map(swimmer => water.is_gold_tag(swimmer, 0.0)) == only_it
    expect swimmers.map(swimmer => water.is_lit(swimmer)) == only_it
    expect water.letter_on_gold(swimmers[slot]) == key.upper_ascii()
    expect not water.is_gold_tag(swimmers[slot], 16.0)
    for next in ["n", key] { tab.press(next) }
    wait(1s)
    expect swimmers.map(swimmer => water.is_gold_tag(swimmer, 16.0)) == only_it
  }
}

// Noodle is taken for Biscuit at the fourth pinch.
test "a fish that was mistaken for another has a red tag, though it was counted once" {
  var calls = perfect_calls
  calls[2][1] = "Biscuit"
  survey = called_as(calls)
  expect roll_call(survey)[..6].map(resident => (resident.label(), style_of(resident))) == [
    ("Biscuit", :plain),
    ("Noodle", :warning),
    ("Miso", :plain),
    ("Yoyo", :plain),
    ("Greta", :plain),
    ("Bubbles", :plain),
  ]
}

test "no tag is red once every slip has been mended" {
  var survey = called_as(muddled_calls)
  expect roll_call(survey).count(resident => style_of(resident) == :warning) == 2
  for correction in [Correction.join(10, 3), :join(1, 3), :move_to_new(13)] {
    survey.correct(correction)
  }

  expect roll_call(survey).count(resident => style_of(resident) == :warning) == 0
}

test "a fish's tag takes the player's name, and a long one is narrowed to keep off the fish" {
  set_time_limit(3m)
  tab = open_pond(known_pond)
  tab.set_reduced_motion(true)
  wait(1s)
  for key in ["t", "n", "a"] { tab.press(key) }
  water = Water(tab)
  swimmer = water.swimmers(0, 3, still_age)[0]
  for (typed, is_gold) in [("i", [false, false]), ("WWWWWWWWWW", [true, false])] {
    rename(tab, typed)
    wait(1s)
    expect water.is_gold_tag(swimmer, 0.0)
    expect [38.0, 54.0].map(across => water.is_gold_tag(swimmer, across)) == is_gold
  }
}

test "in the line-up, a long name's tag keeps to its own place" {
  set_time_limit(3m)
  var survey = played_naively(Pond(:mill, 111))
  survey.rename(0, "WWWWWWWWWW")
  survey.clear(16)
  tab = open_game(survey)
  tab.set_reduced_motion(true)
  tab.reload()
  wait(1s)
  water = Water(tab)
  lineup = Lineup(16, water.ruler.extent())
  is_red = [-0.4, -0.55].map(across => {
    offset = Vector { x: across * lineup.cell.x, y: -6.0 }
    water.color_at(lineup.swimmer(0, still_age).tag_at + offset)
      == TestColor { r: 0xb9, g: 0x3a, b: 0x14, a: 255 }
  })

  expect is_red == [true, false]
}
