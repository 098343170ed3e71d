// What a click or a tap on the water does.
import test_tabs { BrowserTab, TestColor, css, wait }
import ./art/figure { Figure }
import ./art/rise { Rise, Swimmer, in_pond }
import ./art/vector { Vector }
import ./players {
  asked_about, call_all, calls, click_water, known_pond, open_pond, page_of, rename,
}
import ./ruler { Ruler }
import ./rules/markings { Markings }
import ./rules/pond { Pond }
import ./wording { letter }

with test_tabs

// In this window, with the fish held still, the points below were read off a picture.
fn still_pond() -> BrowserTab {
  tab = open_pond(known_pond)
  tab.resize(1200, 800)
  tab.set_reduced_motion(true)
  wait(1s)
  tab
}

fn play(tab: BrowserTab, feedings: [List<Str>]) {
  for names in feedings {
    tab.click(css("footer .primary"))
    call_all(tab, names)
  }

  wait(1s)
}

test "a click on the end of a tail picks that fish, and only open water throws" {
  set_time_limit(3m)
  tab = still_pond()
  play(tab, [["new", "new", "new"], ["Noodle", "Biscuit", "Miso"], ["new", "Biscuit", "new"]])
  click_water(tab, 245.0, 560.0)
  tab.click(page_of("Miso"))
  expect calls(tab) == ["Yoyo new", "Miso returning", "Greta new"]
  for (x, y, fish) in [(310.0, 200.0, "A"), (612.0, 412.0, "C")] {
    click_water(tab, x, y)
    expect asked_about(tab) == "Pinch 3 of 5, {fish}"
  }

  click_water(tab, 380.0, 400.0)
  expect tab.is_visible("Pinch 3 of 5")
  click_water(tab, 100.0, 100.0)
  expect asked_about(tab) == "Pinch 4 of 5, A"
}

test "a click on the end of a long tag picks its fish" {
  set_time_limit(3m)
  tab = still_pond()
  play(tab, [["new", "new", "new"]])
  rename(tab, "Split fin")
  tab.press("a")
  click_water(tab, 680.0, 432.0)
  expect asked_about(tab) == "Pinch 1 of 5, C"
}

test "a tag takes clicks just as far as it's painted, whatever its name" {
  set_time_limit(3m)
  tab = still_pond()
  play(tab, [["new", "new", "new"]])
  rename(tab, each("i", "Bubbles", "Split fin", "金金金", "WWWWWWWWWW"))
  wait(1s)
  var end = 720.0
  while tab.color_at(css("#pond"), end, 432.0) != TestColor { r: 0xff, g: 0xd1, b: 0x66, a: 255 } {
    end -= 1.0
  }

  tab.press("a")
  click_water(tab, end, 432.0)
  expect asked_about(tab) == "Pinch 1 of 5, C"

  // Up to here, it's the water among the fish.
  click_water(tab, max(end + 9.0, 677.0), 432.0)
  expect asked_about(tab) == "Pinch 2 of 5, A"
}

// The nose, both tips of the tail, each side fin, and both ends of a tag of ten wide letters.
fn extremities(markings: Markings, swimmer: Swimmer) -> List<Vector> {
  [tail, _, left, _, right] =
    Figure(markings, flutter: swimmer.pose.flutter()).fins else panic("a fish has five fins")
  [Vector { x: 1.0 }, tail.edge[2], tail.edge[tail.edge.size - 3], left.edge[4], right.edge[4]].map(
    point => in_pond(swimmer.pose, point)
  ) + [-51.0, 51.0].map(x => swimmer.tag_at + Vector { x })
}

test "on a phone, all through a turn, a tap on the tip of a fish or a tag picks that fish" {
  set_time_limit(10m)
  pond = Pond(:courtyard, 3)
  tab = open_pond(known_pond)
  tab.resize(390, 844)
  wait(1s)
  for key in ["t", "n", "n", "n"] { tab.press(key) }
  for (key, wide) in [("a", "W"), ("b", "M"), ("c", "Ж")] {
    tab.press(key)
    rename(tab, wide.repeat(10))
  }

  ruler = Ruler(tab)
  rise = Rise { pinch: 1, fish: pond.feedings[0], thrown: Vector {}, began: 0.0 }
  for age in 3..=33 by 3 {
    wait(3s)
    for slot, fish in rise.fish {
      for point in extremities(pond.fish[fish], rise.swimmer(slot, F64(age), ruler.extent())) {
        tab.press(letter((slot + 1) % 3).lower_ascii())
        pixel = ruler.pixel_at(point)
        tab.finger_down(css("#pond"), pixel.x, pixel.y)
        tab.finger_up()
        expect (age, point, asked_about(tab)) == (age, point, "Pinch 1 of 5, {letter(slot)}")
      }
    }
  }
}
