import test_tabs { BrowserTab, TestColor, css, open_tab, wait }
import ./art/vector { polar }

with test_tabs

test "the pond is green, and too murky to see the bed" {
  tab = open_tab("/")
  wait(100ms)
  water = tab.color_at(css("#pond"), 300.0, 300.0)
  expect water.a == 255 and water.g > water.r and water.g > water.b
}

fn is_water(color: TestColor) -> Bool { color.g > color.r and color.g > color.b }

// How many points on a ring round the pond's middle have a fish under them.
fn points_on_fish(tab: BrowserTab) -> Int {
  box = tab.bounding_box(css("#pond"))
  List
    .filled_by(12, step => polar(F64(step) * 0.52, 155.0))
    .count(
      offset => not is_water(
        tab.color_at(css("#pond"), box.width / 2.0 + offset.x, box.height / 2.0 + offset.y)
      )
    )
}

test "a click on the water brings fish up" {
  tab = open_tab("/?site=courtyard&pond=1")
  tab.set_frame_rate(4)
  wait(1s)
  expect points_on_fish(tab) == 0
  tab.click(css("#pond"))
  wait(3s)
  expect points_on_fish(tab) >= 3
}
