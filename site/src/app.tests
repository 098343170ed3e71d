import test_tabs { css, open_tab, wait }

with test_tabs

test "the pond is green, and too murky to see the bed" {
  tab = open_tab("/")
  wait(100ms)
  water = tab.color_at(css("#pond"), 300.0, 300.0)
  expect water.a == 255 and water.g > water.r and water.g > water.b
}
