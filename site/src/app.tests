import test_tabs { css, open_tab }
import ./rules/pond { Pond }

test "each of a pond's fish has a portrait" with test_tabs {
  expect open_tab("/").count(css(".portrait")) == Pond(:mill, 1).fish.size
}
