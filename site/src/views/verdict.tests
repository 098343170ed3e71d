import test_tabs { css }
import ../players { at_verdict, muddled_calls, perfect_calls }

with test_tabs

test "the best game at a site is remembered, and a worse one doesn't replace it" {
  set_time_limit(3m)
  tab = at_verdict(perfect_calls, 7)
  expect tab.texts(css(".stars .earned")) == ["No mix-ups", "A plausible guess"]
  worse = at_verdict(muddled_calls, 6)
  expect worse.texts(css(".stars .earned")) == ["A plausible guess"]
  worse.click("Another pond")
  expect worse.count(css(".best")) == 1
  expect worse.attribute(css(".site:first-child .best"), "aria-label") == "Your best is 2 stars"
}
