import test_tabs { css }
import ../players { at_verdict, muddled_calls, perfect_calls }
import ../rules/pond { Pond }

with test_tabs

test "the album shows the fish that was counted three times, and the two that were merged" {
  set_time_limit(3m)
  tab = at_verdict(muddled_calls, 9)
  fish = Pond(:courtyard, 3).fish
  expect tab.texts(css(".mix-up h4"))
    == ["One fish, counted 3 times", "Two fish, merged as Biscuit"]
  expect tab.texts(css(".mix-up p"))
    == ["It went by Noodle, Edna and Otto.", "Look at the coat, head and left side."]
  expect tab.texts(css(".mix-up small"))
    == ["pinch 1", "pinch 2", "pinch 4", "pinches 1 and 2", "pinch 5"]
  expect tab.texts(css(".merged-fish b"))
    == ["lemon coat, plain head, black left side", "orange coat, white head, white left side"]
  for (place, number) in [
    (".split-fish figure:last-child", 5),
    (".merged-fish figure:first-child", 4),
    (".merged-fish figure:last-child", 3),
  ] {
    expect tab.attribute(css("{place} canvas"), "aria-label") == fish[number].description()
  }

  expect tab.texts(css(".everyone b"))
    == ["Biscuit", "Noodle ×3", "Miso", "Yoyo", "Greta", "not Biscuit", "never rose", "never rose"]
}

test "a perfect game has no mix-ups, and lists every visit" {
  set_time_limit(3m)
  tab = at_verdict(perfect_calls, 8)
  expect tab.count(css(".mix-up")) == 0
    and tab.is_visible("No mix-ups. You knew every fish, every time.")
  expect tab.texts(css(".everyone small")) == [
    "pinches 1 and 2",
    "pinches 1, 2 and 4",
    "pinches 1, 2, 3, 4 and 5",
    "pinches 3 and 5",
    "pinch 3",
    "pinch 5",
  ]
}
