import test_tabs { BrowserTab, css }
import ../players { call_all, known_pond, open_pond }
import ../rules/markings { Feature, differences }
import ../rules/pond { Pond }

with test_tabs

fn advice(tab: BrowserTab) -> Text { tab.texts(css(".welcome li"))[1] }

test "the welcome doesn't promise that patches and fins are enough, since in a garden they aren't" {
  fish = Pond(:garden, 4).fish
  expect fish.any(a => fish.any(b => differences(a, b) == [:coat, :eyes]))
  expect not advice(open_pond("/?site=garden&pond=4")).contains("the same patches and fins")
}

table everyday_word(feature: Feature) -> Str {
  :coat                             => "color"
  :head or :left or :right or :rump => "patches"
  :tips or :fins                    => "fins"
  :tail                             => "tail"
  :build                            => "body"
  :eyes                             => "eyes"
}

// Any one feature may be all that there is between two fish.
test "the welcome names every way in which fish differ" {
  told = advice(open_pond("/"))
  expect Feature.all.filter(feature => not told.contains(everyday_word(feature))) == []
}

test "the millpond has twelve pinches, and its notebook doesn't give away the coats" {
  tab = open_pond("/")
  tab.click(css(".site", showing: "Old millpond"))
  tab.click("Throw the first pinch")
  call_all(tab, ["new"])
  expect tab.is_visible("Pinch 1 of 12") and tab.has_text(css(".riser:first-child"), "coat")
  label = tab.attribute(css(".page .portrait"), "aria-label") else ""
  expect label.contains("tail") and not label.contains("coat")

  // The shoulders never have a patch, so this is the coat.
  box = tab.bounding_box(css(".page .portrait"))
  coat = tab.color_at(css(".page .portrait"), box.width * 0.5, box.height * 0.21)
  expect coat.a == 255 and (coat.r - coat.b).abs() < 25
}

test "choosing the site that's already chosen keeps a friend's pond" {
  tab = open_pond(known_pond)
  tab.click(css(".site", showing: "Courtyard pool"))
  expect tab.is_visible("Courtyard pool no. 3")
}
