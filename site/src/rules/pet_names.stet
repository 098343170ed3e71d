// The names that the game gives to new pages.
import ./names { Names, differ_only_at }
import ./notebook { PageNumber }
import ./pond { Pond }

// None of these hints at a color. There's a prime number of them, so any stride reaches them all.
pub const pet_names: List<Text> = [
  "Pip", "Mabel", "Otto", "Biscuit", "Juno", "Wanda", "Fig", "Noodle", "Clem", "Dot", "Hugo",
  "Miso", "Tilly", "Gus", "Bubbles", "Edna", "Kipper", "Lulu", "Basil", "Nemo", "Queenie", "Rex",
  "Suki", "Toast", "Una", "Vince", "Waffle", "Yoyo", "Ziggy", "Agnes", "Boris", "Cleo", "Dash",
  "Elvis", "Finn", "Greta", "Hattie", "Ivan", "Jelly", "Koko", "Moby",
]

pub fn pet_name(pond: Pond, page: PageNumber) -> Text {
  stride = 1 + pond.number % (pet_names.size - 1)
  pet_names[(pond.number + page * stride) % pet_names.size]
}

// Names a new page as if this visit had been called new, or else by the page's own number. If the
// player has taken those, it works back from the last pet name, which no later visit is due to get.
pub fn give_pet_name(edit names: Names, pond: Pond, page: PageNumber, place: Int) {
  claim names.by_page.has(page) and differ_only_at(names, old names, page)

  for choice in [place, page] + List.filled_by(pet_names.size, pet => Int(pet)).reversed() {
    names.give(page, pet_name(pond, choice)) catch _ { continue }
    return
  }

  panic("there are more pet names than pages")
}
