// The names that the game gives to new pages.
import ./notebook { PageNumber }
import ./pond { Pond }

// None of these hints at a color. There's a prime number of them, so any stride reaches them all.
pub const pet_names: List<Text> = [
  "Pip", "Mabel", "Otto", "Biscuit", "Juno", "Wanda", "Fig", "Noodle", "Clem", "Dot", "Hugo",
  "Miso", "Tilly", "Gus", "Bubbles", "Edna", "Kipper", "Lulu", "Basil", "Nemo", "Queenie", "Rex",
  "Suki", "Toast", "Una", "Vince", "Waffle", "Yoyo", "Ziggy", "Agnes", "Boris", "Cleo", "Dash",
  "Elvis", "Finn", "Greta", "Hattie", "Ivan", "Jelly", "Koko", "Moby",
]

pub fn pet_name(pond: Pond, page: PageNumber) -> Text {
  stride = 1 + pond.number % (pet_names.size - 1)
  pet_names[(pond.number + page * stride) % pet_names.size]
}
