// Stet drops the rest of a double click if another button has come under the pointer, but only for
// half a second. So the water, and a button that changes the notebook, also check for themselves.
pub fn is_first(click: PointerEvent) -> Bool { click.click_count < 2 }

// A held Enter would press each button that the focus came to, and a held Escape go back twice.
pub fn ignore_if_held(key: KeyEvent) {
  if key.repeat and key.key is "Enter" | "Escape" { key.prevent_default() }
}

// The keys that have gone down in a text field. Any other that repeats there was held from before,
// as the T or the R that opened the field may be, and mustn't type in it.
pub type Typing { pressed: Set<Text> = Set() }

pub fn Typing.new() -> Typing { Typing {} }

pub fn Typing.hear(edit self, key: KeyEvent) {
  if not key.repeat { @pressed.add(key.code) }
  if key.key != "Tab" and not @pressed.has(key.code) { key.prevent_default() }
}
