// Stet drops the rest of a double click if another button has come under the pointer, but only for
// half a second. So a button that changes the notebook also checks for itself.
pub fn is_first(click: PointerEvent) -> Bool { click.click_count < 2 }

// A held Enter would press each button that the focus came to.
pub fn ignore_held_enter(key: KeyEvent) {
  if key.repeat and key.key == "Enter" { key.prevent_default() }
}
