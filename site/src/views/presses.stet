// Stet drops the rest of a double click if another button has come under the pointer, but only for
// half a second. So a button that changes the notebook also checks for itself.
pub fn is_first(click: PointerEvent) -> Bool { click.click_count < 2 }

// A held Enter would press each button that the focus came to, and a held Escape go back twice.
pub fn ignore_if_held(key: KeyEvent) {
  if key.repeat and key.key is "Enter" | "Escape" { key.prevent_default() }
}
