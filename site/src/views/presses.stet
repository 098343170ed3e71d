// A press that turns a page leaves another button under the pointer, or with the focus. The rest of
// a double click, or of a held key, mustn't press that one too.

pub fn is_first(click: PointerEvent) -> Bool { click.click_count < 2 }

pub fn ignore_held_enter(key: KeyEvent) {
  if key.repeat and key.key == "Enter" { key.prevent_default() }
}
