// One press acts once: a double click does what one click does, and a held key what one press does.
//
// Stet drops the rest of a double click only if another control has come under the pointer, and
// only for half a second. So whatever throws a pinch, calls a fish, or makes or undoes a correction
// is a `OnceButton` or a `OnceArea`. Otherwise a double click on a page would call two fish.
//
// These are the exceptions:
// - Quick clicks on a plain button all count, as they should on "One more" at the guess.
// - So do those on "New fish" at the first pinch. Every fish is new then, so they can't be wrong,
//   and a player may well click quickly for each.
// - A key that's pressed in a text field repeats there, as Backspace should.
// - A held Tab goes on from one control to the next.
import widgets/dialog

fn is_first(click: PointerEvent) -> Bool { click.click_count < 2 }

// The rest of a double click doesn't take the focus from wherever its first click put it.
pub view OnceArea(on.press: PointerEvent, children: view(), ...div) {
  <div
    ...
    role="presentation"
    on.mousedown={if not is_first(event) { event.prevent_default() }}
    on.click={if is_first(event) { on.press(event) }}
  >
    children()
  </div>
}

pub view OnceButton(on.press, children: view(), counts_every_click: Bool = false, ...button) {
  <button ... on.click={if counts_every_click or is_first(event) { on.press() }}>
    children()
  </button>
}

// `Page` gives this every key. A held Enter would press each button that the focus came to, and a
// held Escape go back twice, so the browser is told to ignore those. It returns whether the key is
// held, in which case it mustn't play a shortcut either.
pub fn ignore_if_held(key: KeyEvent) -> ignorable Bool {
  if key.repeat and key.key is "Enter" | "Escape" { key.prevent_default() }
  key.repeat
}

// A key that goes down in a dialog never reaches `Page`, so each dialog has to hear its own.
pub view Dialog(on.close, children: view(), ...dialog) {
  <dialog.Dialog ... on.close={on.close()} on.keydown={ignore_if_held(event)}>
    children()
  </dialog.Dialog>
}

// The keys that have gone down in a text field. Any other that repeats there was held from before,
// as the T or the R that opened the field may be, and mustn't type in it.
pub type Typing { pressed: Set<Text> = Set() }

pub fn Typing.new() -> Typing { Typing {} }

pub fn Typing.hear(edit self, key: KeyEvent) {
  if not key.repeat { @pressed.add(key.code) }

  // A held Tab went down on an earlier control, and would otherwise get stuck in the field.
  if key.key != "Tab" and not @pressed.has(key.code) { key.prevent_default() }
}
