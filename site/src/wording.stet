// What a fish that's at the surface goes by until it's called.
pub table letter(slot: Int) -> Str {
  0    => "A"
  1    => "B"
  else => "C"
}

// Such as "Pip, Otto and Juno".
pub fn listed(words: [Text]) -> Text {
  last = words.last() else return ""
  if words.size == 1 { last } else { "{words[..words.size - 1].join(", ")} and {last}" }
}

// Such as "pinches 1 and 4", for pinches that are numbered from 0.
pub fn pinches_text(pinches: [Int]) -> Text {
  noun = if pinches.size == 1 { "pinch" } else { "pinches" }
  "{noun} {listed(pinches.map(pinch => "{pinch + 1}"))}"
}

expect listed(["Pip"]) == "Pip" and listed(["Pip", "Otto", "Juno"]) == "Pip, Otto and Juno"
expect pinches_text([2]) == "pinch 3" and pinches_text([0, 3]) == "pinches 1 and 4"
