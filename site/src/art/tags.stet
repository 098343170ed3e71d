// Paints the little labels that float beside fish.
import browser
import ./brush { Pen, fill, stroke }
import ./vector { Vector }

pub table TagStyle | background: Str | ink: Str  | edge: Str {
  plain            | "#0c2a20cc"     | "#fffbe9" | "#fffbe966"
  bright           | "#ffd166"       | "#2b2a22" | "#fffbe9"
  warning          | "#b93a14"       | "#fffbe9" | "#fffbe9"
}

// The tag is centered on `at`, and `size` is the height of its letters. They're narrowed if the tag
// would be wider than `room`.
pub fn paint_tag(pen: Pen, text: Str, at: Vector, size: F64, room: F64, style: TagStyle) {
  pen.font = "600 {size.round()}px system-ui, sans-serif"
  pen.text_align = :center
  pen.text_baseline = :middle
  height = size * 1.7
  width = max(min(pen.measure_text(text).width + size, room), height)
  pen.begin_path()
  pen.round_rect(at.x - width / 2.0, at.y - height / 2.0, width, height, height / 2.0)
  fill(pen, style.background)
  stroke(pen, style.edge, size / 12.0)
  pen.fill_style = style.ink
  pen.fill_text(text, at.x, at.y + size * 0.05, room - size)
}
