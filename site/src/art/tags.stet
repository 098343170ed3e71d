// The little labels that float beside fish.
import browser
import ./brush { Pen, fill, stroke }
import ./vector { Vector }

pub table TagStyle | background: Str | ink: Str  | edge: Str {
  plain            | "#0c2a20cc"     | "#fffbe9" | "#fffbe966"
  bright           | "#ffd166"       | "#2b2a22" | "#fffbe9"
  warning          | "#b93a14"       | "#fffbe9" | "#fffbe9"
}

// The tag is centered on `at`, and `size` is the height of its letters. They're narrowed if the tag
// would be wider than `room`.
pub data Tag { text: Text, at: Vector, size: F64, room: F64, width: F64, height: F64 }

pub fn Tag.new(pen: Pen, text: Str, at: Vector, size: F64, room: F64) -> Tag {
  set_font(pen, size)
  height = size * 1.7
  width = max(min(pen.measure_text(text).width + size, room), height)
  Tag { text, at, size, room, width, height }
}

fn set_font(pen: Pen, size: F64) { pen.font = "600 {size.round()}px system-ui, sans-serif" }

fn Tag.edge_width(self) -> F64 { @size / 12.0 }

// How far a point is from the tag, which is 0 on it.
pub fn Tag.gap_to(self, point: Vector) -> F64 {
  to_end = Vector { x: (@width - @height) / 2.0 }
  max(point.gap_to_line(@at - to_end, @at + to_end) - (@height + @edge_width()) / 2.0, 0.0)
}

pub fn paint_tag(pen: Pen, tag: Tag, style: TagStyle) {
  Tag { text, at, size, room, width, height } = tag
  set_font(pen, size)
  pen.text_align = :center
  pen.text_baseline = :middle
  pen.begin_path()
  pen.round_rect(at.x - width / 2.0, at.y - height / 2.0, width, height, height / 2.0)
  fill(pen, style.background)
  stroke(pen, style.edge, tag.edge_width())
  pen.fill_style = style.ink
  pen.fill_text(text, at.x, at.y + size * 0.05, room - size)
}
