// The little labels that float beside fish.
import browser
import ../rules/notebook { Notebook }
import ../wording { letter }
import ./brush { Pen, fill, stroke }
import ./scene { Scene }
import ./vector { Vector }

pub table TagStyle | background: Str | ink: Str  | edge: Str {
  plain            | "#0c2a20cc"     | "#fffbe9" | "#fffbe966"
  bright           | "#ffd166"       | "#2b2a22" | "#fffbe9"
  warning          | "#b93a14"       | "#fffbe9" | "#fffbe9"
}

// The tag is centered on `at`, and `size` is the height of its letters. They're narrowed if the tag
// would be wider than `room`.
pub data Tag { text: Text, at: Vector, size: F64, room: F64, width: F64, height: F64 }

pub fn Tag.new(pen: Pen, text: Str, at: Vector, size: F64, room: F64) -> Tag {
  set_font(pen, size)
  height = size * 1.7
  width = max(min(pen.measure_text(text).width + size, room), height)
  Tag { text, at, size, room, width, height }
}

// At a feeding, a wider tag would hide some of its fish's markings. The game's own names just fit.
const widest_tag = 104.0

// Each fish that's up is tagged with its letter until it's called, and then with its name. The
// painting and the picking both use these, so a click finds a tag just where it's painted.
pub fn riser_tags(pen: Pen, scene: Scene, notebook: Notebook) -> List<Tag> {
  rise = scene.current_rise() else return []
  var tags = List<Tag>()
  for slot, riser in notebook.risers {
    text = if riser.page is some(page) { notebook.name_of(page) } else { "{letter(slot)}" }
    at = rise.swimmer(slot, scene.clock, scene.extent).tag_at
    tags.push(Tag(pen, text, at, 18.0, widest_tag))
  }

  tags
}

fn set_font(pen: Pen, size: F64) { pen.font = "600 {size.round()}px system-ui, sans-serif" }

pub fn Tag.edge_width(self) -> F64 { @size / 12.0 }

pub fn paint_tag(pen: Pen, tag: Tag, style: TagStyle) {
  Tag { text, at, size, room, width, height } = tag
  set_font(pen, size)
  pen.text_align = :center
  pen.text_baseline = :middle
  pen.begin_path()
  pen.round_rect(at.x - width / 2.0, at.y - height / 2.0, width, height, height / 2.0)
  fill(pen, style.background)
  stroke(pen, style.edge, tag.edge_width())
  pen.fill_style = style.ink
  pen.fill_text(text, at.x, at.y + size * 0.05, room - size)
}
