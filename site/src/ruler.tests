// Turns the pond's units into pixels, for the tests that look at the water or touch it.
import test_tabs { BoundingBox, BrowserTab, css }
import ./art/vector { Vector }

// `scale` is the pixels in a unit. It doesn't come from the page's code, so a slip there shows.
pub data Ruler { box: BoundingBox, scale: F64 }

// The pond's shorter side is 560 units long, or 500 if it has fewer than 450 pixels.
pub fn Ruler.new(tab: BrowserTab) -> Ruler {
  box = tab.bounding_box(css("#pond"))
  side = min(box.width, box.height)
  Ruler { box, scale: side / (if side < 450.0 { 500.0 } else { 560.0 }) }
}

// In pixels from the canvas's top left corner.
pub fn Ruler.middle(self) -> Vector { Vector { x: @box.width, y: @box.height } / 2.0 }

pub fn Ruler.pixel_at(self, point: Vector) -> Vector { @middle() + point * @scale }

// The distance from the pond's middle to its edges, in units.
pub fn Ruler.extent(self) -> Vector { @middle() / @scale }
