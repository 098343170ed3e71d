import ../rules/markings { Markings }
import ./rise { Rise, outline }

test "no lily hides any part of a surfaced fish, in a pond of any shape" (
  fish: Markings,
  thrown: (i16, i16),
  tick: u8,
  wider: u8,
  is_small: Bool,
  is_tall: Bool,
) {
  short = if is_small { 250.0 } else { 280.0 }
  long = short + 2.0 * F64(wider)
  extent = if is_tall { Vector { x: short, y: long } } else { Vector { x: long, y: short } }
  rise = Rise {
    pinch: tick % 12,
    fish: [0, 1, 2],
    thrown: Vector { x: F64(thrown.0), y: F64(thrown.1) },
    began: 0.0,
  }

  for slot in 0..3 {
    points = outline(fish, rise.swimmer(slot, 3.0 + F64(tick) * 0.37, extent).pose)
    for pad in pads {
      center = pad.center(extent, F64(tick), 0.0)
      expect points.all(point => (point - center).length() > pad.radius * pad_scale(extent))
    }
  }
}
