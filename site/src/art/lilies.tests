import ../rules/markings { Markings }
import ./rise { Rise, outline, reach }

test "no lily hides any part of a surfaced fish, in a pond of any shape" (
  fish: Markings,
  thrown: (i16, i16),
  tick: u8,
  wider: u8,
  is_small: Bool,
  is_tall: Bool,
) {
  short = if is_small { 250.0 } else { 280.0 }
  long = short + 2.0 * F64(wider)
  extent = if is_tall { Vector { x: short, y: long } } else { Vector { x: long, y: short } }
  rise = Rise {
    pinch: tick % 12,
    fish: [0, 1, 2],
    thrown: Vector { x: F64(thrown.0), y: F64(thrown.1) },
    began: 0.0,
  }

  for slot in 0..3 {
    points = outline(fish, rise.swimmer(slot, 3.0 + F64(tick) * 0.37, extent).pose)
    for pad in pads {
      center = pad.center(extent, F64(tick), 0.0)
      expect points.all(point => (point - center).length() > pad.radius * pad_scale(extent))
    }
  }
}

// Generated inputs seldom meet the worst case, which is a square pond with the flakes at its edge.
test "in a square pond, the lilies are out of a feeding's reach wherever the flakes land" {
  for side in [250.0, 280.0] {
    extent = Vector { x: side, y: side }
    for direction in 0..32 {
      rise = Rise {
        pinch: 0,
        fish: [],
        thrown: polar(tau * F64(direction) / 32.0, side),
        began: 0.0,
      }

      for pad in pads {
        for phase in 0..32 {
          gap = pad.center(extent, F64(phase), 0.0) - rise.center(extent)
          expect gap.length() - pad.radius * pad_scale(extent) > reach
        }
      }
    }
  }
}
