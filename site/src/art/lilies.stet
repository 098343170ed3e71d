// Paints the lily pads, which keep to the corners so that they don't hide a fish.
import browser
import math { pi, tau }
import ./brush { Pen, disc, fill, stroke, trace_smooth }
import ./color { rgb }
import ./vector { Vector, polar }
import ./water { gloom }

// `corner` has the signs of the pad's corner, and `inset` is how far in from there it floats.
data Pad { corner: (F64, F64), inset: (F64, F64), radius: F64, has_flower: Bool = false }

const pads = [
  Pad { corner: (1.0, -1.0), inset: (118.0, -2.0), radius: 44.0 },
  Pad { corner: (1.0, -1.0), inset: (0.0, 128.0), radius: 36.0 },
  Pad { corner: (1.0, -1.0), inset: (33.0, 39.0), radius: 68.0, has_flower: true },
  Pad { corner: (-1.0, 1.0), inset: (-1.0, 113.0), radius: 46.0 },
  Pad { corner: (-1.0, 1.0), inset: (34.0, 26.0), radius: 74.0 },
  Pad { corner: (-1.0, 1.0), inset: (116.0, 4.0), radius: 40.0, has_flower: true },
  Pad { corner: (1.0, 1.0), inset: (22.0, 18.0), radius: 56.0 },
  Pad { corner: (1.0, 1.0), inset: (104.0, 8.0), radius: 24.0 },
]

fn pad_scale(extent: Vector) -> F64 { min(extent.x, extent.y) / 280.0 }

// As the water clears, the pads drift aside to make room.
fn Pad.center(self, extent: Vector, phase: F64, clarity: F64) -> Vector {
  scale = pad_scale(extent)
  Vector {
    x: @corner.0 * (extent.x - scale * @inset.0 + 44.0 * clarity) + 2.5 * phase.sin(),
    y: @corner.1 * (extent.y - scale * @inset.1 + 44.0 * clarity) + 2.5 * (phase * 0.8).cos(),
  }
}

pub fn paint_lilies(pen: Pen, extent: Vector, clock: F64, clarity: F64) {
  scale = pad_scale(extent)
  for number, pad in pads {
    phase = clock * 0.35 + F64(number) * 2.3
    center = pad.center(extent, phase, clarity)
    pen.save()
    pen.translate(center.x, center.y)
    pen.scale(scale, scale)
    disc(pen, Vector { x: 5.0, y: 8.0 }, pad.radius, gloom.css(0.3))
    pen.rotate(F64(number) * 2.0 + 0.04 * phase.sin())
    paint_pad(pen, pad.radius, F64(number % 3) / 2.0)
    if pad.has_flower { paint_flower(pen, 12.0 + pad.radius * 0.42) }
    pen.restore()
  }
}

fn paint_pad(pen: Pen, radius: F64, age: F64) {
  green = rgb(0x6aa846).mix(rgb(0x3f8a4c), age)
  leaf = pen.create_radial_gradient(0, 0, 0, 0, 0, radius)
  leaf.add_color_stop(0, green.mix(rgb(0xd8e88a), 0.4).css())
  leaf.add_color_stop(1, green.css())
  pen.begin_path()
  pen.move_to(radius * 0.08, 0)
  pen.arc(0, 0, radius, 0.15, tau - 0.15)
  pen.close_path()
  pen.fill_style = leaf
  pen.fill()
  pen.line_join = :round
  stroke(pen, green.mix(rgb(0xd8e88a), 0.35).css(), 1.6)

  pen.begin_path()
  for vein in 1..13 {
    end = polar(tau * F64(vein) / 13.0, radius * 0.9)
    pen.move_to(0, 0)
    pen.line_to(end.x, end.y)
  }

  stroke(pen, gloom.css(0.13), 1.0)
}

fn paint_flower(pen: Pen, radius: F64) {
  disc(pen, Vector {}, radius * 0.85, gloom.css(0.18))
  for ring, color in [0xf2a9c2, 0xf9cfdc, 0xfff1f4] {
    length = radius * (1.0 - 0.23 * F64(ring))
    for petal in 0..8 {
      angle = tau * F64(petal) / 8.0 + pi / 8.0 * F64(ring)
      tip = polar(angle, length)
      trace_smooth(pen, [
        Vector {},
        polar(angle - 0.45, length * 0.66),
        tip,
        tip,
        polar(angle + 0.45, length * 0.66),
      ])
      fill(pen, rgb(color).css())
      stroke(pen, rgb(0xc2688a).css(0.4), 0.6)
    }
  }

  disc(pen, Vector {}, radius * 0.18, "#f6c343")
}
