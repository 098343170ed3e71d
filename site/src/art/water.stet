// Paints the green water, and the bed that it hides. The origin is the middle of the pond, and
// `extent` is the distance from there to its right and bottom edges.
import browser
import math { tau }
import random
import ./brush { Pen, disc, fill, glow, stroke }
import ./color { rgb }
import ./vector { Vector, polar }

pub const murk = rgb(0x3a7046)
pub const gloom = rgb(0x0c2a20)
const algae = rgb(0x86ad4c)
const sunlight = rgb(0xf4ffd2)

// `clarity` runs from 0 for murky water, which hides the bed completely, to 1 for clear.
pub fn paint_water(pen: Pen, extent: Vector, clock: F64, clarity: F64) {
  thickness = 1.0 - clarity
  water = pen.create_radial_gradient(0, 0, 60, 0, 0, extent.length())
  water.add_color_stop(0, murk.mix(rgb(0x1fb0b4), clarity).css(1.0 - 0.58 * clarity))
  water.add_color_stop(1, murk.mix(gloom, 0.6).mix(rgb(0x0b6577), clarity).css(1.0 - 0.3 * clarity))
  pen.fill_style = water
  pen.fill_rect(-extent.x, -extent.y, 2.0 * extent.x, 2.0 * extent.y)
  if thickness == 0.0 { return }

  for cloud in 0..8 {
    color = if cloud % 2 == 0 { algae } else { gloom }
    glow(
      pen,
      wander(cloud, clock * 0.025, extent),
      170.0 + 18.0 * F64(cloud),
      color,
      0.2 * thickness,
    )
  }

  for mote in 30..120 {
    size = 0.6 + 0.35 * F64(mote % 4)
    disc(pen, wander(mote, clock * 0.008, extent), size, sunlight.css(0.2 * thickness))
  }
}

// A slow loop round the pond, which is different for each `path`.
fn wander(path: Int, phase: F64, extent: Vector) -> Vector {
  twist = F64(path * path)
  Vector {
    x: extent.x * (phase * (1.0 + 0.1 * F64(path % 5)) + twist * 2.4).sin(),
    y: extent.y * (phase * (0.7 + 0.1 * F64(path % 7)) + twist * 0.93 + F64(path)).cos(),
  }
}

// Threads of light that play over the surface.
pub fn paint_shimmer(pen: Pen, extent: Vector, clock: F64) {
  pen.line_cap = :round
  for thread in 200..226 {
    strength = (clock * 0.5 + F64(thread) * 1.9).sin()
    if strength <= 0.0 { continue }
    start = wander(thread, clock * 0.012, extent)
    pen.begin_path()
    for step in 0..=12 {
      along = F64(step * (4 + thread % 5))
      pen.line_to(
        start.x + along,
        start.y - 0.2 * along + 3.5 * (along * 0.085 + clock + F64(thread)).sin(),
      )
    }

    stroke(pen, sunlight.css(0.1 * strength), 2.2)
  }
}

const pebble_colors = [0xa39a7c, 0x8a8a74, 0xb8ab8a, 0x73786a, 0x9a8468, 0xc4bda2]

// The bed never moves, so it has a canvas of its own, which isn't painted in each frame.
pub fn paint_bed(pen: Pen, width: F64, height: F64) {
  pen.fill_style = "#6f6b50"
  pen.fill_rect(0, 0, width, height)
  var rng = random.new(1)
  for _ in 0..2200 {
    center = Vector { x: rng.float() * width, y: rng.float() * height }
    radius = 7.0 + 26.0 * rng.float().powi(3)
    color = rgb(pebble_colors[rng.below(pebble_colors.size)]).mix(rgb(0x6f6b50), 0.45)
    (squash, turn) = (0.6 + 0.3 * rng.float(), tau * rng.float())
    for (offset, style) in [(2.5, gloom.css(0.22)), (0.0, color.css())] {
      pen.begin_path()
      pen.ellipse(center.x + offset, center.y + offset, radius, radius * squash, turn, 0, tau)
      fill(pen, style)
    }

    disc(pen, center + polar(-2.3, radius * 0.2), radius * 0.36, sunlight.css(0.045))
  }
}
