// Paints one feeding: its fish, its flakes, and the rings that they leave on the water.
import browser
import math { tau }
import ../rules/markings { Markings }
import ./brush { Pen, fill, glow, stroke, trace_circle }
import ./color { rgb }
import ./easing { ease, ease_out }
import ./fish { paint_fish, paint_shadow, true_colors }
import ./pose { Pose }
import ./rise { Rise, Swimmer }
import ./vector { Vector, polar }
import ./water { gloom, murk }

const foam = rgb(0xeaffe4)
const flake_colors = [0xf0c070, 0xd9773a, 0xf5e0a8, 0xb5502e]

// `fish` has the markings of everyone in the pond.
pub fn paint_feeding(pen: Pen, rise: Rise, fish: [Markings], clock: F64, extent: Vector) {
  for slot, number in rise.fish {
    swimmer = rise.swimmer(slot, clock, extent)
    paint_swimmer(pen, fish[number], swimmer)

    // Every few seconds, each fish gulps at the surface.
    mouth = swimmer.pose.at + polar(swimmer.pose.heading, 50.0)
    gulp = (clock - rise.began + 1.3 * F64(slot)).floor_mod(4.0) / 1.6
    paint_ring(pen, mouth, 46.0, gulp, 0.4 * (1.0 - swimmer.depth))
  }

  for ring in 0..3 {
    paint_ring(pen, rise.thrown, 150.0, (clock - rise.began - 0.22 * F64(ring)) / 2.0, 0.5)
  }

  paint_flakes(pen, rise, clock, extent)
}

// A patch of sunlight, to go under the fish that the player is being asked about.
pub fn paint_spotlight(pen: Pen, swimmer: Swimmer) {
  glow(pen, swimmer.middle(), 150.0, rgb(0xe6f7b0), 0.5 * (1.0 - swimmer.depth))
}

pub fn paint_swimmer(pen: Pen, markings: Markings, swimmer: Swimmer) {
  pen.global_alpha = ease((1.0 - swimmer.depth) * 2.5)
  shadow = Pose { ..swimmer.pose, at: swimmer.pose.at + Vector { x: 7.0, y: 12.0 } }
  paint_shadow(pen, markings, shadow, gloom, 0.25 * (1.0 - swimmer.depth))
  paint_fish(pen, markings, swimmer.pose, true_colors(markings).sunk(murk, swimmer.depth))
  pen.global_alpha = 1
}

// A ring that widens and fades as `progress` goes from 0 to 1.
fn paint_ring(pen: Pen, center: Vector, widest: F64, progress: F64, strength: F64) {
  if not (0.0 < progress < 1.0) { return }
  trace_circle(pen, center, widest * ease_out(progress))
  stroke(pen, foam.css(strength * (1.0 - progress).powi(2)), 1.8)
}

fn paint_flakes(pen: Pen, rise: Rise, clock: F64, extent: Vector) {
  age = clock - rise.began
  heap = rise.thrown.toward(rise.center(extent), ease(age / 1.6))
  scatter = 8.5 * ease_out(age / 0.9)
  for flake in 1..=22 {
    turn = F64(flake) * 2.4
    at = heap
      + polar(turn + age * 0.06, scatter * F64(flake).sqrt())
      + polar(turn * 3.0 + age * 0.5, 3.0)
    pen.begin_path()
    for corner in 0..5 {
      point = at + polar(turn + tau * F64(corner) / 5.0, 2.2 + F64((flake + corner * corner) % 3))
      pen.line_to(point.x, point.y)
    }

    fill(pen, rgb(flake_colors[flake % 4]).css(0.9 * (1.0 - rise.progress_of_dive(clock))))
  }
}
