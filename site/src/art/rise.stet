// How the fish move at one feeding. They spiral up to the flakes, circle them nose to tail, and
// spiral away. Each position is a function of the time, so they can never drift into one another.
import math { pi, tau }
import ./easing { ease, ease_out }
import ./pose { Pose }
import ./vector { Vector, polar }

const orbit = 108.0
const radians_a_second = 0.2
const seconds_to_rise = 1.5
pub const seconds_to_dive = 0.7

// Fish at the surface stay this close to the center of their feeding. A long tag may stick out.
pub const reach = 222.0

// `fish` has the pond's numbers for those that rose, and `thrown` is where the flakes landed.
pub data Rise { pinch: Int, fish: List<Int>, thrown: Vector, began: F64, ended: F64? = none }

// `depth` runs from 0 at the surface to 1, where a fish can't be seen.
pub data Swimmer { pose: Pose, depth: F64, tag_at: Vector }

// Halfway from the nose to the tip of the tail.
pub fn Swimmer.middle(self) -> Vector { @pose.at - polar(@pose.heading, 35.0) }

// A tag shows only once its fish is near the surface.
pub fn Swimmer.tag_alpha(self) -> F64 { max(1.0 - 3.0 * @depth, 0.0) }

// The flakes drift out to open water, where the fish have room and no lily covers them.
pub fn Rise.center(self, extent: Vector) -> Vector {
  room = Vector { x: max(extent.x - reach, 1.0), y: max(extent.y - reach, 1.0) }
  @thrown / max(@thrown.x.abs() / room.x + @thrown.y.abs() / room.y, 1.0)
}

pub fn Rise.swimmer(self, slot: Int, clock: F64, extent: Vector) -> Swimmer {
  age = clock - @began

  // They wait for the last pinch's fish to dive, or one that comes straight back would show twice.
  deep = 1.0 - ease_out((age - seconds_to_dive - 0.12 * F64(slot)) / seconds_to_rise)
  gone = @progress_of_dive(clock)
  spin = if @pinch % 2 == 0 { 1.0 } else { -1.0 }

  // They arrive facing a different way at each pinch, so a fish can't be known by its heading.
  swum = tau * F64(slot) / F64(@fish.size) + radians_a_second * age - 1.1 * deep + 1.2 * gone * gone
  angle = 2.4 * F64(@pinch) + spin * swum
  radius = orbit + 5.0 * (age * 0.8 + 2.0 * F64(slot)).sin() + 130.0 * (deep + gone * gone)
  depth = max(deep, gone)
  center = @center(extent)
  pose = Pose {
    at: center + polar(angle, radius),
    heading: angle + spin * (pi / 2.0 + 0.12 + 0.55 * (deep - gone)),
    size: 1.22 - 0.4 * depth,
    curl: spin * 0.8,
    beat: age * 4.2 + 2.0 * F64(slot) + 9.0 * (gone - deep),
    effort: 1.0 + 0.6 * depth,
  }

  Swimmer { pose, depth, tag_at: center + polar(angle + spin * 0.36, radius + 68.0) }
}

pub fn Rise.progress_of_dive(self, clock: F64) -> F64 {
  ease((clock - (@ended else clock)) / seconds_to_dive)
}
