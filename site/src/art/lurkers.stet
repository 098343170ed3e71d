// Dim shapes that cruise far down, until the first pinch is thrown. They're the same in every pond,
// so they give nothing away.
import math { pi }
import ../rules/markings { Markings, Tail }
import ./brush { Pen }
import ./color { rgb }
import ./fish { paint_shadow }
import ./pose { Pose }
import ./vector { polar }

pub fn paint_lurkers(pen: Pen, clock: F64, strength: F64) {
  for number, tail in Tail.all {
    phase = F64(number) * 2.1
    spin = if number == 1 { -1.0 } else { 1.0 }
    angle = phase + spin * clock * 0.13
    nearness = 0.55 + 0.45 * (clock * 0.45 + phase).cos()
    pose = Pose {
      at: polar(phase + 1.0, 45.0) + polar(angle, 110.0 + 35.0 * F64(number)),
      heading: angle + spin * pi / 2.0,
      size: 0.7 + 0.2 * nearness,
      curl: spin * 0.7,
      beat: clock * 3.0 + phase,
    }

    // Several faint copies, each a little out of place, make a blur.
    for copy_number in 0..7 {
      smudged = Pose { ..pose, at: pose.at + polar(F64(copy_number) * 2.4, 2.0 + F64(copy_number)) }
      paint_shadow(pen, Markings { tail }, smudged, rgb(0xf5922a), 0.085 * nearness * strength)
    }
  }
}
