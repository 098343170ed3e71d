import ./vector { Vector }

// A fish turns about this point on its spine, measured from the nose.
const pivot = 45.0

// Where a fish is, and how it's holding itself. `curl` is positive in a turn to its right, and
// `beat` is the phase of its tail.
pub data Pose {
  at: Vector = Vector {},
  heading: F64 = 0.0,
  size: F64 = 1.0,
  curl: F64 = 0.0,
  beat: F64 = 0.0,
  effort: F64 = 1.0,
}

// Bends a point of the straight figure along the spine. In the result, the pivot is at the origin,
// x runs forward, and y runs to the fish's right.
pub fn Pose.bend(self, point: Vector) -> Vector {
  behind = point.x - pivot
  sway = @sway(point.x)
  slope = @sway(point.x + 1.0) - sway
  across = point.y / (1.0 + slope * slope).sqrt()
  Vector { x: across * slope - behind, y: sway + across }
}

// How far the spine is from straight. A wave runs down it, and grows toward the tail.
fn Pose.sway(self, x: F64) -> F64 {
  behind = (x - pivot) / 100.0
  swing = @effort * (0.8 + 0.00052 * x * x)
  @curl * 30.0 * behind * behind + swing * (@beat - x * 0.036).sin()
}

pub fn Pose.flutter(self) -> F64 { 0.16 * @effort * (@beat * 0.7).sin() }
