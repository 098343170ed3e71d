import ../rules/markings { Markings }
import ./figure { Figure }

pub const extent = Vector { x: 252.0, y: 250.0 }

pub fn rise_of(count: Size, pinch: Int, thrown: Vector = Vector {}) -> Rise {
  Rise { pinch, fish: List.filled(count, 0), thrown, began: 0.0 }
}

pub fn in_pond(pose: Pose, point: Vector) -> Vector {
  bent = pose.bend(point) * pose.size
  pose.at + polar(pose.heading + bent.angle(), bent.length())
}

pub fn outline(markings: Markings, pose: Pose) -> List<Vector> {
  figure = Figure(markings, flutter: pose.flutter())
  (figure.body + figure.fins.flat_map(fin => fin.edge)).map(point => in_pond(pose, point))
}

test "surfaced fish stay in view wherever the flakes land" (
  fish: Markings,
  x: i16,
  y: i16,
  tick: u8,
) {
  rise = rise_of(3, tick % 12, Vector { x: F64(x), y: F64(y) })
  for slot in 0..3 {
    pose = rise.swimmer(slot, 3.0 + F64(tick) * 0.37, extent).pose
    expect outline(fish, pose).all(point => point.x.abs() < extent.x and point.y.abs() < extent.y)
  }
}

test "surfaced fish keep clear of each other" (a: Markings, b: Markings, tick: u8) {
  rise = rise_of(3, tick % 12)
  clock = 3.0 + F64(tick) * 0.37
  for slot in 0..3 {
    behind = outline(a, rise.swimmer(slot, clock, extent).pose)
    ahead = outline(b, rise.swimmer((slot + 1) % 3, clock, extent).pose)
    expect behind.all(one => ahead.all(other => (one - other).length() > 10.0))
  }
}

test "fish rise from out of sight, wait at the surface, and dive out of sight" {
  rise = Rise { ..rise_of(3, 0), ended: 600.0 }
  expect [0.0, 2.5, 600.0, 601.5].map(clock => rise.swimmer(2, clock, extent).depth)
    == [1.0, 0.0, 0.0, 1.0]
}
