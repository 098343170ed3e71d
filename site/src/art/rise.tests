const extent = Vector { x: 252.0, y: 250.0 }

fn rise_of(count: Size, pinch: Int, thrown: Vector = Vector {}) -> Rise {
  Rise { pinch, fish: List.filled(count, 0), thrown, began: 0.0 }
}

pub fn in_pond(pose: Pose, point: Vector) -> Vector {
  bent = pose.bend(point) * pose.size
  pose.at + polar(pose.heading + bent.angle(), bent.length())
}

pub fn outline(markings: Markings, pose: Pose) -> List<Vector> {
  figure = Figure(markings, flutter: pose.flutter())
  (figure.body + figure.fins.flat_map(fin => fin.edge)).map(point => in_pond(pose, point))
}

test "surfaced fish stay in view wherever the flakes land" (
  fish: Markings,
  x: i16,
  y: i16,
  tick: u8,
) {
  rise = rise_of(3, tick % 12, Vector { x: F64(x), y: F64(y) })
  for slot in 0..3 {
    pose = rise.swimmer(slot, 3.0 + F64(tick) * 0.37, extent).pose
    expect outline(fish, pose).all(point => point.x.abs() < extent.x and point.y.abs() < extent.y)
  }
}

test "surfaced fish keep clear of each other" (a: Markings, b: Markings, tick: u8) {
  rise = rise_of(3, tick % 12)
  clock = 3.0 + F64(tick) * 0.37
  for slot in 0..3 {
    behind = outline(a, rise.swimmer(slot, clock, extent).pose)
    ahead = outline(b, rise.swimmer((slot + 1) % 3, clock, extent).pose)
    expect behind.all(one => ahead.all(other => (one - other).length() > 10.0))
  }
}

test "fish rise from out of sight, wait at the surface, and dive out of sight" {
  rise = Rise { ..rise_of(3, 0), ended: 600.0 }
  expect [0.0, 2.5, 600.0, 601.5].map(clock => rise.swimmer(2, clock, extent).depth)
    == [1.0, 0.0, 0.0, 1.0]
}

fn letter_tags(rise: Rise, clock: F64) -> List<Tag> {
  List.filled_by(rise.fish.size, slot => Tag {
    text: "A",
    at: rise.swimmer(slot, clock, extent).tag_at,
    size: 18.0,
    room: 104.0,
    width: 30.6,
    height: 30.6,
  })
}

test "a click on a fish's nose, tail or tag means that fish" (slot: u8, tick: u8) {
  rise = rise_of(3, tick % 12)
  clock = 3.0 + F64(tick)
  swimmer = rise.swimmer(slot % 3, clock, extent)
  tags = letter_tags(rise, clock)
  for point in [
    in_pond(swimmer.pose, Vector {}),
    in_pond(swimmer.pose, Vector { x: 135.0 }),
    swimmer.tag_at,
  ] {
    expect rise.slot_near(point, [Markings {}], tags, clock, extent) == Int(slot % 3)
  }

  expect rise.slot_near(extent, [Markings {}], tags, clock, extent) is none
}

// Points all round the edges of a fish's body, fins and eyes, and halfway along each ray of a fin.
fn all_over(markings: Markings, pose: Pose) -> List<Vector> {
  figure = Figure(markings, flutter: pose.flutter())
  rays = figure.fins.flat_map(fin => fin.edge.map(point => fin.root.toward(point, 0.5)))
  rims = figure.eyes.flat_map(
    eye => List.filled_by(6, step => eye.center + polar(F64(step), eye.radius))
  )
  outline(markings, pose) + (rays + rims).map(point => in_pond(pose, point))
}

test "a click anywhere on any fish means that fish, from when it first shows" (
  fish: [Markings; 3],
  is_pair: Bool,
  thrown: (i8, i8),
  tick: u8,
) {
  set_time_limit(3m)
  count = if is_pair { 2 } else { 3 }
  rise = Rise {
    pinch: tick % 12,
    fish: [2, 0, 1][..count],
    thrown: Vector { x: F64(thrown.0), y: F64(thrown.1) },
    began: 0.0,
  }

  slot = tick % 5 % count
  for clock in [1.0 + F64(tick) / 200.0, 3.0 + F64(tick) * 0.37] {
    for point in all_over(fish[rise.fish[slot]], rise.swimmer(slot, clock, extent).pose) {
      expect rise.slot_near(point, fish, [], clock, extent) == Int(slot)
    }
  }
}

test "a fish or a tag that can't be seen yet doesn't take a click on the open water over it" {
  rise = rise_of(3, 0)
  slot = each(0..3)
  for (clock, point) in [
    (0.5, rise.swimmer(slot, 0.5, extent).pose.at),
    (1.0, rise.swimmer(slot, 1.0, extent).tag_at),
  ] {
    expect rise.slot_near(point, [Markings {}], letter_tags(rise, clock), clock, extent) is none
  }
}

// As the fish swim now, no tag comes over another fish, so these are put there by hand.
test "a tag is on top of any fish, and of an earlier tag" {
  rise = rise_of(3, 0)
  on_c = rise.swimmer(2, 5.0, extent).pose.at
  tag = Tag { ..letter_tags(rise, 5.0)[0], at: on_c + Vector { x: 10.0 } }
  expect [0, 1, 2].map(
    count => rise.slot_near(on_c, [Markings {}], List.filled(count, tag), 5.0, extent)
  ) == [some(2), some(0), some(1)]
}
