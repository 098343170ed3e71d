import ./pose { Pose }
import ./rise { Rise, extent, in_pond, outline, rise_of }

fn scene_of(rise: Rise, clock: F64) -> Scene { Scene { clock, extent, rises: [rise] } }

fn letter_tags(rise: Rise, clock: F64) -> List<Tag> {
  List.filled_by(rise.fish.size, slot => Tag {
    text: "A",
    at: rise.swimmer(slot, clock, extent).tag_at,
    size: 18.0,
    room: 104.0,
    width: 30.6,
    height: 30.6,
  })
}

test "a click on a fish's nose, tail or tag means that fish" (slot: u8, tick: u8) {
  rise = rise_of(3, tick % 12)
  clock = 3.0 + F64(tick)
  swimmer = rise.swimmer(slot % 3, clock, extent)
  tags = letter_tags(rise, clock)
  for point in [
    in_pond(swimmer.pose, Vector {}),
    in_pond(swimmer.pose, Vector { x: 135.0 }),
    swimmer.tag_at,
  ] {
    expect picked_slot(scene_of(rise, clock), point, [Markings {}], tags) == Int(slot % 3)
  }

  expect picked_slot(scene_of(rise, clock), extent, [Markings {}], tags) is none
}

// Points all round the edges of a fish's body, fins and eyes, and halfway along each ray of a fin.
fn all_over(markings: Markings, pose: Pose) -> List<Vector> {
  figure = Figure(markings, flutter: pose.flutter())
  rays = figure.fins.flat_map(fin => fin.edge.map(point => fin.root.toward(point, 0.5)))
  rims = figure.eyes.flat_map(
    eye => List.filled_by(6, step => eye.center + polar(F64(step), eye.radius))
  )
  outline(markings, pose) + (rays + rims).map(point => in_pond(pose, point))
}

test "a click anywhere on any fish means that fish, from when it first shows" (
  fish: [Markings; 3],
  is_pair: Bool,
  thrown: (i8, i8),
  tick: u8,
) {
  set_time_limit(3m)
  count = if is_pair { 2 } else { 3 }
  rise = Rise {
    pinch: tick % 12,
    fish: [2, 0, 1][..count],
    thrown: Vector { x: F64(thrown.0), y: F64(thrown.1) },
    began: 0.0,
  }

  slot = tick % 5 % count
  for clock in [1.0 + F64(tick) / 200.0, 3.0 + F64(tick) * 0.37] {
    for point in all_over(fish[rise.fish[slot]], rise.swimmer(slot, clock, extent).pose) {
      expect picked_slot(scene_of(rise, clock), point, fish, []) == Int(slot)
    }
  }
}

test "a fish or a tag that can't be seen yet doesn't take a click on the open water over it" {
  rise = rise_of(3, 0)
  slot = each(0..3)
  for (clock, point) in [
    (0.5, rise.swimmer(slot, 0.5, extent).pose.at),
    (1.0, rise.swimmer(slot, 1.0, extent).tag_at),
  ] {
    expect picked_slot(scene_of(rise, clock), point, [Markings {}], letter_tags(rise, clock))
      is none
  }
}

// As the fish swim now, no tag comes over another fish, so these are put there by hand.
test "a tag is on top of any fish, and of an earlier tag" {
  rise = rise_of(3, 0)
  on_c = rise.swimmer(2, 5.0, extent).pose.at
  tag = Tag { ..letter_tags(rise, 5.0)[0], at: on_c + Vector { x: 10.0 } }
  expect [0, 1, 2].map(
    count => picked_slot(scene_of(rise, 5.0), on_c, [Markings {}], List.filled(count, tag))
  ) == [some(2), some(0), some(1)]
}
