// Finds the fish that a click on the water means.
import ../rules/markings { Markings }
import ./figure { Figure }
import ./rise { Swimmer, reach }
import ./scene { Scene }
import ./tags { Tag }
import ./vector { Vector, polar }

// A click this close to an edge is on it, since an edge is blurred, and moves during the click.
const slack = 3.0

// The slot of the fish that this point is on, or in the water among them, of the nearest. It's none
// on open water. A tag counts as its fish. `fish` has the markings of everyone in the pond, and
// `tags` is by slot.
pub fn picked_slot(scene: Scene, point: Vector, fish: [Markings], tags: [Tag]) -> Int? {
  rise = try scene.current_rise()
  swimmers = List.filled_by(rise.fish.size, slot => rise.swimmer(slot, scene.clock, scene.extent))
  var gaps = List<(Int, F64)>()
  for slot, number in rise.fish {
    gaps.push((slot, gap_to_fish(point, swimmers[slot], fish[number])))
  }

  for slot, tag in tags {
    if swimmers[slot].tag_alpha() > 0.0 { gaps.push((slot, gap_to_tag(point, tag))) }
  }

  // That's the order in which they're painted, so the last is on top, and wins a tie.
  (nearest, gap) = try gaps.reversed().min_by(found => found.1)
  is_on_it = gap <= slack and swimmers[nearest].depth < 1.0
  if is_on_it or (point - rise.center(scene.extent)).length() <= reach { nearest } else { none }
}

// How far a point is from the nearest part of this fish, which is 0 on it.
fn gap_to_fish(point: Vector, swimmer: Swimmer, markings: Markings) -> F64 {
  pose = swimmer.pose
  figure = Figure(markings, flutter: pose.flutter())
  offset = point - pose.at
  in_its_frame = polar(offset.angle() - pose.heading, offset.length() / pose.size)
  var gap = gap_to_shape(in_its_frame, figure.body.map(corner => pose.bend(corner)))
  for fin in figure.fins {
    gap = min(gap, gap_to_shape(in_its_frame, fin.outline().map(corner => pose.bend(corner))))
  }

  for eye in figure.eyes {
    gap = min(gap, max((in_its_frame - pose.bend(eye.center)).length() - eye.radius, 0.0))
  }

  gap * pose.size
}

fn gap_to_tag(point: Vector, tag: Tag) -> F64 {
  to_end = Vector { x: (tag.width - tag.height) / 2.0 }
  radius = (tag.height + tag.edge_width()) / 2.0
  max(gap_to_line(point, tag.at - to_end, tag.at + to_end) - radius, 0.0)
}

// How far a point is from the shape with these corners, which is 0 inside it.
fn gap_to_shape(point: Vector, corners: [Vector]) -> F64 {
  var gap = (point - corners[0]).length(), is_inside = false
  for at, from in corners {
    to = corners[(at + 1) % corners.size]
    gap = min(gap, gap_to_line(point, from, to))

    // From inside, a line out to the right crosses the edge an odd number of times.
    if (from.y > point.y) == (to.y > point.y) { continue }
    crossing = from.toward(to, (point.y - from.y) / (to.y - from.y))
    if point.x < crossing.x { is_inside = not is_inside }
  }

  if is_inside { 0.0 } else { gap }
}

fn gap_to_line(point: Vector, from: Vector, to: Vector) -> F64 {
  (offset, line) = (point - from, to - from)
  if line.length() == 0.0 { return offset.length() }
  along = (offset.x * line.x + offset.y * line.y) / line.length().powi(2)
  (offset - line * along.clamp(0.0, 1.0)).length()
}
