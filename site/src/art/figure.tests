import random
import ../rules/markings { Coat, Feature }

type Surface = water | coat(Coat) | patch(Patch) | eye

fn encloses(outline: [Vector], point: Vector) -> Bool {
  var is_inside = false
  for at, a in outline {
    b = outline[(at + 1) % outline.size]
    if (a.y > point.y) == (b.y > point.y) { continue }
    if point.x < a.x + (b.x - a.x) * (point.y - a.y) / (b.y - a.y) { is_inside = not is_inside }
  }

  is_inside
}

// What someone looking straight down sees at one point.
fn surface_at(markings: Markings, figure: Figure, point: Vector) -> Surface {
  if figure.eyes.any(eye => (point - eye.center).length() < eye.radius) { return :eye }
  if encloses(figure.body, point) {
    found = figure.spots.last_where(spot => encloses(spot.outline, point))
      else return :coat(markings.coat)
    return :patch(found.patch)
  }

  top = figure.fins.last_where(fin => encloses(fin.outline(), point)) else return :water
  if markings.tips != :plain and encloses(top.tip(), point) {
    :patch(markings.tips)
  } else {
    :coat(markings.coat)
  }
}

fn area_that_differs(a: Markings, b: Markings) -> Int {
  (figure_a, figure_b) = (Figure(a), Figure(b))
  var area = 0
  for x in 0..180 by 3 {
    for y in -72..72 by 3 {
      point = Vector { x: F64(x), y: F64(y) }
      if surface_at(a, figure_a, point) != surface_at(b, figure_b, point) { area += 9 }
    }
  }

  area
}

// A slim body covers about 2,400 square units.
test "changing any one feature changes a good part of the picture" (
  fish: Markings,
  feature: Feature,
  seed: u8,
) {
  var rng = random.new(seed), other = copy fish
  while other == fish { other.reroll(feature, edit rng) }
  expect area_that_differs(fish, other) >= 200
}

test "a patch on the left is on the fish's own left" {
  fish = Markings { left: :black }
  expect surface_at(fish, Figure(fish), Vector { x: 45.0, y: -10.0 }) == :patch(:black)
  expect surface_at(fish, Figure(fish), Vector { x: 45.0, y: 10.0 }) == :coat(:orange)
}
