// The shapes that make up a fish, laid out straight. Here x runs back from the nose, and y runs out
// to the fish's right.
import math { pi, tau }
import ../rules/markings { Build, Eyes, Fins, Markings, Patch, Tail }
import ./vector { Vector, polar }

// A fin spreads in rays from its root to its edge.
pub data Fin { root: Vector, edge: List<Vector> }

// A spot is cut off where it overhangs the body.
pub data Spot { patch: Patch, outline: List<Vector> }
pub data Eye { center: Vector, radius: F64 }
pub data Figure { fins: List<Fin>, body: List<Vector>, spots: List<Spot>, eyes: List<Eye> }

// `flutter` is how far the side fins are swung back, in radians.
pub fn Figure.new(markings: Markings, flutter: F64 = 0.0) -> Figure {
  var fins = [tail_fin(markings.tail)].list(), eyes = List<Eye>()
  for side in [-1.0, 1.0] {
    fins.push(belly_fin(markings.build, side))
    fins.push(side_fin(markings, side, flutter))
    eyes.push(eye(markings, side))
  }

  Figure { fins, body: body(markings.build), spots: spots(markings), eyes }
}

// The points partway along each side make it bulge, and let it bend as the fish swims.
pub fn Fin.outline(self) -> List<Vector> {
  (first, last) = (@edge[0], @edge[@edge.size - 1])
  bulge = (first - last) * 0.07
  [@root.toward(last, 0.55) - bulge, @root, @root, @root.toward(first, 0.55) + bulge].list() + @edge
}

// The band along the edge, which may be white or black.
pub fn Fin.tip(self) -> List<Vector> {
  @edge + @edge.reversed().map(point => @root.toward(point, 0.66))
}

// The body's half width at each of these distances from the nose.
const stations = [0.0, 1.5, 6.0, 13.0, 22.0, 33.0, 45.0, 58.0, 70.0, 82.0, 92.0, 104.0]
const slim_widths = [0.0, 5.0, 9.0, 12.5, 15.5, 17.2, 17.0, 15.0, 12.0, 8.4, 5.6, 4.0]
const round_widths = [0.0, 6.0, 11.0, 15.5, 21.0, 26.5, 28.5, 26.5, 20.5, 12.0, 6.8, 4.4]

pub fn half_width(build: Build, x: F64) -> F64 {
  widths = if build == :slim { slim_widths } else { round_widths }
  after = stations.find_where(station => station > x) else return 0.0
  if after == 0 { return 0.0 }
  fraction = (x - stations[after - 1]) / (stations[after] - stations[after - 1])
  widths[after - 1] + (widths[after] - widths[after - 1]) * fraction
}

fn body(build: Build) -> List<Vector> {
  widths = if build == :slim { slim_widths } else { round_widths }
  right = List.filled_by(stations.size, at => Vector { x: stations[at], y: widths[at] })
  right + right[1..].reversed().map(point => Vector { x: point.x, y: -point.y })
}

// `reach` gives a ray's length from its place across the fin, which runs from -1 to 1.
fn fin(root: Vector, direction: F64, spread: F64, rays: Int, reach: fn(F64) -> F64) -> Fin {
  var edge = List<Vector>()
  for ray in 0..rays {
    across = 2.0 * F64(ray) / F64(rays - 1) - 1.0
    edge.push(root + polar(direction + across * spread, reach(across)))
  }

  Fin { root, edge }
}

fn tail_fin(tail: Tail) -> Fin {
  root = Vector { x: 92.0 }
  match tail {
    :forked =>
      fin(root, 0.0, 0.48, 21, across => 34.0 + 47.0 * (across.abs() * pi * 0.62).sin().powi(3))
    :fan =>
      fin(root, 0.0, 1.15, 21, across => 27.0 + 25.0 * (across.abs() * pi * 0.86).sin().sqrt())
    :veil => fin(
      root,
      0.0,
      0.64,
      31,
      across => 77.0 - 24.0 * across.powi(4) - 2.2 * (across * 6.0 * pi).cos(),
    )
  }
}

fn side_fin(markings: Markings, side: F64, flutter: F64) -> Fin {
  root = Vector { x: 25.0, y: side * (half_width(markings.build, 25.0) - 4.0) }
  (length, spread) = match markings.fins {
    Fins.short => (24.0, 0.5)
    Fins.long => (52.0, 0.3)
  }

  fin(
    root,
    side * (0.85 - flutter),
    spread,
    9,
    across => length * (0.96 - 0.26 * across * across + 0.13 * across * side),
  )
}

fn belly_fin(build: Build, side: F64) -> Fin {
  root = Vector { x: 62.0, y: side * (half_width(build, 62.0) - 4.0) }
  fin(root, side * 0.6, 0.3, 5, across => 21.0 - 5.0 * across * across)
}

fn eye(markings: Markings, side: F64) -> Eye {
  (overhang, radius) = match markings.eyes {
    Eyes.small => (-1.6, 3.0)
    Eyes.bulging => (3.2, 7.2)
  }

  Eye {
    center: Vector { x: 11.0, y: side * (half_width(markings.build, 11.0) + overhang) },
    radius,
  }
}

// The spots never overlap, so none can hide another.
fn spots(markings: Markings) -> List<Spot> {
  flank = half_width(markings.build, 45.0)
  grain = F64(Int(markings.coat)) * 1.7
  [
    spot(markings.head, Vector { x: 11.0 }, Vector { x: 12.5, y: 11.0 }, grain),
    spot(
      markings.left,
      Vector { x: 45.0, y: -flank * 0.85 },
      Vector { x: 16.5, y: flank * 0.72 },
      grain + 2.0,
    ),
    spot(
      markings.right,
      Vector { x: 47.0, y: flank * 0.85 },
      Vector { x: 16.5, y: flank * 0.72 },
      grain + 4.0,
    ),
    spot(markings.rump, Vector { x: 80.0 }, Vector { x: 13.0, y: flank * 0.62 }, grain + 6.0),
  ].filter(found => found.patch != :plain)
}

// An oval with a ragged edge, whose wobble depends on `grain`.
fn spot(patch: Patch, center: Vector, radii: Vector, grain: F64) -> Spot {
  phase = grain + F64(Int(patch))
  outline = List.filled_by(20, step => {
    angle = tau * F64(step) / 20.0
    rim = polar(
      angle,
      1.0 + 0.09 * (3.0 * angle + phase).sin() + 0.08 * (7.0 * angle + 2.0 * phase).sin(),
    )
    center + Vector { x: rim.x * radii.x, y: rim.y * radii.y }
  })

  Spot { patch, outline }
}
