// Reads a fish's markings back from a canvas, as a player would. The places and colors here were
// chosen by hand, and don't come from the painting code, so a slip there can't change both.
import math { pi }
import test_tabs { BrowserTab, TestColor, css }
import ./art/pose { Pose }
import ./art/vector { Vector, polar }
import ./rules/markings { Build, Coat, Eyes, Fins, Markings, Patch, Tail }

// A fish on a canvas. The pose is in units of `scale` pixels, from `origin`.
pub data Specimen { tab: BrowserTab, canvas: Text, pose: Pose, origin: Vector, scale: F64 }

// A color that's between two of these is `unclear`, so a patch can't fade into the coat unnoticed.
type Shade = background | white | black | graphite | coat(Coat) | unclear

fn shade_of(color: TestColor) -> Shade {
  TestColor { r, g, b, a } = color
  (is_murk, is_clear_water) = (g > r + 10 and g > b + 10, g > 2 * r + 20)
  if a < 100 or is_murk or is_clear_water { return :background }

  (darkest, lightest) = (min(r, min(g, b)), max(r, max(g, b)))
  if lightest < 95 { return :black }
  if darkest > 195 { return :white }
  if lightest - darkest < 35 {
    return if 135 < darkest < 185 { :graphite } else { :unclear }
  }

  if b > g and g > r + 15 { return :coat(:blue) }
  if r < b + 60 { return :unclear }
  match 100 * (g - b) / (r - b) {
    -20..=30 => :coat(:scarlet)
    38..=66 => :coat(:orange)
    74..=105 => :coat(:lemon)
    else => :unclear
  }
}

// A point's x runs back from the nose, and its y runs out to the fish's right.
fn Specimen.color_at(self, point: Vector) -> TestColor {
  bent = @pose.bend(point) * @pose.size
  pixel = @origin + (@pose.at + polar(@pose.heading + bent.angle(), bent.length())) * @scale
  @tab.color_at(@canvas, pixel.x, pixel.y)
}

// A scale or a fin's ray may cross any one point, so two of three have to agree.
fn Specimen.shade_at(self, point: Vector) -> Shade {
  first = shade_of(@color_at(point))
  second = shade_of(@color_at(point + Vector { x: 1.0, y: 0.7 }))
  if first == second { return first }
  third = shade_of(@color_at(point + Vector { x: -1.0, y: -0.7 }))
  if third == first or third == second { third } else { :unclear }
}

fn Specimen.covers(self, point: Vector) -> Bool { @shade_at(point) != :background }

fn Specimen.patch_at(self, point: Vector, coat: Shade) -> Patch? {
  match @shade_at(point) {
    :white => Patch.white
    :black => Patch.black
    shade => if shade == coat { Patch.plain } else { none }
  }
}

const tail_root = Vector { x: 92.0 }

fn Specimen.tail(self) -> Tail? {
  match [(0.0, 50.0), (0.38, 62.0), (0.85, 28.0)].map(
    ((angle, reach)) => @covers(tail_root + polar(angle, reach))
  ) {
    [false, true, false] => Tail.forked
    [false, false, true] => Tail.fan
    [true, true, false] => Tail.veil
    else => none
  }
}

table near_the_tip(tail: Tail) -> (F64, F64) {
  :forked => (0.36, 66.0)
  :fan    => (0.63, 43.0)
  :veil   => (0.02, 63.0)
}

// A feature that both sides have.
fn Specimen.has_pair(self, point: Vector, is_there: fn(Shade) -> Bool) -> Bool? {
  right = is_there(@shade_at(point))
  if is_there(@shade_at(Vector { ..point, y: -point.y })) == right { right } else { none }
}

// What the fish looks like, as `Markings.description` would put it. A sketch has no coat.
pub fn Specimen.appearance(self) -> Text {
  shade = @shade_at(Vector { x: 29.0 })
  coat = match shade {
    :coat(color) => color
    :graphite => Coat.orange
    else => return "no fish"
  }

  markings = @read(coat, shade) else return "a fish with an unclear feature"
  markings.description(with_coat: shade != :graphite)
}

fn Specimen.read(self, coat: Coat, shade: Shade) -> Markings? {
  is_round = try @has_pair(Vector { x: 54.0, y: 21.0 }, seen => seen != :background)
  fin_tip =
    Vector { x: 25.0, y: if is_round { 18.5 } else { 12.0 } } + polar(0.85 - @pose.flutter(), 38.0)

  // This is just behind the glint.
  pupil = Vector { x: 11.2, y: if is_round { 19.4 } else { 16.7 } }
  tail = try @tail()
  (angle, reach) = near_the_tip(tail)
  Markings {
    coat,
    head: try @patch_at(Vector { x: 13.0 }, shade),
    left: try @patch_at(Vector { x: 46.0, y: -9.5 }, shade),
    right: try @patch_at(Vector { x: 46.0, y: 9.5 }, shade),
    rump: try @patch_at(Vector { x: 81.0 }, shade),
    tips: try @patch_at(tail_root + polar(angle, reach), shade),
    tail,
    fins: if try @has_pair(fin_tip, seen => seen != :background) { :long } else { :short },
    build: if is_round { :round } else { :slim },
    eyes: if try @has_pair(pupil, seen => seen == :black) { :bulging } else { :small },
  }
}

// What the portrait inside this element shows.
pub fn portrait(tab: BrowserTab, selector: Str) -> Text {
  canvas = css("{selector} .portrait")
  pose = Pose { at: Vector { x: 71.0, y: 56.0 }, heading: -pi / 2.0, effort: 0.3 }
  Specimen {
    tab,
    canvas,
    pose,
    origin: Vector {},
    scale: tab.bounding_box(canvas).width / 142.0,
  }.appearance()
}
