// Paints a goldfish. The pond, the notebook and the album all use this, so a fish looks the same
// in each.
import browser
import ../rules/markings { Build, Coat, Markings, Patch }
import ./color { Color, rgb }
import ./figure { Eye, Figure, Fin, half_width }
import ./brush { Pen, add_curve, disc, fill, stroke, trace_smooth }
import ./pose { Pose }
import ./vector { Vector }

pub data Palette { coat: Color, white: Color, black: Color, shade: Color, outline_alpha: F64 }

table coat_color(coat: Coat) -> Int {
  :scarlet => 0xdc2a1e
  :orange  => 0xff8a1c
  :lemon   => 0xf7d531
  :blue    => 0x74a0d8
}

pub fn true_colors(markings: Markings) -> Palette {
  coat = rgb(coat_color(markings.coat))
  Palette {
    coat,
    white: rgb(0xfffaf0),
    black: rgb(0x17151c),
    shade: coat.mix(rgb(0x30100c), 0.6),
    outline_alpha: 0.3,
  }
}

// A pencil sketch shows everything but the color of the coat.
pub fn pencil() -> Palette {
  Palette {
    coat: rgb(0xb4aea2),
    white: rgb(0xffffff),
    black: rgb(0x2b2926),
    shade: rgb(0x3d3a35),
    outline_alpha: 0.85,
  }
}

// The colors as they look through murky water.
pub fn Palette.sunk(self, water: Color, depth: F64) -> Palette {
  Palette {
    ..self,
    coat: @coat.mix(water, depth),
    white: @white.mix(water, depth),
    black: @black.mix(water, depth),
    shade: @shade.mix(water, depth),
  }
}

fn Palette.of(self, patch: Patch) -> Color {
  match patch {
    :plain => @coat
    :white => @white
    :black => @black
  }
}

pub fn paint_fish(pen: Pen, markings: Markings, pose: Pose, palette: Palette) {
  figure = Figure(markings, flutter: pose.flutter())
  enter(pen, pose)
  for fin in figure.fins { paint_fin(pen, fin, markings.tips, pose, palette) }
  paint_body(pen, figure, markings.build, pose, palette)
  for eye in figure.eyes { paint_eye(pen, eye, pose, palette) }
  pen.restore()
}

pub fn paint_shadow(pen: Pen, markings: Markings, pose: Pose, color: Color, alpha: F64) {
  figure = Figure(markings, flutter: pose.flutter())
  enter(pen, pose)
  for fin in figure.fins {
    trace_bent(pen, fin.outline(), pose)
    fill(pen, color.css(alpha * 0.5))
  }

  trace_bent(pen, figure.body, pose)
  fill(pen, color.css(alpha))
  pen.restore()
}

// Moves the pen into the fish's own frame, until it's restored.
fn enter(pen: Pen, pose: Pose) {
  pen.save()
  pen.translate(pose.at.x, pose.at.y)
  pen.rotate(pose.heading)
  pen.scale(pose.size, pose.size)
  pen.line_cap = :round
  pen.line_join = :round
}

fn trace_bent(pen: Pen, points: [Vector], pose: Pose) {
  trace_smooth(pen, points.map(point => pose.bend(point)))
}

fn paint_fin(pen: Pen, fin: Fin, tips: Patch, pose: Pose, palette: Palette) {
  root = pose.bend(fin.root)
  reach = fin.edge.map(point => (point - fin.root).length()).max() else return
  webbing = pen.create_radial_gradient(root.x, root.y, 0, root.x, root.y, reach)
  webbing.add_color_stop(0.15, palette.coat.css())
  webbing.add_color_stop(1, palette.coat.mix(palette.white, 0.12).css(0.72))
  trace_bent(pen, fin.outline(), pose)
  pen.fill_style = webbing
  pen.fill()
  stroke(pen, palette.shade.css(palette.outline_alpha), 0.7)

  if tips != :plain {
    trace_bent(pen, fin.tip(), pose)
    fill(pen, palette.of(tips).css(0.92))
  }

  pen.begin_path()
  for point in fin.edge {
    add_curve(
      pen,
      root,
      pose.bend(fin.root.toward(point, 0.5)),
      pose.bend(fin.root.toward(point, 0.93)),
    )
  }

  stroke(pen, palette.shade.mix(palette.coat, 0.3).css(0.3), 0.55)
}

fn paint_body(pen: Pen, figure: Figure, build: Build, pose: Pose, palette: Palette) {
  pen.save()
  trace_bent(pen, figure.body, pose)
  fill(pen, palette.coat.css())
  pen.clip()
  for spot in figure.spots {
    trace_bent(pen, spot.outline, pose)
    fill(pen, palette.of(spot.patch).css())
  }

  paint_scales(pen, build, pose, palette)

  // Wide, faint strokes along the outline darken the flanks, so that the body looks round.
  trace_bent(pen, figure.body, pose)
  for width in [13.0, 8.0, 4.0] { stroke(pen, palette.shade.css(0.09), width) }
  stroke(pen, palette.shade.css(palette.outline_alpha), 1.6)
  paint_back(pen, pose, palette)
  pen.restore()
}

fn paint_scales(pen: Pen, build: Build, pose: Pose, palette: Palette) {
  pen.begin_path()
  for row in 0..12 {
    x = 28.0 + 5.5 * F64(row)
    step = half_width(build, x) / 2.5
    for column in -3..3 {
      y = step * (F64(column) + 0.5 * F64(row % 2))
      add_curve(
        pen,
        pose.bend(Vector { x, y }),
        pose.bend(Vector { x: x + 6.0, y: y + step / 2.0 }),
        pose.bend(Vector { x, y: y + step }),
      )
    }
  }

  stroke(pen, palette.shade.css(0.16), 0.5)
}

// The shine along the spine, and the dorsal fin, which is only a line from above.
fn paint_back(pen: Pen, pose: Pose, palette: Palette) {
  pen.begin_path()
  add_curve(
    pen,
    pose.bend(Vector { x: 12.0 }),
    pose.bend(Vector { x: 40.0 }),
    pose.bend(Vector { x: 68.0 }),
  )
  for width in [12.0, 8.0, 4.0] { stroke(pen, palette.white.css(0.06), width) }

  pen.begin_path()
  add_curve(
    pen,
    pose.bend(Vector { x: 40.0 }),
    pose.bend(Vector { x: 58.0 }),
    pose.bend(Vector { x: 76.0, y: 2.5 * pose.beat.cos() }),
  )
  stroke(pen, palette.shade.css(0.35), 1.3)
}

fn paint_eye(pen: Pen, eye: Eye, pose: Pose, palette: Palette) {
  outward = Vector { x: -0.12, y: eye.center.y.sign() * 0.28 } * eye.radius
  pupil = pose.bend(eye.center + outward)
  disc(pen, pose.bend(eye.center), eye.radius, palette.coat.css())
  stroke(pen, palette.shade.css(palette.outline_alpha + 0.15), 0.7)
  disc(pen, pupil, eye.radius * 0.7, palette.white.mix(palette.coat, 0.25).css())
  disc(pen, pupil, eye.radius * 0.52, palette.black.css())
  disc(
    pen,
    pupil + Vector { x: 0.18, y: -0.15 } * eye.radius,
    eye.radius * 0.14,
    palette.white.css(),
  )
}
