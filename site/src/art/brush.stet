// Small helpers for the canvas.
import browser
import math { tau }
import ./color { Color }
import ./vector { Vector }

pub type Pen = CanvasRenderingContext2D

// For a canvas that isn't painted in every frame. A restart of the browser's graphics wipes it.
pub fn keep_painted(canvas: HTMLCanvasElement, paint: fn()) {
  loop {
    paint()
    _ = await canvas.next_contextrestored()
  }
}

// Begins a path that's a closed, smooth curve just inside the points.
pub fn trace_smooth(pen: Pen, points: [Vector]) {
  last = points.last() else return
  start = last.toward(points[0], 0.5)
  pen.begin_path()
  pen.move_to(start.x, start.y)
  for at, point in points {
    middle = point.toward(points[(at + 1) % points.size], 0.5)
    pen.quadratic_curve_to(point.x, point.y, middle.x, middle.y)
  }

  pen.close_path()
}

// Adds a curve to the path, which is pulled toward `control`.
pub fn add_curve(pen: Pen, from: Vector, control: Vector, to: Vector) {
  pen.move_to(from.x, from.y)
  pen.quadratic_curve_to(control.x, control.y, to.x, to.y)
}

pub fn fill(pen: Pen, style: Str) {
  pen.fill_style = style
  pen.fill()
}

pub fn stroke(pen: Pen, style: Str, width: F64) {
  pen.stroke_style = style
  pen.line_width = width
  pen.stroke()
}

pub fn trace_circle(pen: Pen, center: Vector, radius: F64) {
  pen.begin_path()
  pen.arc(center.x, center.y, radius, 0, tau)
}

pub fn disc(pen: Pen, center: Vector, radius: F64, style: Str) {
  trace_circle(pen, center, radius)
  fill(pen, style)
}

// A soft round cloud, which fades to nothing at its edge.
pub fn glow(pen: Pen, center: Vector, radius: F64, color: Color, alpha: F64) {
  cloud = pen.create_radial_gradient(center.x, center.y, 0, center.x, center.y, radius)
  cloud.add_color_stop(0, color.css(alpha))
  cloud.add_color_stop(0.5, color.css(alpha * 0.45))
  cloud.add_color_stop(1, color.css(0.0))
  pen.fill_style = cloud
  pen.fill_rect(center.x - radius, center.y - radius, 2.0 * radius, 2.0 * radius)
}
