// A point or an offset in the plane.
pub data Vector { x: F64 = 0.0, y: F64 = 0.0 }
pub Vector is vector

pub fn polar(angle: F64, length: F64) -> Vector {
  Vector { x: angle.cos() * length, y: angle.sin() * length }
}

pub fn Vector.length(self) -> F64 { (@x * @x + @y * @y).sqrt() }
pub fn Vector.angle(self) -> F64 { @y.atan2(@x) }

pub fn Vector.toward(self, other: Vector, fraction: F64) -> Vector {
  self + (other - self) * fraction
}

// How far this point is from the line between two others.
pub fn Vector.gap_to_line(self, from: Vector, to: Vector) -> F64 {
  (offset, line) = (self - from, to - from)
  if line.length() == 0.0 { return offset.length() }
  along = (offset.x * line.x + offset.y * line.y) / line.length().powi(2)
  (offset - line * along.clamp(0.0, 1.0)).length()
}

// How far this point is from the shape with these corners, which is 0 inside it.
pub fn Vector.gap_to_shape(self, corners: [Vector]) -> F64 {
  var gap = (self - corners[0]).length(), is_inside = false
  for at, from in corners {
    to = corners[(at + 1) % corners.size]
    gap = min(gap, @gap_to_line(from, to))

    // From inside, a line out to the right crosses the edge an odd number of times.
    if (from.y > @y) == (to.y > @y) { continue }
    if @x < from.toward(to, (@y - from.y) / (to.y - from.y)).x { is_inside = not is_inside }
  }

  if is_inside { 0.0 } else { gap }
}
