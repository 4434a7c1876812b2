import ../rules/geometry { Point }

// A place or a movement in the picture, in the same units as the rules' points.
pub data Vector { x: F64 = 0.0, y: F64 = 0.0 }
pub Vector is vector

pub fn Vector.of(point: Point) -> Vector { Vector { x: F64(point.x), y: F64(point.y) } }

pub fn Vector.at_angle(angle: F64, length: F64) -> Vector {
  Vector { x: length * angle.cos(), y: length * angle.sin() }
}

pub fn Vector.squared_length(self) -> F64 { @x * @x + @y * @y }
pub fn Vector.length(self) -> F64 { @squared_length().sqrt() }
pub fn Vector.angle(self) -> F64 { @y.atan2(@x) }

pub fn Vector.toward(self, other: Vector, part: F64) -> Vector { self + (other - self) * part }
