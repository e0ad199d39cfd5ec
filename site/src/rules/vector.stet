// A position or a velocity. As on a canvas, y grows downward.
pub data Vector { x: F64 = 0.0, y: F64 = 0.0 }
pub Vector is vector

pub fn Vector.length(self) -> F64 { (@x * @x + @y * @y).sqrt() }

pub fn Vector.limited_to(self, limit: F64) -> Vector {
  length = @length()
  if length > limit { self * (limit / length) } else { self }
}
