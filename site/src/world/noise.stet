// Randomness that depends only on a position, so that it's the same each time it's asked for.

pub fn hash(x: Int, y: Int, seed: Int) -> u32 {
  var mixed = u32.wrap(x) *% 0x9e3779b1 +% u32.wrap(y) *% 0x85ebca77 +% u32.wrap(seed) *% 0xc2b2ae3d
  mixed = (mixed ^ (mixed >> 15)) *% 0x2c1b3c6d
  mixed = (mixed ^ (mixed >> 12)) *% 0x297a2d39
  mixed ^ (mixed >> 15)
}

// From 0 up to 1.
pub fn unit(x: Int, y: Int, seed: Int) -> F64 { F64(hash(x, y, seed)) / 4294967296.0 }

// A smooth curve between -1 and 1, which turns about once for each whole number.
pub fn wave(at: F64, seed: Int) -> F64 {
  whole = at.floor().to_int_clamped()
  (from, to) = (unit(whole, 0, seed), unit(whole + 1, 0, seed))
  2.0 * (from + (to - from) * ease(at - at.floor())) - 1.0
}

// Goes from 0 to 1 as `part` does, starting and stopping gently.
pub fn ease(part: F64) -> F64 {
  t = part.clamp(0.0, 1.0)
  t * t * (3.0 - 2.0 * t)
}

// A smooth surface between -1 and 1, with about one bump in each unit square.
pub fn hills(x: F64, y: F64, seed: Int) -> F64 {
  row = seed * 1000 + y.floor().to_int_clamped()
  (from, to) = (wave(x, row), wave(x, row + 1))
  from + (to - from) * ease(y - y.floor())
}
