// A position or a velocity. As on a canvas, y grows downward.
pub data Vector { x: F64 = 0.0, y: F64 = 0.0 }
pub Vector is vector
