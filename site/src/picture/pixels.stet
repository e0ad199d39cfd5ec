// A picture in memory, laid out as a canvas's ImageData is.

pub const pixels_per_cell = 4

// Each part runs from 0 to 255.
pub data Color { red: F64 = 0.0, green: F64 = 0.0, blue: F64 = 0.0 }
pub Color is vector

pub fn hex(code: Int) -> Color {
  Color { red: F64(code >> 16), green: F64((code >> 8) & 255), blue: F64(code & 255) }
}

pub fn Color.toward(self, other: Color, part: F64) -> Color { self + (other - self) * part }

pub fn Color.packed(self, opacity: F64 = 1.0) -> u32 {
  byte(@red) | (byte(@green) << 8) | (byte(@blue) << 16) | (byte(opacity * 255.0) << 24)
}

fn byte(level: F64) -> u32 { u32(level.to_int_clamped(0, 255)) }

// The rows above `top` are transparent and aren't stored, which saves copying them in every frame.
pub data Pixels { width: Size, height: Size, top: Size, bytes: List<u8> }

// It starts out transparent.
pub fn Pixels.new(width: Size, height: Size, top: Size = 0) -> Pixels {
  Pixels { width, height, top, bytes: List.filled(width * (height - top) * 4, u8(0)) }
}

// Whatever falls outside the picture is left out.
pub fn Pixels.fill(edit self, left: Int, top: Int, width: Int, height: Int, packed: u32) {
  (from, to) = (max(left, 0), min(left + width, @width))
  for y in max(top, @top)..min(top + height, @height) {
    row = (y - @top) * @width
    for at in (row + from) * 4..(row + to) * 4 by 4 { @bytes.store_le32(at, packed) }
  }
}

test "a rectangle is cut off at the edge, and doesn't wrap round to the next row" {
  var pixels = Pixels(2, 2)
  pixels.fill(1, -1, 2, 2, hex(0x102030).packed())
  expect pixels.bytes == [0, 0, 0, 0, 16, 32, 48, 255, 0, 0, 0, 0, 0, 0, 0, 0]
}
