// The shape of a pebble or a finger, and the cells that it covers.
import random { Rng }
import ../rules/bed { Bed, Spot }
import ./obstacles { obstacles_in }
import ./shoving { shove_grain }
import ./terrain { crack_top }
import ./water { Water }

part moving

// A pebble is an oval. A finger is an oval tip, on a shaft that comes down from above.
pub type Kind = pebble | finger

// A body moves while it has `effort` left. A hard step leaves it in debt, and so it has to wait.
pub data Body { kind: Kind, center: Spot, half_width: Int, half_height: Int, effort: F64 = 0.0 }

// Whether the middle of a cell is in the body's shape.
pub spec fn Body.encloses(self, spot: Spot) -> Bool {
  opaque

  claim if result {
    (spot.x - @center.x).abs() <= @half_width and spot.y <= @center.y + @half_height
  }

  claim if result and @kind == :pebble { spot.y >= @center.y - @half_height }

  dx = spot.x - @center.x
  dy = if @kind == :finger and spot.y < @center.y { 0 } else { spot.y - @center.y }
  (width, height) = (2 * @half_width + 1, 2 * @half_height + 1)
  (across, down, radius) = (2 * dx * height, 2 * dy * width, width * height)
  dx.abs() <= @half_width
    and dy.abs() <= @half_height
    and across * across + down * down <= radius * radius
}

pub fn Body.covers(self, spot: Spot) -> Bool {
  claim result == @encloses(spot)

  dx = spot.x - @center.x
  dy = if @kind == :finger { max(spot.y - @center.y, 0) } else { spot.y - @center.y }
  if dx.abs() > @half_width or dy.abs() > @half_height { return false }

  // This stretches the oval into a circle, in whole numbers.
  (width, height) = (2 * @half_width + 1, 2 * @half_height + 1)
  (across, down, radius) = (2 * dx * height, 2 * dy * width, width * height)
  across * across + down * down <= radius * radius
}

pub spec fn Body.has_shape_of(self, other: Body) -> Bool {
  @kind == other.kind and @half_width == other.half_width and @half_height == other.half_height
}

pub fn Body.bottom(self) -> Int { @center.y + @half_height }

pub fn Body.moved(self, dx: Int, dy: Int) -> Body { Body { ..self, center: @center.moved(dx, dy) } }

// The cells that it covers and `other` doesn't. Whatever is above the picture is left out.
fn Body.cells_outside(self, other: Body) -> List<Spot> {
  claim every spot: Spot { result.has(spot) == @has_alone(spot, other) }

  top = if @kind == :finger { 0 } else { max(@center.y - @half_height, 0) }
  var spots = List<Spot>()
  for x in @center.x - @half_width..@center.x + @half_width + 1 {
    for y in top..@bottom() + 1 {
      invariant every cell: Spot {
        spots.has(cell)
          == ((cell.x < x or (cell.x == x and cell.y < y)) and @has_alone(cell, other))
      }

      spot = Spot { x, y }
      if @covers(spot) and not other.covers(spot) { spots.push(spot) }
    }
  }

  spots
}

spec fn Body.has_alone(self, spot: Spot, other: Body) -> Bool {
  spot.y >= 0 and @encloses(spot) and not other.encloses(spot)
}

// The cells that a step would take it into.
pub fn Body.cells_ahead(self, dx: Int, dy: Int) -> List<Spot> { @moved(dx, dy).cells_outside(self) }

// Whether a step would take it into another body.
pub fn Body.bumps(self, other: Body, dx: Int, dy: Int) -> Bool {
  @cells_ahead(dx, dy).any(spot => other.covers(spot))
}
