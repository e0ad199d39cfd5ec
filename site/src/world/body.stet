// Solid things that move through the bed, pushing grains out of their way.
import random { Rng }
import ../rules/bed { Bed, Spot, rows }
import ./obstacles { obstacles_in }
import ./water { Water }

// A step through water takes 1 effort, and each grain in the way adds to that.
const effort_per_loose_grain = 0.3
const effort_per_firm_grain = 2.5

// The effort that a hand gives in each tick.
const strength_of_hand = 6.0

// A pebble is an oval. A finger is an oval tip, on a shaft that comes down from above.
pub type Kind = pebble | finger

// A body moves while it has `effort` left. A hard step leaves it in debt, and so it has to wait.
pub data Body { kind: Kind, center: Spot, half_width: Int, half_height: Int, effort: F64 = 0.0 }

pub fn Body.covers(self, spot: Spot) -> Bool {
  dy = if @kind == :finger { max(spot.y - @center.y, 0) } else { spot.y - @center.y }
  across = F64(spot.x - @center.x) / (F64(@half_width) + 0.5)
  down = F64(dy) / (F64(@half_height) + 0.5)
  across * across + down * down <= 1.0
}

pub fn Body.bottom(self) -> Int { @center.y + @half_height }

pub fn Body.moved(self, dx: Int, dy: Int) -> Body { Body { ..self, center: @center.moved(dx, dy) } }

// The cells that it covers and `other` doesn't. Whatever is above the picture is left out.
fn Body.cells_outside(self, other: Body) -> List<Spot> {
  top = if @kind == :finger { 0 } else { max(@center.y - @half_height, 0) }
  var spots = List<Spot>()
  for x in @center.x - @half_width..=@center.x + @half_width {
    for y in top..=@bottom() {
      spot = Spot { x, y }
      if @covers(spot) and not other.covers(spot) { spots.push(spot) }
    }
  }

  spots
}

// The cells that a step would take it into.
pub fn Body.cells_ahead(self, dx: Int, dy: Int) -> List<Spot> { @moved(dx, dy).cells_outside(self) }

// Moves for one tick as a hand would move it: fast through water, and slowly through firm sand.
pub fn Body.pull_toward(edit self, goal: Spot, edit bed: Bed, water: Water, edit rng: Rng) {
  @effort = min(@effort, 0.0) + strength_of_hand
  while @effort > 0.0 and @center != goal {
    (dx, dy) = ((goal.x - @center.x).clamp(-1, 1), (goal.y - @center.y).clamp(-1, 1))
    if @push(dx, dy, edit bed, water, edit rng) { continue }

    // It slides along whatever is in its way.
    if dx == 0 or dy == 0 { return }
    if @push(dx, 0, edit bed, water, edit rng) { continue }
    if not @push(0, dy, edit bed, water, edit rng) { return }
  }
}

// Takes a step if it can, and pays for it.
pub fn Body.push(edit self, dx: Int, dy: Int, edit bed: Bed, water: Water, edit rng: Rng) -> Bool {
  grains = obstacles_in(bed, water, @cells_ahead(dx, dy))
  if not @step(edit bed, dx, dy, edit rng) { return false }
  @effort -= 1.0
    + effort_per_loose_grain * F64(grains.loose)
    + effort_per_firm_grain * F64(grains.firm)
  true
}

// Returns false, and stays where it is, if something solid is in the way.
fn Body.step(edit self, edit bed: Bed, dx: Int, dy: Int, edit rng: Rng) -> Bool {
  after = @moved(dx, dy)
  ahead = @cells_ahead(dx, dy)
  if ahead.any(spot => bed.is_solid(spot)) { return false }
  for spot in ahead {
    if not clear(edit bed, spot, after, edit rng) { return false }
  }

  for spot in ahead { bed.fill(spot) }
  for spot in @cells_outside(after) { bed.vacate(spot) }
  self = after
  true
}

// Squeezes any grain at `spot` into a column beside the body. Returns false if no column has room.
fn clear(edit bed: Bed, spot: Spot, body: Body, edit rng: Rng) -> Bool {
  side = if spot.x + rng.below(2) > body.center.x { 1 } else { -1 }
  nearest = body.half_width + 1 + rng.below(6)
  for distance in nearest..nearest + bed.columns {
    if bed.is_water(spot) { return true }
    heave(edit bed, spot, body.center.x + side * distance)
    heave(edit bed, spot, body.center.x - side * distance)
  }

  bed.is_water(spot)
}

// Passes a grain up a column, in which each takes the place of the next, until one reaches water.
fn heave(edit bed: Bed, spot: Spot, x: Int) {
  for y in reverse 0..spot.y + 1 {
    if bed.is_water(spot) { return }
    if not bed.is_solid(Spot { x, y }) { bed.swap(spot, Spot { x, y }) }
  }
}
