// Solid things that move through the bed, pushing grains out of their way.
import random { Rng }
import ../rules/bed { Bed, Spot, rows }
import ./obstacles { obstacles_in }
import ./terrain { crack_top }
import ./water { Water }

// A step through water takes 1 effort, and each grain in the way adds to that.
const effort_per_loose_grain = 0.3
const effort_per_firm_grain = 2.5

// The effort that a hand gives in each tick.
const strength_of_hand = 6.0

// A pebble is an oval. A finger is an oval tip, on a shaft that comes down from above.
pub type Kind = pebble | finger

// A body moves while it has `effort` left. A hard step leaves it in debt, and so it has to wait.
pub data Body { kind: Kind, center: Spot, half_width: Int, half_height: Int, effort: F64 = 0.0 }

// Whether the middle of a cell is in the body's shape.
pub spec fn Body.encloses(self, spot: Spot) -> Bool {
  opaque

  claim if result {
    (spot.x - @center.x).abs() <= @half_width and spot.y <= @center.y + @half_height
  }

  claim if result and @kind == :pebble { spot.y >= @center.y - @half_height }

  dx = spot.x - @center.x
  dy = if @kind == :finger and spot.y < @center.y { 0 } else { spot.y - @center.y }
  (width, height) = (2 * @half_width + 1, 2 * @half_height + 1)
  (across, down, radius) = (2 * dx * height, 2 * dy * width, width * height)
  dx.abs() <= @half_width
    and dy.abs() <= @half_height
    and across * across + down * down <= radius * radius
}

pub fn Body.covers(self, spot: Spot) -> Bool {
  claim result == @encloses(spot)

  dx = spot.x - @center.x
  dy = if @kind == :finger { max(spot.y - @center.y, 0) } else { spot.y - @center.y }
  if dx.abs() > @half_width or dy.abs() > @half_height { return false }

  // This stretches the oval into a circle, in whole numbers.
  (width, height) = (2 * @half_width + 1, 2 * @half_height + 1)
  (across, down, radius) = (2 * dx * height, 2 * dy * width, width * height)
  across * across + down * down <= radius * radius
}

// Whether the cells that it has entered have turned solid, those that it has left have stopped
// being solid, and no others have done either.
pub spec fn Body.has_brought_its_cells(self, bed: Bed, was: Body, bed_was: Bed) -> Bool {
  bed.columns == bed_was.columns and every spot: Spot {
    if bed.has(spot) {
      bed.solidity(spot) - bed_was.solidity(spot) == Int(@encloses(spot)) - Int(was.encloses(spot))
    }
  }
}

pub spec fn Body.has_shape_of(self, other: Body) -> Bool {
  @kind == other.kind and @half_width == other.half_width and @half_height == other.half_height
}

pub fn Body.bottom(self) -> Int { @center.y + @half_height }

pub fn Body.moved(self, dx: Int, dy: Int) -> Body { Body { ..self, center: @center.moved(dx, dy) } }

// The cells that it covers and `other` doesn't. Whatever is above the picture is left out.
fn Body.cells_outside(self, other: Body) -> List<Spot> {
  claim every spot: Spot { result.has(spot) == @has_alone(spot, other) }

  top = if @kind == :finger { 0 } else { max(@center.y - @half_height, 0) }
  var spots = List<Spot>()
  for x in @center.x - @half_width..@center.x + @half_width + 1 {
    for y in top..@bottom() + 1 {
      invariant every cell: Spot {
        spots.has(cell)
          == ((cell.x < x or (cell.x == x and cell.y < y)) and @has_alone(cell, other))
      }

      spot = Spot { x, y }
      if @covers(spot) and not other.covers(spot) { spots.push(spot) }
    }
  }

  spots
}

spec fn Body.has_alone(self, spot: Spot, other: Body) -> Bool {
  spot.y >= 0 and @encloses(spot) and not other.encloses(spot)
}

// The cells that a step would take it into.
pub fn Body.cells_ahead(self, dx: Int, dy: Int) -> List<Spot> { @moved(dx, dy).cells_outside(self) }

// Whether a step would take it into another body.
pub fn Body.bumps(self, other: Body, dx: Int, dy: Int) -> Bool {
  @cells_ahead(dx, dy).any(spot => other.covers(spot))
}

// Whether it's partly in the picture and partly above it.
fn Body.is_across_top(self) -> Bool {
  @bottom() >= 0 and (@kind == :finger or @center.y < @half_height)
}

// There are no cells above the picture to keep bodies apart, or between the walls, and one that
// strayed there could be wedged on its way in. So a body that's across the top edge needs its whole
// width to itself, and any that's behind it waits out of sight.
pub fn Body.has_headroom(self, bed: Bed, others: [Body]) -> Bool {
  if not (@half_width <= @center.x < bed.columns - @half_width) { return false }
  not @is_across_top() or not others.any(other => {
    other.is_across_top() and (other.center.x - @center.x).abs() <= other.half_width + @half_width
  })
}

// Moves for one tick as a hand would move it: fast through water, and slowly through firm sand.
pub fn Body.pull_toward(
  edit self,
  goal: Spot,
  edit bed: Bed,
  others: [Body],
  water: Water,
  edit rng: Rng,
) {
  claim @has_brought_its_cells(bed, old self, old bed)
  claim @has_shape_of(old self)

  @effort = min(@effort, 0.0) + strength_of_hand
  while @effort > 0.0 and @center != goal {
    (dx, dy) = ((goal.x - @center.x).clamp(-1, 1), (goal.y - @center.y).clamp(-1, 1))
    if @push(dx, dy, edit bed, others, water, edit rng) { continue }

    // It slides along whatever is in its way.
    if dx != 0 and dy != 0 {
      if @push(dx, 0, edit bed, others, water, edit rng) { continue }
      if @push(0, dy, edit bed, others, water, edit rng) { continue }
    }

    // A crack's walls are ragged, so on its way up one it slips to either side.
    if dy >= 0 or @center.y < crack_top { return }
    if @push(-1, -1, edit bed, others, water, edit rng) { continue }
    if not @push(1, -1, edit bed, others, water, edit rng) { return }
  }
}

// Takes a step if it can, and pays for it.
pub fn Body.push(
  edit self,
  dx: Int,
  dy: Int,
  edit bed: Bed,
  others: [Body],
  water: Water,
  edit rng: Rng,
) -> Bool {
  claim @has_brought_its_cells(bed, old self, old bed)
  claim @has_shape_of(old self)

  if not @moved(dx, dy).has_headroom(bed, others) { return false }
  grains = obstacles_in(bed, water, @cells_ahead(dx, dy))
  if not @step(edit bed, dx, dy, edit rng) { return false }
  @effort -= 1.0
    + effort_per_loose_grain * F64(grains.loose)
    + effort_per_firm_grain * F64(grains.firm)
  true
}

// Returns false, and stays where it is, if something solid is in the way.
fn Body.step(edit self, edit bed: Bed, dx: Int, dy: Int, edit rng: Rng) -> Bool {
  claim @has_brought_its_cells(bed, old self, old bed)
  claim @has_shape_of(old self)

  after = @moved(dx, dy)
  ahead = @cells_ahead(dx, dy)
  if ahead.any(spot => bed.is_solid(spot)) { return false }
  for spot in ahead {
    if not clear(edit bed, spot, self, after, edit rng) { return false }
  }

  fill_all(edit bed, ahead)
  vacate_all(edit bed, @cells_outside(after))
  self = after
  true
}

fn fill_all(edit bed: Bed, spots: [Spot]) {
  claim bed.columns == old bed.columns
  claim every cell: Spot {
    bed.solidity(cell) == (old bed).solidity(cell) + Int(spots.has(cell))
  }

  for spot in spots { bed.fill(spot) }
}

fn vacate_all(edit bed: Bed, spots: [Spot]) {
  claim bed.columns == old bed.columns
  claim every cell: Spot {
    bed.solidity(cell) == (old bed).solidity(cell) - Int(spots.has(cell))
  }

  for spot in spots { bed.vacate(spot) }
}

// Squeezes any grain at `spot` into a column near a body that's stepping from `was` to `now`.
// Returns false if no column has room.
fn clear(edit bed: Bed, spot: Spot, was: Body, now: Body, edit rng: Rng) -> Bool {
  claim (old bed).is_solid(spot) or bed.has_solids_of(old bed)

  side = if spot.x + rng.below(2) > now.center.x { 1 } else { -1 }
  if now.kind == :pebble {
    if not bed.is_water(spot) and easiest_outlet(bed, side, was, now) is some(outlet) {
      heave(edit bed, spot, Spot { x: outlet.x, y: max(spot.y, outlet.y) }, was, now)
    }

    return bed.is_water(spot)
  }

  // A finger moves only while the spring plays, so the sand can pile against it and then slump.
  nearest = now.half_width + 1 + rng.below(6)
  for distance in nearest..nearest + bed.columns {
    if bed.is_water(spot) { return true }
    heave(edit bed, spot, Spot { x: now.center.x + side * distance, y: spot.y }, was, now)
    heave(edit bed, spot, Spot { x: now.center.x - side * distance, y: spot.y }, was, now)
  }

  bed.is_water(spot)
}

// Passes a grain up a column from `foot`, in which each takes the place of the next, until one
// reaches water.
fn heave(edit bed: Bed, spot: Spot, foot: Spot, was: Body, now: Body) {
  claim (old bed).is_solid(spot) or bed.has_solids_of(old bed)

  for y in reverse 0..foot.y + 1 {
    if bed.is_water(spot) { return }
    next = Spot { x: foot.x, y }
    if not bed.is_solid(next) and not is_in_path(next, was, now) { bed.swap(spot, next) }
  }
}

// The water that a pebble's sand reaches with the least work. It's as hard to lift a grain by a
// cell as to move it a cell farther off, so sand heaps low, and closes in behind a buried pebble. A
// tie goes to `side`.
fn easiest_outlet(bed: Bed, side: Int, was: Body, now: Body) -> Spot? {
  // A rising pebble leaves room in this row.
  lowest = was.bottom() + 1
  var easiest: Spot? = none, least_work = Int.max_value()
  for distance in 0..bed.columns {
    away = max(distance - now.half_width, 0)
    if away >= least_work { break }
    for way in [side, -side] {
      foot = Spot { x: now.center.x + way * distance, y: lowest }
      outlet = outlet_above(bed, foot, was, now) else continue
      work = lowest - outlet.y + away
      if work < least_work {
        easiest = outlet
        least_work = work
      }
    }
  }

  easiest
}

// The first water at or above `foot` that's out of a pebble's path. Sand goes round the pebble
// that's shoving it, but doesn't come up out of the top of any other solid.
fn outlet_above(bed: Bed, foot: Spot, was: Body, now: Body) -> Spot? {
  for y in reverse 0..foot.y + 1 {
    spot = Spot { x: foot.x, y }
    if bed.is_water(spot) and not is_in_path(spot, was, now) {
      under = spot.moved(0, 1)
      return if bed.is_solid(under) and not was.covers(under) { none } else { spot }
    }
  }

  none
}

// Whether a step takes a body into a cell, or down toward it.
fn is_in_path(spot: Spot, was: Body, now: Body) -> Bool {
  is_under = spot.y > now.center.y and (spot.x - now.center.x).abs() <= now.half_width
  now.covers(spot) or (is_under and now.center.y > was.center.y)
}
