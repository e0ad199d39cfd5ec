// How a body shoves sand out of its way. In each function, it's stepping from `was` to `now`.
import random { Rng }
import ../rules/bed { Bed, Spot }
import ./body { Body }

// Moves any grain that's at `spot`, and returns false if there's no room for it.
pub fn shove_grain(edit bed: Bed, spot: Spot, was: Body, now: Body, edit rng: Rng) -> Bool {
  claim (old bed).is_solid(spot) or bed.has_solids_of(old bed)

  side = if spot.x + rng.below(2) > now.center.x { 1 } else { -1 }
  match now.kind {
    :pebble => heap_round_pebble(edit bed, spot, side, was, now)
    :finger => pile_against_finger(edit bed, spot, side, was, now, edit rng)
  }

  bed.is_water(spot)
}

// A pebble can move in a pause, when nothing slumps, so its sand goes straight to where it would
// lie.
fn heap_round_pebble(edit bed: Bed, spot: Spot, side: Int, was: Body, now: Body) {
  claim (old bed).is_solid(spot) or bed.has_solids_of(old bed)

  if not bed.is_water(spot) and easiest_outlet(bed, side, was, now) is some(outlet) {
    heave(edit bed, spot, Spot { x: outlet.x, y: max(spot.y, outlet.y) }, was, now)
  }
}

// A finger moves only while the spring plays, so its sand can pile up and then slump. It goes up a
// column just beside the finger, on `side` if there's room, or else up the next one that has some.
fn pile_against_finger(edit bed: Bed, spot: Spot, side: Int, was: Body, now: Body, edit rng: Rng) {
  claim (old bed).is_solid(spot) or bed.has_solids_of(old bed)

  nearest = now.half_width + 1 + rng.below(6)
  for distance in nearest..nearest + bed.columns {
    if bed.is_water(spot) { return }
    heave(edit bed, spot, Spot { x: now.center.x + side * distance, y: spot.y }, was, now)
    heave(edit bed, spot, Spot { x: now.center.x - side * distance, y: spot.y }, was, now)
  }
}

// Passes a grain up a column from `foot`, in which each takes the place of the next, until one
// reaches water.
fn heave(edit bed: Bed, spot: Spot, foot: Spot, was: Body, now: Body) {
  claim (old bed).is_solid(spot) or bed.has_solids_of(old bed)

  for y in reverse 0..foot.y + 1 {
    if bed.is_water(spot) { return }
    next = Spot { x: foot.x, y }
    if not bed.is_solid(next) and not is_in_path(next, was, now) { bed.swap(spot, next) }
  }
}

// The water that a pebble's sand reaches with the least work. It's as hard to lift a grain by a
// cell as to move it a cell farther off, so sand heaps low, and closes in behind a buried pebble. A
// tie goes to `side`.
fn easiest_outlet(bed: Bed, side: Int, was: Body, now: Body) -> Spot? {
  // A rising pebble leaves room in this row.
  lowest = was.bottom() + 1
  var easiest: Spot? = none, least_work = Int.max_value()
  for distance in 0..bed.columns {
    away = max(distance - now.half_width, 0)
    if away >= least_work { break }
    for way in [side, -side] {
      foot = Spot { x: now.center.x + way * distance, y: lowest }
      outlet = outlet_above(bed, foot, was, now) else continue
      work = lowest - outlet.y + away
      if work < least_work {
        easiest = outlet
        least_work = work
      }
    }
  }

  easiest
}

// The first water at or above `foot` that's out of a pebble's path. Sand goes round the pebble
// that's shoving it, but doesn't come up out of the top of any other solid.
fn outlet_above(bed: Bed, foot: Spot, was: Body, now: Body) -> Spot? {
  for y in reverse 0..foot.y + 1 {
    spot = Spot { x: foot.x, y }
    if bed.is_water(spot) and not is_in_path(spot, was, now) {
      under = spot.moved(0, 1)
      return if bed.is_solid(under) and not was.covers(under) { none } else { spot }
    }
  }

  none
}

// Whether a step takes a body into a cell, or down toward it.
fn is_in_path(spot: Spot, was: Body, now: Body) -> Bool {
  is_under = spot.y > now.center.y and (spot.x - now.center.x).abs() <= now.half_width
  now.covers(spot) or (is_under and now.center.y > was.center.y)
}
