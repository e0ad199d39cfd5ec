// Moves the grains. Loose and falling grains go with the water, and the rest lie still unless
// they're on too steep a slope.
import random { Rng }
import ../rules/bed { Bed, Spot, rows }
import ../rules/grain { Grain, Motion }
import ../rules/patch { fully_loose, patch_rows, patch_side }
import ../rules/vector { Vector }
import ./current { speed_of_flow }
import ./water { Water }

// How much of the way to the water's velocity a grain gets in one tick.
const drag = 0.07

// A lone grain sinks this many times faster than one in a crowd, where the water has to squeeze
// past it. So a vent thins out only until it can hold its sand up, and stays full.
const free_fall = 3.0

// How fast loose sand spreads sideways into thinner sand, as a liquid finds its level.
const slumping = 0.7

// The chance that a grain which bumps into a lighter one in loose sand slips beneath it.
const sorting_chance = 0.12

pub fn stir(edit bed: Bed, water: Water, ticks: Int, edit rng: Rng) {
  claim before Bed.swap(sand, from, to) { is_fair_move(sand, water, from, to) }
  claim leaves_firm_sand_alone(old bed, bed, water)
  claim bed.has_solids_of(old bed)

  var spots = restless_spots(bed, water)

  // Any fixed order would make the sand drift to one side.
  rng.shuffle(edit spots)
  for spot in spots {
    invariant leaves_firm_sand_alone(old bed, bed, water)

    grain = bed.grain(spot) else continue
    if is_afloat(bed, water, spot) {
      drift(edit bed, water, spot, carried(grain, water, spot, ticks, edit rng), edit rng)
    } else {
      settle(edit bed, spot, edit rng)
    }
  }
}

// Whether a cell's patch is at least half loose. This doesn't call the code's own `is_loose`, so
// that a slip there breaks the claims.
spec fn is_liquid(water: Water, spot: Spot) -> Bool {
  (x, y) = (spot.x / patch_side, spot.y / patch_side)
  0 <= x < water.looseness.size and 0 <= y < patch_rows and water.looseness[x][y] * 2 >= fully_loose
}

// A grain moves one cell at a time, and trades places with another only if both are in loose
// patches. In a firm patch it needs water under it, or else rolls, never upward, to a side that's
// open.
spec fn is_fair_move(bed: Bed, water: Water, from: Spot, to: Spot) -> Bool {
  if to == from { return true }
  if bed.grain(from) is none or (to.x - from.x).abs() > 1 or (to.y - from.y).abs() > 1 {
    return false
  }

  if not bed.is_water(to) {
    return bed.grain(to) is not none and is_liquid(water, from) and is_liquid(water, to)
  }

  is_liquid(water, from)
    or bed.is_water(from.moved(0, 1))
    or (to.y >= from.y and bed.is_water(Spot { x: to.x, y: from.y }))
}

// Whether a grain is at rest in a firm patch, with no water under or beside it.
spec fn is_embedded(bed: Bed, water: Water, spot: Spot) -> Bool {
  bed.grain(spot) is some(grain)
    and not grain.is_moving()
    and not is_liquid(water, spot)
    and not bed.is_water(spot.moved(0, 1))
    and not bed.is_water(spot.moved(-1, 0))
    and not bed.is_water(spot.moved(1, 0))
}

spec fn leaves_firm_sand_alone(before: Bed, after: Bed, water: Water) -> Bool {
  every spot: Spot {
    if is_embedded(before, water, spot) { identical(after.grain(spot), before.grain(spot)) }
  }
}

// Whether every grain in a firm patch is as it was, except perhaps the one at `mover`.
spec fn disturbs_only(mover: Spot, before: Bed, after: Bed, water: Water) -> Bool {
  every spot: Spot {
    if spot != mover and before.grain(spot) is not none and not is_liquid(water, spot) {
      identical(after.grain(spot), before.grain(spot))
    }
  }
}

fn restless_spots(bed: Bed, water: Water) -> List<Spot> {
  claim every spot in result { not is_embedded(bed, water, spot) }

  var spots = List<Spot>()
  for x in 0..bed.columns {
    for y in 0..rows {
      spot = Spot { x, y }
      grain = bed.grain(spot) else continue
      is_exposed = bed.is_water(spot.moved(-1, 0)) or bed.is_water(spot.moved(1, 0))
      if is_exposed or grain.is_moving() or is_afloat(bed, water, spot) { spots.push(spot) }
    }
  }

  spots
}

fn is_afloat(bed: Bed, water: Water, spot: Spot) -> Bool {
  water.is_loose(spot) or bed.is_water(spot.moved(0, 1))
}

// A grain's motion after another tick of being pulled by the water and by its own weight.
fn carried(grain: Grain, water: Water, spot: Spot, ticks: Int, edit rng: Rng) -> Motion {
  Motion { offset, velocity } = grain.motion
  stream = current.churning(water.flow, spot.middle(), ticks, is_in_jet: water.is_in_jet(spot))
  freedom = 1.0 + (free_fall - 1.0) * (1.0 - water.packing_at(spot))
  sinking = Vector { y: F64(grain.grade.weight) * speed_of_flow * freedom }
  slump = Vector { x: -slumping * water.packing_slope(spot) }
  jostle = Vector { x: rng.float() - 0.5, y: rng.float() - 0.5 } * (2.0 * stream.length())
  next = (velocity + (stream + sinking + slump + jostle - velocity) * drag).limited_to(1.0)
  Motion { offset: offset + next, velocity: next }
}

// Takes a grain into the next cell once it has crossed the edge of its own, if there's room.
fn drift(edit bed: Bed, water: Water, spot: Spot, motion: Motion, edit rng: Rng) {
  claim disturbs_only(spot, old bed, bed, water)
  claim bed.has_solids_of(old bed)

  dx = motion.offset.x.round().to_int_clamped(-1, 1)
  dy = motion.offset.y.round().to_int_clamped(-1, 1)
  var to = spot
  if dx != 0 or dy != 0 { to = way_past(bed, water, spot, dx, dy, edit rng) }
  offset = (motion.offset - (to.middle() - spot.middle())).limited_to(0.7)
  bed.set_motion(spot, Motion { ..motion, offset })
  bed.swap(spot, to)
}

// Where a grain that's heading by dx and dy ends up: ahead, to one side, or where it was.
fn way_past(bed: Bed, water: Water, spot: Spot, dx: Int, dy: Int, edit rng: Rng) -> Spot {
  ahead = spot.moved(dx, dy)
  if bed.is_water(ahead) { return ahead }
  aside = if dx == 0 { spot.moved(either_side(edit rng), dy) } else { spot.moved(0, dy) }
  if bed.is_water(aside) { return aside }
  if is_top_heavy(bed, water, spot, ahead) and rng.chance(sorting_chance) { ahead } else { spot }
}

// Whether these are two loose grains, of which the upper is the heavier.
fn is_top_heavy(bed: Bed, water: Water, a: Spot, b: Spot) -> Bool {
  (some(first), some(second)) = (bed.grain(a), bed.grain(b)) else return false
  water.is_loose(a)
    and water.is_loose(b)
    and (first.grade.weight - second.grade.weight) * (b.y - a.y) > 0
}

// Brings a grain to rest, and rolls it downhill if the ground drops away within two cells.
fn settle(edit bed: Bed, spot: Spot, edit rng: Rng) {
  claim bed.has_solids_of(old bed)

  bed.set_motion(spot, Motion {})
  side = either_side(edit rng)
  if not bed.is_water(spot.moved(side, 0)) or not rng.chance(0.4) { return }
  if bed.is_water(spot.moved(side, 1)) {
    bed.swap(spot, spot.moved(side, 1))
  } else if bed.is_water(spot.moved(2 * side, 0)) and bed.is_water(spot.moved(2 * side, 1)) {
    bed.swap(spot, spot.moved(side, 0))
  }
}

fn either_side(edit rng: Rng) -> Int {
  if rng.chance(0.5) { -1 } else { 1 }
}
