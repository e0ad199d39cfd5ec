// Moves the grains. Loose and falling grains go with the water, and the rest lie still unless
// they're on too steep a slope.
import random { Rng }
import ../rules/bed { Bed, Spot, rows }
import ../rules/grain { Grain, Motion }
import ../rules/vector { Vector }
import ./current { speed_of_flow }
import ./water { Water }

// How much of the way to the water's velocity a grain gets in one tick.
const drag = 0.07

// A lone grain sinks this many times faster than one in a crowd, where the water has to squeeze
// past it. So a vent thins out only until it can hold its sand up, and stays full.
const free_fall = 3.0

// How fast loose sand spreads sideways into thinner sand, as a liquid finds its level.
const slumping = 0.7

// The chance that a grain which bumps into a lighter one in loose sand slips beneath it.
const sorting_chance = 0.12

pub fn stir(edit bed: Bed, water: Water, ticks: Int, edit rng: Rng) {
  var spots = restless_spots(bed, water)

  // Any fixed order would make the sand drift to one side.
  rng.shuffle(edit spots)
  for spot in spots {
    grain = bed.grain(spot) else continue
    if is_afloat(bed, water, spot) {
      drift(edit bed, water, spot, carried(grain, water, spot, ticks, edit rng), edit rng)
    } else {
      settle(edit bed, spot, edit rng)
    }
  }
}

fn restless_spots(bed: Bed, water: Water) -> List<Spot> {
  var spots = List<Spot>()
  for x in 0..bed.columns {
    for y in 0..rows {
      spot = Spot { x, y }
      grain = bed.grain(spot) else continue
      is_exposed = bed.is_water(spot.moved(-1, 0)) or bed.is_water(spot.moved(1, 0))
      if is_exposed or grain.is_moving() or is_afloat(bed, water, spot) { spots.push(spot) }
    }
  }

  spots
}

fn is_afloat(bed: Bed, water: Water, spot: Spot) -> Bool {
  water.is_loose(spot) or bed.is_water(spot.moved(0, 1))
}

// A grain's motion after another tick of being pulled by the water and by its own weight.
fn carried(grain: Grain, water: Water, spot: Spot, ticks: Int, edit rng: Rng) -> Motion {
  Motion { offset, velocity } = grain.motion
  stream = current.churning(water.flow, spot.middle(), ticks)
  freedom = 1.0 + (free_fall - 1.0) * (1.0 - water.packing_at(spot))
  sinking = Vector { y: F64(grain.grade.weight) * speed_of_flow * freedom }
  slump = Vector { x: -slumping * water.packing_slope(spot) }
  jostle = Vector { x: rng.float() - 0.5, y: rng.float() - 0.5 } * (2.0 * stream.length())
  next = (velocity + (stream + sinking + slump + jostle - velocity) * drag).limited_to(1.0)
  Motion { offset: offset + next, velocity: next }
}

// Takes a grain into the next cell once it has crossed the edge of its own, if there's room.
fn drift(edit bed: Bed, water: Water, spot: Spot, motion: Motion, edit rng: Rng) {
  dx = motion.offset.x.round().to_int_clamped(-1, 1)
  dy = motion.offset.y.round().to_int_clamped(-1, 1)
  var to = spot
  if dx != 0 or dy != 0 { to = way_past(bed, water, spot, dx, dy, edit rng) }
  offset = (motion.offset - (to.middle() - spot.middle())).limited_to(0.7)
  bed.set_motion(spot, Motion { ..motion, offset })
  bed.swap(spot, to)
}

// Where a grain that's heading by dx and dy ends up: ahead, to one side, or where it was.
fn way_past(bed: Bed, water: Water, spot: Spot, dx: Int, dy: Int, edit rng: Rng) -> Spot {
  ahead = spot.moved(dx, dy)
  if bed.is_water(ahead) { return ahead }
  aside = if dx == 0 { spot.moved(either_side(edit rng), dy) } else { spot.moved(0, dy) }
  if bed.is_water(aside) { return aside }
  if is_top_heavy(bed, water, spot, ahead) and rng.chance(sorting_chance) { ahead } else { spot }
}

// Whether these are two loose grains, of which the upper is the heavier.
fn is_top_heavy(bed: Bed, water: Water, a: Spot, b: Spot) -> Bool {
  (some(first), some(second)) = (bed.grain(a), bed.grain(b)) else return false
  water.is_loose(a)
    and water.is_loose(b)
    and (first.grade.weight - second.grade.weight) * (b.y - a.y) > 0
}

// Brings a grain to rest, and rolls it downhill if the ground drops away within two cells.
fn settle(edit bed: Bed, spot: Spot, edit rng: Rng) {
  bed.set_motion(spot, Motion {})
  side = either_side(edit rng)
  if not bed.is_water(spot.moved(side, 0)) or not rng.chance(0.4) { return }
  if bed.is_water(spot.moved(side, 1)) {
    bed.swap(spot, spot.moved(side, 1))
  } else if bed.is_water(spot.moved(2 * side, 0)) and bed.is_water(spot.moved(2 * side, 1)) {
    bed.swap(spot, spot.moved(side, 0))
  }
}

fn either_side(edit rng: Rng) -> Int {
  if rng.chance(0.5) { -1 } else { 1 }
}
