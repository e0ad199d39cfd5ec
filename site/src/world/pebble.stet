// Pebbles, which rest on firm sand and sink through loose sand.
import random { Rng }
import ../rules/bed { Bed, Spot }
import ./body { Body }
import ./water { Water }

// A step takes 1 effort through water, and this much more for each grain that's in the way.
const effort_per_grain = 0.7

// `look` chooses its color and its markings.
pub data Pebble { body: Body, look: Int, effort: F64 = 0.0 }

// It starts just above the picture, and falls in.
pub fn Pebble.new(x: Int, edit rng: Rng) -> Pebble {
  half_width = 5 + rng.below(3)
  half_height = half_width - 1 - rng.below(2)
  center = Spot { x, y: -half_height - 1 }
  Pebble { body: Body { kind: :pebble, center, half_width, half_height }, look: rng.below(1000) }
}

pub fn Pebble.sink(edit self, edit bed: Bed, water: Water, edit rng: Rng) {
  @effort = min(@effort + 1.0, 1.0)
  if @effort <= 0.0 { return }
  below = water.obstacles(bed, @body.cells_ahead(0, 1))

  // Firm sand under a third of its width is enough to bear it.
  if below.firm * 3 < @body.half_width * 2 and @body.step(edit bed, 0, 1, edit rng) {
    @effort -= 1.0 + effort_per_grain * F64(below.firm + below.loose)
  } else {
    @roll(edit bed, water, edit rng)
  }
}

// Rolls off a ledge or another pebble, if no firm sand is in the way.
fn Pebble.roll(edit self, edit bed: Bed, water: Water, edit rng: Rng) {
  @effort -= 4.0
  side = if rng.chance(0.5) { -1 } else { 1 }
  if water.obstacles(bed, @body.cells_ahead(side, 1)).firm == 0 {
    _ = @body.step(edit bed, side, 1, edit rng)
  }
}
