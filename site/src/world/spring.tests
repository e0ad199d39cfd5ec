import ../rules/bed { Spot }

fn Spring.run(edit self, seconds: Int, strength: Strength = usual_strength) {
  for _ in 0..seconds * ticks_a_second { @tick(strength) }
}

fn weights_between(bed: Bed, top: Int, bottom: Int) -> List<Int> {
  var weights = List<Int>()
  for x in 0..bed.columns {
    for y in top..bottom {
      if bed.grain(Spot { x, y }) is some(grain) { weights.push(grain.grade.weight) }
    }
  }

  weights
}

test "a vent heaps a rim of fine sand, and leaves the coarse in its throat" {
  set_time_limit(2m)
  var spring = Spring(1, 1)
  spring.run(20, strength: 70)
  spring.run(3, strength: 0)
  rim = weights_between(spring.bed, 0, terrain.sand_top - 3)
  throat = weights_between(spring.bed, terrain.crack_top, 160)
  expect rim.size > 50 and rim.sum() / rim.size < 130
  expect throat.sum() / throat.size > 190
}

test "a pebble rests on firm sand, and sinks when the sand under it boils" {
  set_time_limit(2m)
  var spring = Spring(1, each(1, 2, 3))
  spring.drop_pebble(terrain.crack_x(0))
  spring.drop_pebble(8)
  spring.run(4, strength: 10)
  for pebble in spring.pebbles { expect (pebble.body.bottom() - terrain.sand_top).abs() <= 4 }

  spring.run(12, strength: 70)
  expect spring.pebbles[0].body.center.y > terrain.sand_top + 15
  expect (spring.pebbles[1].body.bottom() - terrain.sand_top).abs() <= 4
}
