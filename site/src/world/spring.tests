import ../spring_helpers { has_landed, middle, moods, run, second, touch_at }
import ./crack

fn weights_between(bed: Bed, top: Int, bottom: Int) -> List<Int> {
  var weights = List<Int>()
  for x in 0..bed.columns {
    for y in top..bottom {
      if bed.grain(Spot { x, y }) is some(grain) { weights.push(grain.grade.weight) }
    }
  }

  weights
}

test "a vent heaps a rim of fine sand, and leaves the coarse in its throat" {
  set_time_limit(2m)
  var spring = Spring(1, 1)
  run(edit spring, 20 * second, strength: 70)
  run(edit spring, 3 * second, strength: 0)
  rim = weights_between(spring.bed, 0, terrain.sand_top - 3)
  throat = weights_between(spring.bed, terrain.crack_top, 160)
  expect rim.size > 50 and rim.sum() / rim.size < 130
  expect throat.sum() / throat.size > 190
}

test "a pebble rests on firm sand, and sinks when the sand under it boils" {
  set_time_limit(2m)
  var spring = Spring(1, each(1, 2, 3))
  spring.drop_pebble(terrain.crack_x(0))
  spring.drop_pebble(8)
  run(edit spring, 4 * second, strength: 10)
  for pebble in spring.pebbles { expect (pebble.body.bottom() - terrain.sand_top).abs() <= 4 }

  // Any longer, and it would plug the crack for long enough to be thrown.
  run(edit spring, 7 * second, strength: 70)
  expect middle(spring, 0).y > terrain.sand_top + 15
  expect (spring.pebbles[1].body.bottom() - terrain.sand_top).abs() <= 4
}

test "a finger stops on firm sand, plunges into a vent, and leaves when it's let go" {
  set_time_limit(2m)
  var spring = Spring(3, 1)
  run(edit spring, 6 * second)
  run(edit spring, 2 * second, touches: [touch_at(20, 40), touch_at(96, 40, id: 2)])
  expect (spring.fingers[0].body.bottom() - terrain.sand_top).abs() <= 4
  expect spring.fingers[1].body.bottom() > terrain.sand_top + 10
  run(edit spring, second)
  expect spring.fingers.is_empty()
}

test "a press that's deep in firm sand slowly works the finger down to it" {
  var spring = Spring(1, 1)
  run(edit spring, second, strength: 0, touches: [touch_at(20, 110)])
  expect spring.fingers[0].body.bottom() < 100
  run(edit spring, 4 * second, strength: 0, touches: [touch_at(20, 110)])
  expect spring.fingers[0].body.bottom() == 113
}

test "a finger digs 38 cells into the sand and no further, however deep the press" {
  set_time_limit(2m)
  var spring = Spring(1, 1)
  run(edit spring, 12 * second, strength: 0, touches: [touch_at(20, 159)])
  expect spring.fingers[0].body.bottom() == terrain.sand_top + 38
}

test "what a finger keeps out of one crack goes to the others" {
  set_time_limit(2m)
  var spring = Spring(3, 1)
  run(edit spring, 5 * second)
  expect crack.intake(spring.water.flow, 1) > 1500
  run(edit spring, 3 * second, touches: [touch_at(96, 80)])
  intakes = [0, 1, 2].map(i => crack.intake(spring.water.flow, i))
  expect intakes[1] < 100 and intakes.sum() == 3000
}

test "covering one vent wakes another" {
  set_time_limit(3m)
  (cracks, seed) = each((5, 1), (5, 2), (3, 3), (3, 4))
  var spring = Spring(cracks, seed)
  run(edit spring, 6 * second)
  before = moods(spring)
  expect before[1] == :boiling
  run(edit spring, 4 * second, touches: [touch_at(terrain.crack_x(1), 80)])
  after = moods(spring)
  expect after[1] == :covered
  expect List.filled_by(cracks, i => (before[i], after[i])).has((:asleep, :boiling))
}

// A spring whose only crack has just been plugged.
fn plugged_spring() -> Spring {
  var spring = Spring(1, 1)
  spring.drop_pebble(terrain.crack_x(0))
  while spring.vents()[0].pressure < 10 { spring.tick(80) }
  spring
}

test "a pebble that's held on the only crack stops the spring until it's lifted off" {
  set_time_limit(2m)
  var spring = plugged_spring()
  x = terrain.crack_x(0)
  run(edit spring, 8 * second, strength: 80, touches: [Touch { id: 1, at: middle(spring, 0) }])
  expect spring.vents() == [Vent { mood: :plugged, share: 0, pressure: 100 }]
  run(edit spring, 8 * second, strength: 80, touches: [touch_at(x, 10)])
  expect spring.vents() == [Vent { mood: :boiling, share: 100 }]
}

test "a burst with no way up waits for one, and shifts its plug as soon as nobody holds that" {
  set_time_limit(2m)
  var spring = plugged_spring()
  seat = middle(spring, 0)
  run(edit spring, 2 * second, touches: [Touch { id: 1, at: seat }])
  while spring.water.flow.total == 0 { spring.tick(50, [Touch { id: 1, at: seat.moved(0, -8) }]) }
  spring.tick(50, [Touch { id: 1, at: seat.moved(0, -8) }])
  while spring.water.flow.total > 0 { spring.tick(50, [Touch { id: 1, at: seat }]) }
  left = spring.pressures[0].stored
  run(edit spring, 3 * second, touches: [Touch { id: 1, at: seat }])
  expect 0 < left and spring.pressures[0].stored == left and spring.water.flow.total == 0

  var water = 0
  for _ in 0..3 * ticks_a_second {
    spring.tick(50)
    water += max(spring.water.flow.total - 1000, 0)
    if spring.pressures[0].stored == 0 { break }
  }

  expect water == left * 60 and middle(spring, 0).y > terrain.sand_top + 30
}

test "a plug keeps its pressure while the flow is turned off and on" {
  set_time_limit(2m)
  var spring = plugged_spring()
  before = spring.pressures[0].stored
  for _ in 0..each(8..12) { spring.tick(0) }
  expect spring.pressures[0].stored == before
  run(edit spring, second)
  expect before + 55 * 50 <= spring.pressures[0].stored <= before + 60 * 50
}

test "a spring that's turned off is asleep, and not plugged" {
  var spring = Spring(1, 1)
  spring.tick(0)
  expect spring.vents() == [Vent { mood: :asleep, share: 0 }]
}

test "a pebble at the edge of a new vent sinks too" {
  set_time_limit(2m)
  var spring = Spring(1, each(1, 2, 3))
  spring.drop_pebble(terrain.crack_x(0) - 10)
  run(edit spring, 3 * second, strength: 0)
  run(edit spring, 8 * second, strength: 70)
  expect middle(spring, 0).y > terrain.sand_top + 10
}

test "of two fingers that are too close to fit side by side, the first reaches the sand" {
  var spring = Spring(1, 1)
  run(edit spring, second, strength: 0, touches: [touch_at(20, 80), touch_at(35, 80, id: 2)])
  expect (spring.fingers[0].body.bottom() - terrain.sand_top).abs() <= 4
}

test "however bodies crowd in at the top, none is left hanging in the water" {
  set_time_limit(3m)
  seed = each(0..24)
  var spring = Spring(1, seed), rng = random.new(seed), touches = List<Touch>()
  for id in 0..6 {
    x = rng.below(spring.bed.columns)
    if rng.chance(0.7) { spring.drop_pebble(x) } else { touches.push(touch_at(x, 0, id: id)) }
    for _ in 0..rng.below(6) {
      spring.tick(0, touches)
      for edit touch in touches {
        if rng.chance(0.2) { touch.at.x = rng.below(spring.bed.columns) }
      }
    }
  }

  // A touch may have caught a pebble as it came in, and that one lets go.
  spring.tick(0, touches)
  touches.retain(touch => spring.pebbles.all(pebble => pebble.held_by != touch.id))

  // A finger may have to wait for another to leave, but not all of them for each other.
  run(edit spring, 4 * second, strength: 0, touches: touches)
  pressing = spring.fingers.map(finger => finger.body)
  expect pressing.is_empty() or pressing.any(finger => has_landed(spring, finger))

  run(edit spring, 4 * second, strength: 0)
  expect spring.fingers.is_empty()
  expect spring.pebbles.all(pebble => has_landed(spring, pebble.body))
}

test "a finger that's dragged past another climbs over it" {
  var spring = Spring(2, 1)
  run(edit spring, second, strength: 0, touches: [touch_at(20, 80), touch_at(60, 80, id: 2)])
  run(edit spring, 3 * second, strength: 0, touches: [touch_at(100, 80), touch_at(60, 80, id: 2)])
  expect spring.fingers.map(finger => finger.body.center.x) == [100, 60]
  expect spring.fingers.all(finger => has_landed(spring, finger.body))
}
