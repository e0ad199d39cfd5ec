import ../spring_helpers { middle, moods, run, second, touch_at }
import ./crack

test "what a finger keeps out of one crack goes to the others" {
  set_time_limit(2m)
  var spring = Spring(3, 1)
  run(edit spring, 5 * second)
  expect crack.intake(spring.water.flow, 1) > 1500
  run(edit spring, 3 * second, touches: [touch_at(96, 80)])
  intakes = [0, 1, 2].map(i => crack.intake(spring.water.flow, i))
  expect intakes[1] < 100 and intakes.sum() == 3000
}

test "covering one vent wakes another" {
  set_time_limit(3m)
  (cracks, seed) = each((5, 1), (5, 2), (3, 3), (3, 4))
  var spring = Spring(cracks, seed)
  run(edit spring, 6 * second)
  before = moods(spring)
  expect before[1] == :boiling
  run(edit spring, 4 * second, touches: [touch_at(terrain.crack_x(1), 80)])
  after = moods(spring)
  expect after[1] == :covered
  expect List.filled_by(cracks, i => (before[i], after[i])).has((:asleep, :boiling))
}

// A spring whose only crack has just been plugged.
fn plugged_spring() -> Spring {
  var spring = Spring(1, 1)
  spring.drop_pebble(terrain.crack_x(0))
  while spring.vents()[0].pressure < 10 { spring.tick(80) }
  spring
}

test "a pebble that's held on the only crack stops the spring until it's lifted off" {
  set_time_limit(2m)
  var spring = plugged_spring()
  x = terrain.crack_x(0)
  run(edit spring, 8 * second, strength: 80, touches: [Touch { id: 1, at: middle(spring, 0) }])
  expect spring.vents() == [Vent { mood: :plugged, share: 0, pressure: 100 }]
  run(edit spring, 8 * second, strength: 80, touches: [touch_at(x, 10)])
  expect spring.vents() == [Vent { mood: :boiling, share: 100 }]
}

test "a burst with no way up waits for one, and shifts its plug as soon as nobody holds that" {
  set_time_limit(2m)
  var spring = plugged_spring()
  seat = middle(spring, 0)
  run(edit spring, 2 * second, touches: [Touch { id: 1, at: seat }])
  while spring.water.flow.total == 0 { spring.tick(50, [Touch { id: 1, at: seat.moved(0, -8) }]) }
  spring.tick(50, [Touch { id: 1, at: seat.moved(0, -8) }])
  while spring.water.flow.total > 0 { spring.tick(50, [Touch { id: 1, at: seat }]) }
  left = spring.pressures[0].stored
  run(edit spring, 3 * second, touches: [Touch { id: 1, at: seat }])
  expect 0 < left and spring.pressures[0].stored == left and spring.water.flow.total == 0

  var water = 0
  for _ in 0..3 * ticks_a_second {
    spring.tick(50)
    water += max(spring.water.flow.total - 1000, 0)
    if spring.pressures[0].stored == 0 { break }
  }

  expect water == left * 60 and middle(spring, 0).y > terrain.sand_top + 30
}

test "a plug keeps its pressure while the flow is turned off and on" {
  set_time_limit(2m)
  var spring = plugged_spring()
  before = spring.pressures[0].stored
  for _ in 0..each(8..12) { spring.tick(0) }
  expect spring.pressures[0].stored == before
  run(edit spring, second)
  expect before + 55 * 50 <= spring.pressures[0].stored <= before + 60 * 50
}

test "a spring that's turned off is asleep, and not plugged" {
  var spring = Spring(1, 1)
  spring.tick(0)
  expect spring.vents() == [Vent { mood: :asleep, share: 0 }]
}
