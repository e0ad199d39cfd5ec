import ../spring_helpers { moods, run, second, touch_at }
import ./crack

test "what a finger keeps out of one crack goes to the others" {
  set_time_limit(2m)
  var spring = Spring(3, 1)
  run(edit spring, 5 * second)
  expect crack.intake(spring.water.flow, 1) > 1500
  run(edit spring, 3 * second, touches: [touch_at(96, 80)])
  intakes = [0, 1, 2].map(i => crack.intake(spring.water.flow, i))
  expect intakes[1] < 100 and intakes.sum() == 3000
}

test "covering one vent wakes another" {
  set_time_limit(3m)
  (cracks, seed) = each((5, 1), (5, 2), (3, 3), (3, 4))
  var spring = Spring(cracks, seed)
  run(edit spring, 6 * second)
  before = moods(spring)
  expect before[1] == :boiling
  run(edit spring, 4 * second, touches: [touch_at(terrain.crack_x(1), 80)])
  after = moods(spring)
  expect after[1] == :covered
  expect List.filled_by(cracks, i => (before[i], after[i])).has((:asleep, :boiling))
}

test "a spring that's turned off is asleep, and not plugged" {
  var spring = Spring(1, 1)
  spring.tick(0)
  expect spring.vents() == [Vent { mood: :asleep, share: 0 }]
}
