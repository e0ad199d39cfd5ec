// However the pebbles lie, the spring gets them off its cracks, and leaves none hanging.
import random
import ./rules/bed { Spot }
import ./spring_helpers { Watch, hand, lay, middle, put, run, running_bed, second, touch_at }
import ./world/finger { Touch }
import ./world/spring { Spring }
import ./world/terrain { crack_x }

test "a row of pebbles right across the sand plugs no crack for over 20 seconds" {
  set_time_limit(20m)
  var spring = copy running_bed(3, each(1..=8), ticks: each(0, 8) * second).spring
  run(edit spring, 3 * second, strength: 0)
  for i, x in [24, 136, 184] {
    put(edit spring, i, [Spot { x: middle(spring, i).x, y: 60 }, Spot { x, y: 60 }])
  }

  for x in [8, 40, 56, 72, 88, 104, 120, 152, 168] { spring.drop_pebble(x) }
  run(edit spring, 3 * second, strength: 0)
  var watch = Watch {}
  watch.play(edit spring, 40 * second)
  expect watch.longest_plug <= 20 * second and watch.longest_hang <= second / 2
}

test "a plug that's thrown at the wall falls once it has stopped rising" {
  set_time_limit(10m)
  var spring = copy running_bed(3, each(1..=10), ticks: 5 * second).spring
  put(edit spring, 1, [Spot { x: middle(spring, 1).x, y: 50 }, Spot { x: 60, y: 50 }])
  put(edit spring, 2, [Spot { x: 186, y: 50 }, Spot { x: 157, y: 50 }, Spot { x: 157, y: 159 }])
  expect spring.vents()[2].mood == :plugged

  var watch = Watch {}, highest = 159
  for _ in 0..12 * second {
    watch.play(edit spring, 1)
    highest = min(highest, middle(spring, 2).y)
  }

  expect highest < 60 and watch.longest_hang <= second / 2
}

// Twelve pebbles in a bed with one crack make rows, arches and heaps that jam between its walls.
fn crowded_spring(seed: Int) -> Spring {
  var spring = Spring(1, seed), rng = random.new(seed)
  run(edit spring, second)

  // Some are shut in with a small burst under way.
  if rng.chance(0.5) {
    run(edit spring, 2 * second, touches: [touch_at(crack_x(0), 60, id: 99)])
    run(edit spring, second / 2)
  }

  top = rng.between(60, 130)
  var places = List<Spot>()
  for _ in 0..12 {
    places.push(Spot { x: rng.between(7, 56), y: top + rng.below(30) })
  }

  lay(edit spring, places)
  spring
}

test "however the pebbles lie, no crack stays plugged for over 20 seconds, and no pebble hangs" {
  set_time_limit(20m)
  seed = each(1..=40)
  var spring = crowded_spring(seed)
  var watch = Watch {}
  watch.play(edit spring, 27 * second, strength: if seed % 4 == 3 { 100 } else { 50 })
  expect watch.longest_plug <= 20 * second and watch.longest_hang <= second / 2
}

test "whatever several hands do, no pebble that they aren't holding hangs for over half a second" {
  set_time_limit(20m)
  seed = each(1..=20)
  var spring = crowded_spring(seed), rng = random.new(seed)
  var watch = Watch {}, touches = List<Touch>()
  for id in 100..130 {
    // A hand may keep still on a pebble, in the way of one that's thrown.
    touches.retain(_ => rng.chance(0.7))
    for edit touch in touches {
      if rng.chance(0.4) { touch.at = Spot { x: rng.below(64), y: rng.below(160) } }
    }

    on_pebble = middle(spring, rng.below(12))
    touches.push(Touch {
      id,
      at: if rng.chance(0.8) { on_pebble } else { on_pebble.moved(0, -20) },
    })

    watch.play(edit spring, rng.between(10, 60), strength: 100, touches: touches)
  }

  expect watch.longest_hang <= second / 2
}

test "a pebble that's let go just after a hard step up through firm sand doesn't hang" {
  set_time_limit(3m)
  var spring = Spring(1, each(1..=6)), watch = Watch {}
  lay(edit spring, [Spot { x: 20, y: 120 }])
  run(edit spring, 1, strength: 0, touches: [hand(0, middle(spring, 0))])
  while middle(spring, 0).y > 110 {
    run(edit spring, 1, strength: 0, touches: [hand(0, Spot { x: 20, y: 0 })])
  }

  watch.play(edit spring, second, strength: 0)
  expect watch.longest_hang <= second / 2
}
