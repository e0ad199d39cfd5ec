// How a pebble falls, rests and sinks.
import ../engine { advance, toss_pebble }
import ../spring_helpers {
  Watch, crowded_spring, hand, has_landed, lay, middle, run, running_bed, second, touch_at,
}
import ./spring { Spring, usual_strength }
import ./terrain { crack_x, sand_top }

test "a pebble rests on firm sand, and sinks when the sand under it boils" {
  set_time_limit(2m)
  var spring = Spring(1, each(1, 2, 3))
  spring.drop_pebble(crack_x(0))
  spring.drop_pebble(8)
  run(edit spring, 4 * second, strength: 10)
  for pebble in spring.pebbles { expect (pebble.body.bottom() - sand_top).abs() <= 4 }

  // Any longer, and it would plug the crack for long enough to be thrown.
  run(edit spring, 7 * second, strength: 70)
  expect middle(spring, 0).y > sand_top + 15
  expect (spring.pebbles[1].body.bottom() - sand_top).abs() <= 4
}

test "a pebble at the edge of a new vent sinks too" {
  set_time_limit(2m)
  var spring = Spring(1, each(1, 2, 3))
  spring.drop_pebble(crack_x(0) - 10)
  run(edit spring, 3 * second, strength: 0)
  run(edit spring, 8 * second, strength: 70)
  expect middle(spring, 0).y > sand_top + 10
}

test "a dropped pebble starts above the picture, within 4 columns of the vent that boils" {
  set_time_limit(3m)
  var engine = running_bed(3, each(1..=3))
  expect engine.spring.boiling_columns() == [96]
  for _ in 0..9 { toss_pebble(edit engine) }
  dropped = engine.spring.pebbles[3..].map(pebble => pebble.body)
  expect dropped.size == 9
  for stone in dropped { expect stone.bottom() < 0 and 92 <= stone.center.x <= 100 }
}

test "pebbles that are dropped in quick succession all reach the sand" {
  set_time_limit(3m)
  var engine = running_bed(3, 3, ticks: 5 * second)
  for _ in 0..8 {
    toss_pebble(edit engine)
    advance(edit engine, 8, usual_strength, [])
  }

  advance(edit engine, 5 * second, usual_strength, [])
  expect engine.spring.pebbles.count(pebble => pebble.body.center.y < 20) == 0
}

test "however bodies crowd in at the top, none is left hanging in the water" {
  set_time_limit(3m)
  seed = each(0..24)
  var spring = Spring(1, seed), rng = random.new(seed), touches = List<Touch>()
  for id in 0..6 {
    x = rng.below(spring.bed.columns)
    if rng.chance(0.7) { spring.drop_pebble(x) } else { touches.push(touch_at(x, 0, id: id)) }
    for _ in 0..rng.below(6) {
      spring.tick(0, touches)
      for edit touch in touches {
        if rng.chance(0.2) { touch.at.x = rng.below(spring.bed.columns) }
      }
    }
  }

  // A touch may have caught a pebble as it came in, and that one lets go.
  spring.tick(0, touches)
  touches.retain(touch => spring.pebbles.all(pebble => pebble.held_by != touch.id))

  // A finger may have to wait for another to leave, but not all of them for each other.
  run(edit spring, 4 * second, strength: 0, touches: touches)
  pressing = spring.fingers.map(finger => finger.body)
  expect pressing.is_empty() or pressing.any(finger => has_landed(spring, finger))

  run(edit spring, 4 * second, strength: 0)
  expect spring.fingers.is_empty()
  expect spring.pebbles.all(pebble => has_landed(spring, pebble.body))
}

test "whatever several hands do, no pebble that they aren't holding hangs for over half a second" {
  set_time_limit(20m)
  seed = each(1..=20)
  var spring = crowded_spring(seed), rng = random.new(seed)
  var watch = Watch {}, touches = List<Touch>()
  for id in 100..130 {
    // A hand may keep still on a pebble, in the way of one that's thrown.
    touches.retain(_ => rng.chance(0.7))
    for edit touch in touches {
      if rng.chance(0.4) { touch.at = Spot { x: rng.below(64), y: rng.below(160) } }
    }

    on_pebble = middle(spring, rng.below(12))
    touches.push(Touch {
      id,
      at: if rng.chance(0.8) { on_pebble } else { on_pebble.moved(0, -20) },
    })

    watch.play(edit spring, rng.between(10, 60), strength: 100, touches: touches)
  }

  expect watch.longest_hang <= second / 2
}

test "a pebble that's let go just after a hard step up through firm sand doesn't hang" {
  set_time_limit(3m)
  var spring = Spring(1, each(1..=6)), watch = Watch {}
  lay(edit spring, [Spot { x: 20, y: 120 }])
  run(edit spring, 1, strength: 0, touches: [hand(0, middle(spring, 0))])
  while middle(spring, 0).y > 110 {
    run(edit spring, 1, strength: 0, touches: [hand(0, Spot { x: 20, y: 0 })])
  }

  watch.play(edit spring, second, strength: 0)
  expect watch.longest_hang <= second / 2
}
