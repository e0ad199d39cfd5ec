// However the pebbles lie, the spring gets them off its cracks.
import random
import ./engine { start }
import ./rules/bed { Spot }
import ./world/finger { Touch }
import ./world/spring { Spring, Strength, ticks_a_second, usual_strength }
import ./world/terrain { crack_x }

const second = ticks_a_second

fn run(edit spring: Spring, ticks: Int, strength: Strength, touches: [Touch] = []) {
  for _ in 0..ticks { spring.tick(strength, touches) }
}

fn middle(spring: Spring, pebble: Int) -> Spot { spring.pebbles[pebble].body.center }

// Drags a pebble in a pause toward each place in turn, as far as it goes, and lets go.
fn drag(edit spring: Spring, pebble: Int, path: [Spot]) {
  spring.drag_pebbles([Touch { id: pebble, at: middle(spring, pebble) }])
  for at in path {
    // Even the hardest step takes fewer than this.
    var steps_left = 12
    while steps_left > 0 {
      before = middle(spring, pebble)
      spring.drag_pebbles([Touch { id: pebble, at }])
      steps_left = if middle(spring, pebble) == before { steps_left - 1 } else { 12 }
    }
  }

  spring.drag_pebbles([])
}

// Plays with nobody touching, and returns the most ticks in a row for which a crack was plugged.
fn longest_plug(edit spring: Spring, seconds: Int, strength: Strength = usual_strength) -> Int {
  var stretches = List.filled(spring.cracks, 0), longest = 0
  for _ in 0..seconds * second {
    spring.tick(strength)
    for i, vent in spring.vents() {
      stretches[i] = if vent.mood == :plugged { stretches[i] + 1 } else { 0 }
      longest = max(longest, stretches[i])
    }
  }

  longest
}

test "a row of pebbles right across the sand plugs no crack for over 20 seconds" {
  set_time_limit(20m)
  var spring = copy start(3, each(1..=8)).spring
  run(edit spring, each(0, 8) * second, usual_strength)
  run(edit spring, 3 * second, 0)
  for i, x in [24, 136, 184] {
    drag(edit spring, i, [Spot { x: middle(spring, i).x, y: 60 }, Spot { x, y: 60 }])
  }

  for x in [8, 40, 56, 72, 88, 104, 120, 152, 168] { spring.drop_pebble(x) }
  run(edit spring, 3 * second, 0)
  expect longest_plug(edit spring, 40) <= 20 * second
}

// Brings in a pebble for each place, and drags it there. None falls until the last is in.
fn lay(edit spring: Spring, places: [Spot]) {
  var hands = List<Touch>()
  for id, at in places {
    spring.drop_pebble(at.x)
    run(edit spring, 20, 0, hands)
    drag(edit spring, id, [at])
    hands = List.filled_by(id + 1, i => Touch { id: i, at: middle(spring, i) })
  }
}

// Twelve pebbles in a bed with one crack make rows, arches and heaps that jam between its walls.
fn crowded_spring(seed: Int) -> Spring {
  var spring = Spring(1, seed), rng = random.new(seed)
  run(edit spring, second, usual_strength)

  // Some are shut in with a small burst under way.
  if rng.chance(0.5) {
    run(edit spring, 2 * second, usual_strength, [
      Touch { id: 99, at: Spot { x: crack_x(0), y: 60 } },
    ])
    run(edit spring, second / 2, usual_strength)
  }

  top = rng.between(60, 130)
  var places = List<Spot>()
  for _ in 0..12 {
    places.push(Spot { x: rng.between(7, 56), y: top + rng.below(30) })
  }

  lay(edit spring, places)
  spring
}

test "however the pebbles lie, no crack stays plugged for over 20 seconds" {
  set_time_limit(20m)
  seed = each(1..=40)
  var spring = crowded_spring(seed)
  expect longest_plug(edit spring, 27, strength: if seed % 4 == 3 { 100 } else { 50 })
    <= 20 * second
}
