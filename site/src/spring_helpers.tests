// Steps that the tests of the spring and the engine share. They all count time in ticks.
import random
import ./engine { Engine, advance, start, trails }
import ./rules/bed { Spot, rows }
import ./world/body { Body }
import ./world/current
import ./world/finger { Touch }
import ./world/spring { Spring, Strength, ticks_a_second, usual_strength }
import ./world/terrain { CrackCount, crack_x, sand_top }
import ./world/vent { Mood }

pub const second = ticks_a_second

// One of the page's beds, with its first pebbles, after some time at Flow 50.
pub fn running_bed(cracks: CrackCount, seed: Int, ticks: Int = 6 * second) -> Engine {
  var engine = start(cracks, seed)
  advance(edit engine, ticks, usual_strength, [])
  engine
}

pub fn run(
  edit spring: Spring,
  ticks: Int,
  strength: Strength = usual_strength,
  touches: [Touch] = [],
) {
  for _ in 0..ticks { spring.tick(strength, touches) }
}

// Runs a tick at a time, and returns false if the ticks run out before `is_done`.
pub fn runs_until(
  edit engine: Engine,
  ticks: Int,
  touches: [Touch],
  is_done: fn(Engine) -> Bool,
  strength: Strength = usual_strength,
) -> Bool {
  for _ in 0..ticks {
    advance(edit engine, 1, strength, touches)
    if is_done(engine) { return true }
  }

  false
}

pub fn moods(spring: Spring) -> List<Mood> { spring.vents().map(vent => vent.mood) }

pub fn mood(engine: Engine, crack: Int) -> Mood { moods(engine.spring)[crack] }

pub fn pressures(engine: Engine) -> List<Int> { engine.spring.vents().map(vent => vent.pressure) }

pub fn middle(spring: Spring, pebble: Int) -> Spot { spring.pebbles[pebble].body.center }

pub fn touch_at(x: Int, y: Int, id: Int = 1) -> Touch { Touch { id, at: Spot { x, y } } }

// A press in the water over a crack.
pub fn over(crack: Int) -> Touch { touch_at(crack_x(crack), 60, id: crack) }

// Each pebble has a hand of its own, whose id is clear of those that `over` gives.
pub fn hand(pebble: Int, at: Spot) -> Touch { Touch { id: 10 + pebble, at } }

// In a pause, takes a pebble by its middle and pulls it toward `goal`, without letting go.
pub fn drag(edit spring: Spring, pebble: Int, goal: Spot, steps: Int) {
  press = hand(pebble, middle(spring, pebble))
  if spring.pebbles[pebble].held_by != press.id { spring.drag_pebbles([press]) }
  for _ in 0..steps { spring.drag_pebbles([hand(pebble, goal)]) }
}

// Drags a pebble toward each place in turn, as far as it goes, and lets go.
pub fn put(edit spring: Spring, pebble: Int, path: [Spot]) {
  for goal in path {
    // Even the hardest step takes fewer than this.
    var steps_left = 12
    while steps_left > 0 {
      before = middle(spring, pebble)
      drag(edit spring, pebble, goal, 1)
      steps_left = if middle(spring, pebble) == before { steps_left - 1 } else { 12 }
    }
  }

  spring.drag_pebbles([])
}

// In play, drags a pebble down until it plugs a crack, and returns the touch that still holds it.
pub fn hold_plug(edit engine: Engine, pebble: Int, crack: Int) -> Touch {
  for at in [middle(engine.spring, pebble), over(crack).at] {
    advance(edit engine, second / 2, usual_strength, [hand(pebble, at)])
  }

  holder = hand(pebble, Spot { x: crack_x(crack), y: rows - 1 })
  expect runs_until(edit engine, 15 * second, [holder], now => mood(now, crack) == :plugged)
  holder
}

// Counts the ticks in a row for which each crack has been plugged, and for which each pebble has
// stood still with no hand on it and only water under it.
pub data Watch {
  plugged: [Int; 5] = [0; 5],
  hung: [Int; 12] = [0; 12],
  longest_plug: Int = 0,
  longest_hang: Int = 0,
}

pub fn Watch.play(
  edit self,
  edit spring: Spring,
  ticks: Int,
  strength: Strength = usual_strength,
  touches: [Touch] = [],
) {
  for _ in 0..ticks {
    were = spring.pebbles.map(pebble => pebble.body.center)
    spring.tick(strength, touches)
    for i, vent in spring.vents() {
      @plugged[i] = if vent.mood == :plugged { @plugged[i] + 1 } else { 0 }
      @longest_plug = max(@longest_plug, @plugged[i])
    }

    for i, pebble in spring.pebbles {
      // One that's waiting above the picture isn't in the water yet.
      is_hanging = pebble.held_by is none
        and pebble.body.center == were[i]
        and pebble.body.bottom() >= 0
        and pebble.body.cells_ahead(0, 1).all(spot => spring.bed.is_water(spot))
      @hung[i] = if is_hanging { @hung[i] + 1 } else { 0 }
      @longest_hang = max(@longest_hang, @hung[i])
    }
  }
}

// The proofs keep water out of solid cells, and this checks that those are the right cells.
pub fn has_solids_in_place(spring: Spring) -> Bool {
  bodies = spring.fingers.map(finger => finger.body) + spring.pebbles.map(pebble => pebble.body)
  for x in 0..spring.bed.columns {
    for y in 0..rows {
      spot = Spot { x, y }
      owners =
        bodies.count(body => body.covers(spot)) + Int(terrain.depth_in_rock(spot.middle()) > 0.0)
      if owners != Int(spring.bed.is_solid(spot)) { return false }
    }
  }

  true
}

// The proofs are about the sides of patches, and this checks the current and the trails between
// them.
pub fn has_still_water_in_solids(engine: Engine) -> Bool {
  bed = engine.spring.bed
  for x in 0..bed.columns {
    for y in 0..rows {
      spot = Spot { x, y }
      if not bed.is_solid(spot) { continue }
      velocity = current.churning(engine.spring.water.flow, spot.middle(), engine.spring.ticks)
      if velocity.length() > 0.0 { return false }
    }
  }

  trails(engine).all(trail => {
    not trail.any(at => bed.is_solid(Spot { x: at.x.to_int_clamped(), y: at.y.to_int_clamped() }))
  })
}

// Brings in a pebble for each place, and drags it there. None falls until the last is in.
pub fn lay(edit spring: Spring, places: [Spot]) {
  var hands = List<Touch>()
  for id, at in places {
    spring.drop_pebble(at.x)
    run(edit spring, 20, strength: 0, touches: hands)
    put(edit spring, id, [at])
    hands = List.filled_by(id + 1, i => hand(i, middle(spring, i)))
  }
}

// Whether a body has got through the open water to the sand, or is on top of one that's lower.
pub fn has_landed(spring: Spring, found: Body) -> Bool {
  found.bottom() >= sand_top - 6 or spring.pebbles.any(other => {
    other.body.center.y > max(found.center.y, 0)
      and found.cells_ahead(0, 1).any(spot => other.body.covers(spot))
  })
}

// Twelve pebbles in a bed with one crack make rows, arches and heaps that jam between its walls.
pub fn crowded_spring(seed: Int) -> Spring {
  var spring = Spring(1, seed), rng = random.new(seed)
  run(edit spring, second)

  // Some are shut in with a small burst under way.
  if rng.chance(0.5) {
    run(edit spring, 2 * second, touches: [touch_at(crack_x(0), 60, id: 99)])
    run(edit spring, second / 2)
  }

  top = rng.between(60, 130)
  var places = List<Spot>()
  for _ in 0..12 {
    places.push(Spot { x: rng.between(7, 56), y: top + rng.below(30) })
  }

  lay(edit spring, places)
  spring
}

// Whether the sand is liquid `depth` cells below the level that it was laid to.
pub fn is_liquid(engine: Engine, x: Int, depth: Int) -> Bool {
  engine.spring.water.is_loose(Spot { x, y: sand_top + depth })
}

// How far above the laid level the 20 highest grains over a crack all are.
pub fn plume_height(engine: Engine, crack: Int) -> Int {
  var grains = 0
  for y in 0..sand_top {
    for x in crack_x(crack) - 26..crack_x(crack) + 26 {
      if engine.spring.bed.grain(Spot { x, y }) is not none { grains += 1 }
    }

    if grains >= 20 { return sand_top - y }
  }

  0
}
