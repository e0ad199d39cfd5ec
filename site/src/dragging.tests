// Dragging pebbles in a pause, on the beds that the page starts with.
import random
import ./engine {
  Engine, advance, census, drag_pebbles, has_solids_where_it_shows_them, has_still_water_in_solids,
  paint_floor, paint_sand, start, toss_pebble, trails, vents,
}
import ./rules/bed { Bed, Spot, rows }
import ./spring_helpers { middle, running_bed, second }
import ./world/finger { Touch }
import ./world/spring { usual_strength }
import ./world/terrain { crack_x, sand_top }

const rightmost = 3

fn settled_bed(seed: Int) -> Engine {
  var engine = running_bed(5, seed)
  advance(edit engine, 3 * second, 0, [])
  engine
}

// Each pebble has a hand of its own.
fn hand(pebble: Int, at: Spot) -> Touch { Touch { id: pebble, at } }

// Presses on a pebble's middle, and pulls toward `goal` without letting go.
fn drag(edit engine: Engine, pebble: Int, goal: Spot, steps: Int) {
  drag_pebbles(edit engine, 1, [hand(pebble, middle(engine.spring, pebble))])
  drag_pebbles(edit engine, steps, [hand(pebble, goal)])
}

fn is_on_sand(engine: Engine, pebble: Int) -> Bool {
  engine.spring.pebbles[pebble].body.cells_ahead(0, 1)
    .any(spot => engine.spring.bed.grain(spot) is not none)
}

fn changed_cells(before: Bed, after: Bed) -> List<Spot> {
  List
    .filled_by(before.columns * rows, i => Spot { x: i / rows, y: i % rows })
    .filter(spot => before.grain(spot) != after.grain(spot))
}

test "a pebble that's lifted in a pause hangs in the water, and falls when the spring plays" {
  set_time_limit(3m)
  var engine = settled_bed(each(1, 2))
  goal = middle(engine.spring, rightmost).moved(0, -40)
  drag(edit engine, rightmost, goal, second - 1)
  expect middle(engine.spring, rightmost) == goal
  drag_pebbles(edit engine, 5 * second, [])
  expect middle(engine.spring, rightmost) == goal
    and engine.spring.pebbles[rightmost].held_by is none
  advance(edit engine, 2 * second, 0, [])
  expect is_on_sand(engine, rightmost)
}

test "a pebble that's pushed down in a pause goes slowly, and heaps the sand just beside it" {
  set_time_limit(3m)
  var engine = settled_bed(each(1, 2))
  (before, poured) = (engine.spring.bed, census(engine))
  goal = middle(engine.spring, rightmost).moved(0, 10)
  drag(edit engine, rightmost, goal, second / 2)
  expect goal.y - 10 < middle(engine.spring, rightmost).y < goal.y
  drag_pebbles(edit engine, 2 * second, [hand(rightmost, goal)])
  expect middle(engine.spring, rightmost) == goal and census(engine) == poured

  changed = changed_cells(before, engine.spring.bed)
  heaped = changed.filter(spot => before.grain(spot) is none)
  expect heaped.count(spot => spot.x < goal.x) > 30 and heaped.count(spot => spot.x > goal.x) > 30

  // The heap reaches no farther from the pebble's side than the pebble was pushed.
  reach = engine.spring.pebbles[rightmost].body.half_width + 10
  expect changed.all(spot => (spot.x - goal.x).abs() <= reach and spot.y <= goal.y + 6)
}

// The grains above `row` that are within `reach` columns of `x`.
fn grains_above(bed: Bed, row: Int, x: Int, reach: Int) -> Int {
  List
    .filled_by((2 * reach + 1) * row, i => Spot { x: x - reach + i / row, y: i % row })
    .count(spot => bed.grain(spot) is not none)
}

test "a pebble that's dragged down a boiling vent in a pause builds no towers" {
  set_time_limit(3m)
  var engine = running_bed(3, each(1..=4), ticks: 8 * second)
  for x in [middle(engine.spring, 0).x, 96] { drag(edit engine, 0, Spot { x, y: 50 }, second) }
  before = grains_above(engine.spring.bed, 56, 96, 30)
  drag(edit engine, 0, Spot { x: 96, y: 159 }, 6 * second)
  expect middle(engine.spring, 0).y > 130
    and grains_above(engine.spring.bed, 56, 96, 30) <= before + 20
}

test "a pebble that's pushed down beside a resting one puts no sand on top of it" {
  set_time_limit(3m)
  var engine = settled_bed(each(1..=4))
  resting = engine.spring.pebbles[2].body
  for x in [middle(engine.spring, 1).x, 172] { drag(edit engine, 1, Spot { x, y: 60 }, 3 * second) }
  drag(edit engine, 1, Spot { x: 172, y: 100 }, 4 * second)
  expect middle(engine.spring, 1) == Spot { x: 172, y: 100 }
    and engine.spring.pebbles[2].body == resting
  Spot { x, y } = resting.center
  expect (x - 186).abs() <= 1 and grains_above(engine.spring.bed, y, x, resting.half_width) == 0
}

test "a pebble takes just the same path in a pause as it does through a still spring" {
  set_time_limit(3m)
  var paused = settled_bed(1), playing = settled_bed(1)
  from = middle(paused.spring, rightmost)
  for (at, steps) in [(from, 1), (from.moved(-20, -40), 12), (from.moved(15, -10), 12)] {
    for _ in 0..steps {
      drag_pebbles(edit paused, 1, [hand(rightmost, at)])
      advance(edit playing, 1, 0, [hand(rightmost, at)])
      expect middle(paused.spring, rightmost) == middle(playing.spring, rightmost)
    }

    expect middle(paused.spring, rightmost) == at
  }
}

test "a pebble that's dragged at one that hangs in the water stops against it" {
  set_time_limit(3m)
  var engine = settled_bed(1)
  hanging = middle(engine.spring, rightmost).moved(0, -40)
  drag(edit engine, rightmost, hanging, second)
  drag(edit engine, 2, hanging.moved(-60, 0), second)
  drag(edit engine, 2, hanging.moved(20, 0), second)
  [_, _, pushed, first] = engine.spring.pebbles.map(pebble => pebble.body) else panic("four")
  expect first.center == hanging and pushed.center.x < hanging.x and pushed.bumps(first, 1, 0)
  expect has_solids_where_it_shows_them(engine)
}

test "a falling pebble waits while another is dragged, which stays in the hand afterward" {
  set_time_limit(3m)
  var engine = settled_bed(1)
  toss_pebble(edit engine)
  advance(edit engine, second / 2, 0, [])
  falling = middle(engine.spring, 4)
  goal = middle(engine.spring, rightmost).moved(0, -20)
  drag(edit engine, rightmost, goal, 3 * second)
  expect 0 < falling.y < 40 and middle(engine.spring, 4) == falling
  advance(edit engine, second / 2, 0, [hand(rightmost, goal)])
  expect middle(engine.spring, 4).y > falling.y + 15 and middle(engine.spring, rightmost) == goal
}

test "a finger stops a pebble in a pause, and its own touch neither moves it nor picks one up" {
  set_time_limit(3m)
  var engine = start(3, 1)
  advance(edit engine, 3 * second, usual_strength, [Touch { id: 9, at: Spot { x: 96, y: 60 } }])
  (fingers, passed_over) = (engine.spring.fingers, engine.spring.pebbles[1])
  strayed = Touch { id: 9, at: middle(engine.spring, 1) }
  for at in [middle(engine.spring, 0), Spot { x: 30, y: 40 }, Spot { x: 150, y: 40 }] {
    drag_pebbles(edit engine, second, [strayed, hand(0, at)])
  }

  expect engine.spring.pebbles[0].body.bumps(fingers[0].body, 1, 0)
  expect engine.spring.fingers == fingers and engine.spring.pebbles[1] == passed_over
}

// The first pebble is on the first crack, and in the hand.
fn plugged_bed() -> Engine {
  var engine = running_bed(3, 1, ticks: 3 * second)
  for at in [middle(engine.spring, 0), Spot { x: crack_x(0), y: 60 }] {
    advance(edit engine, second / 2, usual_strength, [hand(0, at)])
  }

  while vents(engine)[0].pressure < 50 {
    advance(edit engine, 1, usual_strength, [hand(0, Spot { x: crack_x(0), y: 159 })])
  }

  engine
}

test "a plug that's pulled out in a pause opens its crack, which bursts only when the spring plays" {
  set_time_limit(3m)
  var engine = plugged_bed()
  drag_pebbles(edit engine, 10 * second, [hand(0, Spot { x: crack_x(0), y: 20 })])
  expect middle(engine.spring, 0).y == 20 and has_still_water_in_solids(engine)
  expect vents(engine)[0].mood != :plugged and vents(engine)[0].pressure == 50
  expect engine.spring.water.flow.total == 3000
  advance(edit engine, 1, usual_strength, [])
  expect engine.spring.water.flow.total > 3000
}

test "a throw goes on after a pause, unless the pebble was caught" {
  set_time_limit(3m)
  var engine = plugged_bed()
  while middle(engine.spring, 0).y > sand_top - 20 { advance(edit engine, 1, usual_strength, []) }
  (paused_at, is_caught) = (middle(engine.spring, 0), each(false, true))
  drag_pebbles(edit engine, second, if is_caught { [hand(0, paused_at)] } else { [] })
  drag_pebbles(edit engine, second, [])
  expect middle(engine.spring, 0) == paused_at
  advance(edit engine, 6, usual_strength, [])
  expect if is_caught {
    middle(engine.spring, 0).y >= paused_at.y
  } else {
    middle(engine.spring, 0).y < paused_at.y
  }
}

test "pauses in which no pebble moves change nothing, even if one is pressed or pulled in vain" {
  set_time_limit(3m)
  var paused = plugged_bed(), unpaused = plugged_bed()
  toss_pebble(edit paused)
  toss_pebble(edit unpaused)
  for round in 0..40 {
    // This goes on through the pop and the throw, with a finger down and a pebble sinking.
    touches = [Touch { id: 9, at: Spot { x: crack_x(2), y: 60 } }]
    advance(edit paused, 7, usual_strength, touches)
    advance(edit unpaused, 7, usual_strength, touches)
    drag_pebbles(edit paused, 5, touches + [hand(3, middle(paused.spring, 3))])
    if round < 5 {
      drag_pebbles(edit paused, 5, touches + [hand(0, middle(paused.spring, 0).moved(0, 3))])
    }

    drag_pebbles(edit paused, 5, touches)
    expect paused.spring.pebbles == unpaused.spring.pebbles
  }

  expect paused.spring.pressures == unpaused.spring.pressures
    and middle(paused.spring, 0).y < sand_top
  expect changed_cells(paused.spring.bed, unpaused.spring.bed) == []
  expect trails(paused) == trails(unpaused)
  expect paint_sand(paused) == paint_sand(unpaused) and paint_floor(paused) == paint_floor(unpaused)
}

test "several rough hands in many pauses keep the three rules, and move only what they hold" {
  set_time_limit(3m)
  seed = each(0..4)
  var engine = start(2, seed), rng = random.new(seed), touches = List<Touch>()
  poured = census(engine)
  for id in 0..60 {
    touches.retain(_ => rng.chance(0.7))
    for edit touch in touches { touch.at = Spot { x: rng.below(128), y: rng.below(rows) } }
    if id < 11 { toss_pebble(edit engine) }
    anywhere = Spot { x: rng.below(128), y: rng.below(rows) }
    on_pebble = rng.choice(engine.spring.pebbles)?.body.center else anywhere
    touches.push(Touch { id, at: if rng.chance(0.7) { on_pebble } else { anywhere } })
    if rng.chance(0.5) {
      advance(edit engine, 15, rng.below(101), touches)
      continue
    }

    before = engine.spring
    drag_pebbles(edit engine, 15, touches)
    expect engine.spring.fingers == before.fingers and engine.spring.pressures == before.pressures
    for i, pebble in engine.spring.pebbles {
      expect pebble.held_by is not none or pebble.body == before.pebbles[i].body
    }

    expect has_solids_where_it_shows_them(engine) and has_still_water_in_solids(engine)
  }

  expect census(engine) == poured
}
