// Dragging pebbles in a pause, on the beds that the page starts with.
import ../engine {
  Engine, advance, census, drag_pebbles, paint_floor, paint_sand, start, toss_pebble, trails, vents,
}
import ../rules/bed { rows }
import ../spring_helpers {
  drag, hand, has_solids_in_place, has_still_water_in_solids, hold_plug, middle, over, run,
  running_bed, second,
}
import ./spring { Spring, usual_strength }
import ./terrain { crack_x, sand_top }

const rightmost = 3

fn settled_bed(seed: Int) -> Engine {
  var engine = running_bed(5, seed)
  advance(edit engine, 3 * second, 0, [])
  engine
}

fn is_on_sand(spring: Spring, pebble: Int) -> Bool {
  spring.pebbles[pebble].body.cells_ahead(0, 1).any(spot => spring.bed.grain(spot) is not none)
}

fn changed_cells(before: Bed, after: Bed) -> List<Spot> {
  List
    .filled_by(before.columns * rows, i => Spot { x: i / rows, y: i % rows })
    .filter(spot => before.grain(spot) != after.grain(spot))
}

test "a pebble that's lifted in a pause hangs in the water, and falls when the spring plays" {
  set_time_limit(3m)
  var spring = copy settled_bed(each(1, 2)).spring
  goal = middle(spring, rightmost).moved(0, -40)
  drag(edit spring, rightmost, goal, second - 1)
  expect middle(spring, rightmost) == goal
  for _ in 0..5 * second { spring.drag_pebbles([]) }
  expect middle(spring, rightmost) == goal and spring.pebbles[rightmost].held_by is none
  run(edit spring, 2 * second, strength: 0)
  expect is_on_sand(spring, rightmost)
}

test "a pebble that's pushed down in a pause goes slowly, and heaps the sand just beside it" {
  set_time_limit(3m)
  var spring = copy settled_bed(each(1, 2)).spring
  (before, poured) = (spring.bed, spring.bed.census())
  goal = middle(spring, rightmost).moved(0, 10)
  drag(edit spring, rightmost, goal, second / 2)
  expect goal.y - 10 < middle(spring, rightmost).y < goal.y
  drag(edit spring, rightmost, goal, 2 * second)
  expect middle(spring, rightmost) == goal and spring.bed.census() == poured

  changed = changed_cells(before, spring.bed)
  heaped = changed.filter(spot => before.grain(spot) is none)
  expect heaped.count(spot => spot.x < goal.x) > 30 and heaped.count(spot => spot.x > goal.x) > 30

  // The heap reaches no farther from the pebble's side than the pebble was pushed.
  reach = spring.pebbles[rightmost].body.half_width + 10
  expect changed.all(spot => (spot.x - goal.x).abs() <= reach and spot.y <= goal.y + 6)
}

// The grains above `row` that are within `reach` columns of `x`.
fn grains_above(bed: Bed, row: Int, x: Int, reach: Int) -> Int {
  List
    .filled_by((2 * reach + 1) * row, i => Spot { x: x - reach + i / row, y: i % row })
    .count(spot => bed.grain(spot) is not none)
}

test "a pebble that's dragged down a boiling vent in a pause builds no towers" {
  set_time_limit(3m)
  var spring = copy running_bed(3, each(1..=4), ticks: 8 * second).spring
  for x in [middle(spring, 0).x, 96] { drag(edit spring, 0, Spot { x, y: 50 }, second) }
  before = grains_above(spring.bed, 56, 96, 30)
  drag(edit spring, 0, Spot { x: 96, y: 159 }, 6 * second)
  expect middle(spring, 0).y > 130 and grains_above(spring.bed, 56, 96, 30) <= before + 20
}

test "a pebble that's pushed down beside a resting one puts no sand on top of it" {
  set_time_limit(3m)
  var spring = copy settled_bed(each(1..=4)).spring
  resting = spring.pebbles[2].body
  for x in [middle(spring, 1).x, 172] { drag(edit spring, 1, Spot { x, y: 60 }, 3 * second) }
  drag(edit spring, 1, Spot { x: 172, y: 100 }, 4 * second)
  expect middle(spring, 1) == Spot { x: 172, y: 100 } and spring.pebbles[2].body == resting
  Spot { x, y } = resting.center
  expect (x - 186).abs() <= 1 and grains_above(spring.bed, y, x, resting.half_width) == 0
}

test "a pebble takes just the same path in a pause as it does through a still spring" {
  set_time_limit(3m)
  var paused = settled_bed(1), playing = settled_bed(1)
  from = middle(paused.spring, rightmost)
  for (at, steps) in [(from, 1), (from.moved(-20, -40), 12), (from.moved(15, -10), 12)] {
    for _ in 0..steps {
      drag_pebbles(edit paused, 1, [hand(rightmost, at)])
      advance(edit playing, 1, 0, [hand(rightmost, at)])
      expect middle(paused.spring, rightmost) == middle(playing.spring, rightmost)
    }

    expect middle(paused.spring, rightmost) == at
  }
}

test "a pebble that's dragged at one that hangs in the water stops against it" {
  set_time_limit(3m)
  var spring = copy settled_bed(1).spring
  hanging = middle(spring, rightmost).moved(0, -40)
  drag(edit spring, rightmost, hanging, second)
  drag(edit spring, 2, hanging.moved(-60, 0), second)
  drag(edit spring, 2, hanging.moved(20, 0), second)
  [_, _, pushed, first] = spring.pebbles.map(pebble => pebble.body) else panic("four")
  expect first.center == hanging and pushed.center.x < hanging.x and pushed.bumps(first, 1, 0)
  expect has_solids_in_place(spring)
}

test "a falling pebble waits while another is dragged, which stays in the hand afterward" {
  set_time_limit(3m)
  var spring = copy settled_bed(1).spring
  spring.toss_pebble()
  run(edit spring, second / 2, strength: 0)
  falling = middle(spring, 4)
  goal = middle(spring, rightmost).moved(0, -20)
  drag(edit spring, rightmost, goal, 3 * second)
  expect 0 < falling.y < 40 and middle(spring, 4) == falling
  run(edit spring, second / 2, strength: 0, touches: [hand(rightmost, goal)])
  expect middle(spring, 4).y > falling.y + 15 and middle(spring, rightmost) == goal
}

test "a finger stops a pebble in a pause, and its own touch neither moves it nor picks one up" {
  set_time_limit(3m)
  var engine = start(3, 1)
  advance(edit engine, 3 * second, usual_strength, [over(1)])
  (fingers, passed_over) = (engine.spring.fingers, engine.spring.pebbles[1])
  strayed = Touch { ..over(1), at: middle(engine.spring, 1) }
  for at in [middle(engine.spring, 0), Spot { x: 30, y: 40 }, Spot { x: 150, y: 40 }] {
    drag_pebbles(edit engine, second, [strayed, hand(0, at)])
  }

  expect engine.spring.pebbles[0].body.bumps(fingers[0].body, 1, 0)
  expect engine.spring.fingers == fingers and engine.spring.pebbles[1] == passed_over
}

// The first pebble is on the first crack, and in the hand.
fn plugged_bed() -> Engine {
  var engine = running_bed(3, 1, ticks: 3 * second)
  holder = hold_plug(edit engine, 0, 0)
  while vents(engine)[0].pressure < 50 { advance(edit engine, 1, usual_strength, [holder]) }
  engine
}

test "a plug that's pulled out in a pause opens its crack, which bursts only when the spring plays" {
  set_time_limit(3m)
  var engine = plugged_bed()
  drag_pebbles(edit engine, 10 * second, [hand(0, Spot { x: crack_x(0), y: 20 })])
  expect middle(engine.spring, 0).y == 20 and has_still_water_in_solids(engine)
  expect vents(engine)[0].mood != :plugged and vents(engine)[0].pressure == 50
  expect engine.spring.water.flow.total == 3000
  advance(edit engine, 1, usual_strength, [])
  expect engine.spring.water.flow.total > 3000
}

test "a throw goes on after a pause, unless the pebble was caught" {
  set_time_limit(3m)
  var engine = plugged_bed()
  while middle(engine.spring, 0).y > sand_top - 20 { advance(edit engine, 1, usual_strength, []) }
  (paused_at, is_caught) = (middle(engine.spring, 0), each(false, true))
  drag_pebbles(edit engine, second, if is_caught { [hand(0, paused_at)] } else { [] })
  drag_pebbles(edit engine, second, [])
  expect middle(engine.spring, 0) == paused_at
  advance(edit engine, 6, usual_strength, [])
  expect if is_caught {
    middle(engine.spring, 0).y >= paused_at.y
  } else {
    middle(engine.spring, 0).y < paused_at.y
  }
}

test "pauses in which no pebble moves change nothing, even if one is pressed or pulled in vain" {
  set_time_limit(3m)
  var paused = plugged_bed(), unpaused = plugged_bed()
  toss_pebble(edit paused)
  toss_pebble(edit unpaused)
  for round in 0..40 {
    // This goes on through the pop and the throw, with a finger down and a pebble sinking.
    touches = [over(2)]
    advance(edit paused, 7, usual_strength, touches)
    advance(edit unpaused, 7, usual_strength, touches)
    drag_pebbles(edit paused, 5, touches + [hand(3, middle(paused.spring, 3))])
    if round < 5 {
      drag_pebbles(edit paused, 5, touches + [hand(0, middle(paused.spring, 0).moved(0, 3))])
    }

    drag_pebbles(edit paused, 5, touches)
    expect paused.spring.pebbles == unpaused.spring.pebbles
  }

  expect paused.spring.pressures == unpaused.spring.pressures
    and middle(paused.spring, 0).y < sand_top
  expect changed_cells(paused.spring.bed, unpaused.spring.bed) == []
  expect trails(paused) == trails(unpaused)
  expect paint_sand(paused) == paint_sand(unpaused) and paint_floor(paused) == paint_floor(unpaused)
}

test "several rough hands in many pauses keep the three rules, and move only what they hold" {
  set_time_limit(3m)
  seed = each(0..4)
  var engine = start(2, seed), rng = random.new(seed), touches = List<Touch>()
  poured = census(engine)
  for id in 0..60 {
    touches.retain(_ => rng.chance(0.7))
    for edit touch in touches { touch.at = Spot { x: rng.below(128), y: rng.below(rows) } }
    if id < 11 { toss_pebble(edit engine) }
    anywhere = Spot { x: rng.below(128), y: rng.below(rows) }
    on_pebble = rng.choice(engine.spring.pebbles)?.body.center else anywhere
    touches.push(Touch { id, at: if rng.chance(0.7) { on_pebble } else { anywhere } })
    if rng.chance(0.5) {
      advance(edit engine, 15, rng.below(101), touches)
      continue
    }

    before = engine.spring
    drag_pebbles(edit engine, 15, touches)
    expect engine.spring.fingers == before.fingers and engine.spring.pressures == before.pressures
    for i, pebble in engine.spring.pebbles {
      expect pebble.held_by is not none or pebble.body == before.pebbles[i].body
    }

    expect has_solids_in_place(engine.spring) and has_still_water_in_solids(engine)
  }

  expect census(engine) == poured
}
