// Which pebble a press picks up, and how a hand pulls it.
import random
import ../engine { advance, toss_pebble }
import ../spring_helpers {
  hand, has_landed, lay, middle, put, run, running_bed, runs_until, second, touch_at,
}
import ./spring { Spring, usual_strength }
import ./terrain { crack_x, sand_top }
import ./wedge_helpers { for_each_wedged }

fn pebble_at(x: Int) -> Pebble {
  Pebble {
    body: Body { kind: :pebble, center: Spot { x, y: 50 }, half_width: 5, half_height: 4 },
    look: 0,
  }
}

// For each column from 12 to 43, the pebble that a press level with their middles would pick up.
fn picks(pebbles: [Pebble]) -> Text {
  List
    .filled_by(32, i => picked_at(pebbles, Spot { x: 12 + i, y: 50 }).map(n => "{n}") else ".")
    .join("")
}

test "a press takes the nearest free pebble within 3 cells, whichever was dropped first" {
  (left, right) = (pebble_at(21), pebble_at(34))
  expect picks([left, right]) == ".000000000000000111111111111111."
  expect picks([right, left]) == ".111111111111111000000000000000."
  expect picks([Pebble { ..left, held_by: 1 }, right]) == "..............11111111111111111."
}

test "a press on the edge of a pebble picks up that one, and not its neighbor" {
  var spring = Spring(1, 1)
  spring.drop_pebble(20)
  spring.drop_pebble(34)
  run(edit spring, 4 * second, strength: 0)
  pressed = spring.pebbles[1].body
  edge = pressed.center.moved(-pressed.half_width, 0)
  expect pressed.covers(edge)
  spring.tick(0, [Touch { id: 1, at: edge }])
  expect spring.pebbles.map(pebble => pebble.held_by is not none) == [false, true]
}

test "a touch on a pebble carries it, and it falls where it's let go" {
  var spring = Spring(1, 1)
  spring.drop_pebble(12)
  run(edit spring, 3 * second, strength: 0)
  spring.tick(0, [touch_at(12, middle(spring, 0).y)])
  run(edit spring, second, strength: 0, touches: [touch_at(50, 20)])
  expect spring.fingers.is_empty() and middle(spring, 0) == Spot { x: 50, y: 20 }
  run(edit spring, 2 * second, strength: 0)
  expect (spring.pebbles[0].body.bottom() - sand_top).abs() <= 4
}

test "a pebble that's caught above the picture can't be dragged out past the wall" {
  var spring = Spring(1, 1)
  spring.tick(0, [touch_at(53, 80)])
  spring.drop_pebble(53)
  spring.tick(0, [touch_at(53, 80), touch_at(53, 0, id: 2)])
  expect spring.pebbles[0].held_by == 2
  run(edit spring, second, strength: 0, touches: [touch_at(53, 80), touch_at(63, 0, id: 2)])
  run(edit spring, 4 * second, strength: 0)
  expect has_landed(spring, spring.pebbles[0].body)
}

test "a press of one tick ends a pebble's throw, and it comes straight down" {
  set_time_limit(3m)
  var engine = running_bed(3, each(1..=3), ticks: 5 * second)
  toss_pebble(edit engine)
  expect runs_until(edit engine, 30 * second, [], now => {
    now.spring.pebbles[3].flight is not none and middle(now.spring, 3).y < 66
  })

  caught_at = middle(engine.spring, 3)
  advance(edit engine, 1, usual_strength, [hand(3, caught_at)])
  for _ in 0..second {
    advance(edit engine, 1, usual_strength, [])
    Spot { x, y } = middle(engine.spring, 3)
    expect x == caught_at.x and y >= caught_at.y
  }

  expect middle(engine.spring, 3).y > caught_at.y
}

test "a hand pulls a pebble of any size up from anywhere that it can be wedged, in every crack" {
  set_time_limit(6m)
  for_each_wedged(crack_x(each(0..5)), (wedged, water, place) => {
    // The hand may have taken it by its edge.
    for aside in [-8, -1, 0, 1, 8] {
      var bed = copy wedged
      var stone = copy place
      var rng = random.new(1)
      goal = Spot { x: place.center.x + aside, y: 120 }
      for _ in 0..10 { stone.pull_toward(goal, edit bed, [], water, edit rng) }
      expect stone.center == goal
    }
  })
}

// Whether a pebble that's pulled straight up reaches row 30 within 10 seconds, both in a pause and
// in play.
fn comes_out(spring: Spring, pebble: Int) -> Bool {
  goal = Spot { x: middle(spring, pebble).x, y: 30 }
  [true, false].all(is_paused => {
    var pulled = copy spring
    for step in 0..10 * second {
      touches = [hand(pebble, if step == 0 { middle(pulled, pebble) } else { goal })]
      if is_paused { pulled.drag_pebbles(touches) } else { pulled.tick(usual_strength, touches) }
      if middle(pulled, pebble) == goal { break }
    }

    middle(pulled, pebble) == goal
  })
}

test "a pebble of 11 cells by 7 at (96, 147) comes out when it's pulled straight up" {
  set_time_limit(3m)
  var spring = Spring(3, 5)
  lay(edit spring, [Spot { x: 95, y: 140 }])
  put(edit spring, 0, [Spot { x: 95, y: 145 }, Spot { x: 96, y: 147 }])
  sunken = spring.pebbles[0].body
  expect (sunken.half_width, sunken.half_height, sunken.center) == (5, 3, Spot { x: 96, y: 147 })
  expect comes_out(spring, 0)
}

test "a dropped pebble that has plugged its crack comes out when it's pulled straight up" {
  set_time_limit(20m)
  var spring = copy running_bed(3, each(1..=30), ticks: 5 * second).spring
  spring.toss_pebble()
  while spring.vents()[1].pressure < 70 and spring.ticks < 30 * second {
    spring.tick(usual_strength)
  }

  expect middle(spring, 3).y > 120 and comes_out(spring, 3)
}
