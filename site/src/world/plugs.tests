// Pebbles that plug a crack: how they stop the water, and how the spring gets them off.
import ../engine { advance, start, vents }
import ../rules/bed { Bed, Spot, rows }
import ../rules/gap { sure_gap }
import ../spring_helpers {
  Watch, crowded_spring, hand, has_solids_in_place, hold_plug, is_liquid, middle, mood, over,
  plume_height, pressures, put, run, running_bed, runs_until, second, touch_at,
}
import ./body { Body }
import ./finger { Touch }
import ./spring { Spring, usual_strength }
import ./vent { Vent }

fn has_room_for_square(bed: Bed, corner: Spot, side: Int) -> Bool {
  for dx in 0..side {
    for dy in 0..side {
      if bed.is_solid(corner.moved(dx, dy)) { return false }
    }
  }

  true
}

// Whether a square can slide from the foot of a crack to the top of the bed. This is a flood fill
// by cells, which knows nothing of patches.
fn can_rise(bed: Bed, crack: Int, side: Int) -> Bool {
  var seen = Set<Spot>()
  var waiting = List.filled_by(16, i => Spot { x: crack_x(crack) - 8 + i, y: rows - side })
  while waiting.pop() is some(corner) {
    if seen.has(corner) or not has_room_for_square(bed, corner, side) { continue }
    if corner.y == 0 { return true }
    seen.add(corner)
    for (dx, dy) in [(0, 1), (-1, 0), (1, 0), (0, -1)] { waiting.push(corner.moved(dx, dy)) }
  }

  false
}

fn cracks_open_to(spring: Spring, side: Int) -> List<Bool> {
  List.filled_by(spring.cracks, crack => can_rise(spring.bed, crack, side))
}

// Otherwise the claim about a wide way up would say nothing of a real bed.
expect cracks_open_to(start(5, 1).spring, sure_gap) == [true, true, true, true, true]

test "as dropped pebbles sink, the whole supply flows whenever a wide way up is open" {
  set_time_limit(3m)
  var spring = copy running_bed(3, 2, ticks: 5 * second).spring
  for _ in 0..5 {
    spring.toss_pebble()
    for _ in 0..6 {
      run(edit spring, second)
      if cracks_open_to(spring, sure_gap).has(true) {
        expect spring.water.flow.total == 3000 + spring.water.forces.jets.sum(jet => jet.flow)
      }
    }
  }
}

test "pebbles that leave only narrow chinks stop the spring, and it runs again when one is lifted" {
  set_time_limit(3m)
  var spring = copy running_bed(3, 2, ticks: 5 * second).spring

  // Each pebble is dragged down to a crack, and held just short of the rock.
  for row in [40, 136] {
    for i in 0..3 { put(edit spring, i, [Spot { x: crack_x(i), y: row }]) }
  }

  var hands = List.filled_by(3, i => hand(i, middle(spring, i)))
  run(edit spring, 7 * second, touches: hands)
  expect spring.vents() == List.filled(3, Vent { mood: :plugged, share: 0, pressure: 100 })
  expect cracks_open_to(spring, 1) == [true, true, true]
  expect cracks_open_to(spring, sure_gap) == [false, false, false]

  hands[0].at.y = 10
  run(edit spring, 7 * second, touches: hands)
  expect cracks_open_to(spring, sure_gap).has(true) and spring.water.flow.total == 3000
}

// A spring whose only crack has just been plugged.
fn plugged_spring() -> Spring {
  var spring = Spring(1, 1)
  spring.drop_pebble(crack_x(0))
  while spring.vents()[0].pressure < 10 { spring.tick(80) }
  spring
}

test "a pebble that's held on the only crack stops the spring until it's lifted off" {
  set_time_limit(2m)
  var spring = plugged_spring()
  x = crack_x(0)
  run(edit spring, 8 * second, strength: 80, touches: [Touch { id: 1, at: middle(spring, 0) }])
  expect spring.vents() == [Vent { mood: :plugged, share: 0, pressure: 100 }]
  run(edit spring, 8 * second, strength: 80, touches: [touch_at(x, 10)])
  expect spring.vents() == [Vent { mood: :boiling, share: 100 }]
}

test "a burst with no way up waits for one, and shifts its plug as soon as nobody holds that" {
  set_time_limit(2m)
  var spring = plugged_spring()
  seat = middle(spring, 0)
  run(edit spring, 2 * second, touches: [Touch { id: 1, at: seat }])
  while spring.water.flow.total == 0 { spring.tick(50, [Touch { id: 1, at: seat.moved(0, -8) }]) }
  spring.tick(50, [Touch { id: 1, at: seat.moved(0, -8) }])
  while spring.water.flow.total > 0 { spring.tick(50, [Touch { id: 1, at: seat }]) }
  left = spring.pressures[0].stored
  run(edit spring, 3 * second, touches: [Touch { id: 1, at: seat }])
  expect 0 < left and spring.pressures[0].stored == left and spring.water.flow.total == 0

  var water = 0
  for _ in 0..3 * second {
    spring.tick(50)
    water += max(spring.water.flow.total - 1000, 0)
    if spring.pressures[0].stored == 0 { break }
  }

  expect water == left * 60 and middle(spring, 0).y > sand_top + 30
}

test "a plug keeps its pressure while the flow is turned off and on" {
  set_time_limit(2m)
  var spring = plugged_spring()
  before = spring.pressures[0].stored
  for _ in 0..each(8..12) { spring.tick(0) }
  expect spring.pressures[0].stored == before
  run(edit spring, second)
  expect before + 55 * 50 <= spring.pressures[0].stored <= before + 60 * 50
}

test "a plug that's held keeps its crack at 100, and is thrown clear when it's let go" {
  set_time_limit(3m)
  crack = each(0, 1)
  var engine = running_bed(3, each(1, 2))
  holder = hold_plug(edit engine, 0, crack)
  expect runs_until(edit engine, 9 * second, [holder], now => pressures(now)[crack] == 100)
  plug = middle(engine.spring, 0)
  expect not runs_until(edit engine, 9 * second, [holder], now => pressures(now)[crack] != 100)
  expect middle(engine.spring, 0) == plug

  var highest = plug.y
  expect runs_until(edit engine, 2 * second, [], now => {
    highest = min(highest, now.spring.pebbles[0].body.bottom())
    pressures(now)[crack] == 0
  })

  expect highest < sand_top - 20
  advance(edit engine, 2 * second, usual_strength, [])
  landed = engine.spring.pebbles[0].body
  expect (landed.center.x - crack_x(crack)).abs() > 20 and landed.bottom() > sand_top - 20
  expect mood(engine, crack) != :plugged
}

test "a thrown pebble turns back from a finger, and passes through nothing" {
  set_time_limit(3m)
  var engine = running_bed(3, 1)
  holder = hold_plug(edit engine, 0, 1)
  side = if middle(engine.spring, 0).x < crack_x(1) { -1 } else { 1 }
  finger = Touch { id: 1, at: Spot { x: crack_x(1) + side * 26, y: 60 } }
  expect runs_until(edit engine, 9 * second, [holder, finger], now => pressures(now)[1] == 100)
  expect not runs_until(
    edit engine,
    2 * second,
    [finger],
    now => not has_solids_in_place(now.spring),
  )
  expect (middle(engine.spring, 0).x - crack_x(1)) * side < -20
}

test "a plug that's thrown at the wall falls once it has stopped rising" {
  set_time_limit(10m)
  var spring = copy running_bed(3, each(1..=10), ticks: 5 * second).spring
  put(edit spring, 1, [Spot { x: middle(spring, 1).x, y: 50 }, Spot { x: 60, y: 50 }])
  put(edit spring, 2, [Spot { x: 186, y: 50 }, Spot { x: 157, y: 50 }, Spot { x: 157, y: 159 }])
  expect spring.vents()[2].mood == :plugged

  var watch = Watch {}, highest = 159
  for _ in 0..12 * second {
    watch.play(edit spring, 1)
    highest = min(highest, middle(spring, 2).y)
  }

  expect highest < 60 and watch.longest_hang <= second / 2
}

test "a plug under a finger is only shifted, and the sand boils round the finger" {
  set_time_limit(3m)
  var engine = running_bed(3, 1)
  holder = hold_plug(edit engine, 0, 1)
  advance(edit engine, 2 * second, usual_strength, [holder])
  touches = [over(0), over(1), over(2)]
  expect runs_until(edit engine, 7 * second, touches, now => pressures(now)[1] == 100)
  var has_boiled = false
  expect runs_until(edit engine, 2 * second, touches, now => {
    has_boiled = has_boiled or (is_liquid(now, crack_x(1) - 16, 14) and vents(now)[1].share > 30)
    expect middle(now.spring, 0).y > sand_top + 30
    pressures(now)[1] == 0
  })

  expect has_boiled
}

test "a pebble that falls into a geyser doesn't stifle it" {
  set_time_limit(3m)
  var engine = running_bed(3, 1)
  holder = hold_plug(edit engine, 0, 1)
  expect runs_until(edit engine, 9 * second, [holder], now => pressures(now)[1] == 100)

  // It's lifted just off the crack, and dropped again.
  lifted = Touch { ..holder, at: middle(engine.spring, 0).moved(0, -10) }
  expect runs_until(edit engine, 3 * second, [lifted], now => pressures(now)[1] < 100)
  var plugged_ticks = 0
  expect runs_until(edit engine, 2 * second, [], now => {
    plugged_ticks += Int(mood(now, 1) == :plugged)
    pressures(now)[1] < 10
  })

  expect 0 < plugged_ticks < 20 and plume_height(engine, 1) > 30
}

fn pebbles_in_bed(spring: Spring) -> Int {
  spring.pebbles.count(pebble => {
    Body { center, half_width, half_height, .. } = pebble.body
    [-1, 1].all(way => spring.bed.has(center.moved(way * half_width, way * half_height)))
  })
}

test "five dropped pebbles plug no crack for over 20 seconds, and all stay in the bed" {
  set_time_limit(10m)
  var spring = copy running_bed(3, each(1..=8)).spring
  var watch = Watch {}
  for seconds in [8, 8, 8, 8, 60] {
    spring.toss_pebble()
    watch.play(edit spring, seconds * second)
  }

  expect 6 * second <= watch.longest_plug <= 20 * second
  expect pebbles_in_bed(spring) == 8 and has_solids_in_place(spring)
}

test "a plug is popped from under a heap of pebbles" {
  set_time_limit(6m)
  var spring = copy running_bed(3, each(1, 2)).spring
  var watch = Watch {}
  poured = spring.bed.census()
  for _ in 0..9 {
    spring.toss_pebble()
    run(edit spring, second / 3)
  }

  watch.play(edit spring, 30 * second)
  expect 6 * second <= watch.longest_plug <= 7 * second
  expect pebbles_in_bed(spring) == 12 and has_solids_in_place(spring)
  expect spring.bed.census() == poured
}

test "a row of pebbles right across the sand plugs no crack for over 20 seconds" {
  set_time_limit(20m)
  var spring = copy running_bed(3, each(1..=8), ticks: each(0, 8) * second).spring
  run(edit spring, 3 * second, strength: 0)
  for i, x in [24, 136, 184] {
    put(edit spring, i, [Spot { x: middle(spring, i).x, y: 60 }, Spot { x, y: 60 }])
  }

  for x in [8, 40, 56, 72, 88, 104, 120, 152, 168] { spring.drop_pebble(x) }
  run(edit spring, 3 * second, strength: 0)
  var watch = Watch {}
  watch.play(edit spring, 40 * second)
  expect watch.longest_plug <= 20 * second and watch.longest_hang <= second / 2
}

test "however the pebbles lie, no crack stays plugged for over 20 seconds, and no pebble hangs" {
  set_time_limit(20m)
  seed = each(1..=40)
  var spring = crowded_spring(seed)
  var watch = Watch {}
  watch.play(edit spring, 27 * second, strength: if seed % 4 == 3 { 100 } else { 50 })
  expect watch.longest_plug <= 20 * second and watch.longest_hang <= second / 2
}
