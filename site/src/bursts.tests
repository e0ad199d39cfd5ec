// Pressure and bursts, on the beds that the page starts with.
import ./engine { Engine, advance, census, hold_progress, start, vents }
import ./rules/bed { Spot }
import ./spring_helpers {
  Watch, has_solids_in_place, has_still_water_in_solids, hold_plug, middle, mood, moods, over,
  pressures, run, running_bed, runs_until, second,
}
import ./world/body { Body }
import ./world/finger { Touch }
import ./world/spring { Spring, Strength, usual_strength }
import ./world/terrain { crack_x, sand_top }

fn cover_until(edit engine: Engine, crack: Int, pressure: Int) {
  expect runs_until(
    edit engine,
    7 * second,
    [over(crack)],
    now => pressures(now)[crack] >= pressure,
  )
}

// The flow beyond the usual supply at Flow 50.
fn extra_flow(engine: Engine) -> Int {
  engine.spring.water.flow.total - 1000 * engine.spring.cracks
}

// How far above the laid level the 20 highest grains over a crack all are.
fn plume_height(engine: Engine, crack: Int) -> Int {
  var grains = 0
  for y in 0..sand_top {
    for x in crack_x(crack) - 26..crack_x(crack) + 26 {
      if engine.spring.bed.grain(Spot { x, y }) is not none { grains += 1 }
    }

    if grains >= 20 { return sand_top - y }
  }

  0
}

data Eruption { height: Int, extra_water: Int }

// Lets go, and watches for 2 seconds from when the vent is uncovered.
fn let_go(edit engine: Engine, crack: Int, strength: Strength = usual_strength) -> Eruption {
  expect runs_until(
    edit engine,
    second,
    [],
    now => mood(now, crack) != :covered,
    strength: strength,
  )
  var seen = Eruption { height: 0, extra_water: 0 }
  for _ in 0..2 * second {
    advance(edit engine, 1, strength, [])
    seen.height = max(seen.height, plume_height(engine, crack))
    seen.extra_water += extra_flow(engine)
    expect vents(engine).sum(vent => vent.share) == 100
  }

  expect pressures(engine)[crack] == 0
  seen
}

test "a covered vent's pressure is 50 after 3 seconds and 100 after 6, and no other has any" {
  set_time_limit(3m)
  var engine = running_bed(5, 1)
  expect runs_until(edit engine, second, [over(1)], now => mood(now, 1) == :covered)
  for due in [50, 100] {
    expect not runs_until(edit engine, 3 * second, [over(1)], now => extra_flow(now) != 0)
    expect pressures(engine) == [0, due, 0, 0, 0]
  }
}

test "pressure builds in proportion to the flow" {
  set_time_limit(3m)
  flow: Strength = each(25, 100)
  var engine = running_bed(3, 1)
  expect runs_until(edit engine, second, [over(1)], now => mood(now, 1) == :covered, strength: flow)
  advance(edit engine, 3 * second, flow, [over(1)])
  expect pressures(engine)[1] == flow
}

test "letting go erupts, higher for more pressure, and with water in proportion to it" {
  set_time_limit(3m)
  (cracks, seed) = each((3, 1), (5, 2))
  var heights = List<Int>()
  for pressure in [30, 60, 95] {
    var engine = running_bed(cracks, seed)
    poured = census(engine)
    cover_until(edit engine, 1, pressure)
    eruption = let_go(edit engine, 1)
    heights.push(eruption.height)

    // It builds by up to one more while the finger lifts.
    expect 10_800 * pressure <= eruption.extra_water <= 10_800 * (pressure + 2)
    expect census(engine) == poured
  }

  expect heights[0] + 5 < heights[1] and heights[1] < heights[2] and heights[2] >= 50
}

test "a sleeping vent that's covered for 5 seconds boils within 2 of being let go" {
  set_time_limit(3m)
  (cracks, seed) = each((3, 1), (5, 2))
  var engine = running_bed(cracks, seed)
  expect mood(engine, 0) == :asleep
  advance(edit engine, 5 * second, usual_strength, [over(0)])
  expect runs_until(edit engine, second, [], now => mood(now, 0) != :covered)
  expect runs_until(edit engine, 2 * second, [], now => mood(now, 0) == :boiling)
}

test "a full geyser is 50 cells high from a sleeping vent too, whatever the flow is by then" {
  set_time_limit(3m)
  var engine = running_bed(3, each(1, 2))
  cover_until(edit engine, 0, 98)
  expect let_go(edit engine, 0, strength: each(5, 50)).height >= 50
}

test "a tap on a sleeping vent gives a puff" {
  set_time_limit(3m)
  var engine = running_bed(5, 1)
  advance(edit engine, 1, usual_strength, [over(4)])
  expect runs_until(edit engine, second, [], now => mood(now, 4) == :covered)
  puff = let_go(edit engine, 4)
  expect puff.extra_water > 0 and 8 <= puff.height <= 25
}

test "at Flow 0 pressure neither builds nor is spent, and the vent erupts when the flow is back" {
  set_time_limit(3m)
  var engine = running_bed(3, 1)
  cover_until(edit engine, 1, 50)
  advance(edit engine, second, 0, [over(1)])
  advance(edit engine, 5 * second, 0, [])
  expect pressures(engine) == [0, 50, 0] and engine.spring.water.flow.total == 0

  // A burst that's under way stops with the flow too.
  advance(edit engine, second / 2, usual_strength, [])
  left = pressures(engine)
  expect 0 < left[1] < 50 and extra_flow(engine) > 0
  advance(edit engine, 1, 0, [])
  expect not runs_until(
    edit engine,
    2 * second,
    [],
    now => now.spring.water.flow.total > 0,
    strength: 0,
  )
  expect pressures(engine) == left
  expect runs_until(edit engine, 2 * second, [], now => pressures(now) == [0, 0, 0])
}

fn has_sleeper(engine: Engine) -> Bool {
  moods(engine.spring).any(found => found is :asleep | :waking)
}

// The second vent was held for 5 seconds, and let go 10 seconds ago.
fn bed_after_a_hold(seed: Int) -> Engine {
  var engine = running_bed(5, seed)
  advance(edit engine, 5 * second, usual_strength, [over(1)])
  advance(edit engine, 10 * second, usual_strength, [])
  engine
}

fn over_first_boiling(engine: Engine) -> Touch {
  over(moods(engine.spring).find(:boiling) else panic("some vent boils"))
}

test "if the first hold leaves a vent to wake, a second breaks through too, or leaves none" {
  set_time_limit(6m)
  var engine = bed_after_a_hold(each(1, 2, 3, 5, 6, 7, 8, 9))
  expect has_sleeper(engine)
  press = over_first_boiling(engine)
  expect runs_until(edit engine, 9 * second, [press], now => {
    hold_progress(now) == :broken_through or not has_sleeper(now)
  })
}

test "if the first hold wakes every vent, a second finds none left to wake" {
  set_time_limit(3m)
  var engine = bed_after_a_hold(4)
  expect not has_sleeper(engine)
  press = over_first_boiling(engine)
  expect runs_until(edit engine, second, [press], now => hold_progress(now) == :waiting)
  expect not has_sleeper(engine)
}

test "a burst under a finger wakes a vent that the supply alone doesn't, and stays covered" {
  set_time_limit(3m)
  var engine = running_bed(5, 1)
  cover_until(edit engine, 0, 100)
  expect moods(engine.spring) == [:covered, :boiling, :asleep, :boiling, :asleep]
  expect runs_until(edit engine, second, [over(0)], now => mood(now, 2) == :boiling)
  expect hold_progress(engine) == :broken_through
  expect mood(engine, 0) == :covered and vents(engine)[0].share <= 2
  expect runs_until(edit engine, 2 * second, [over(0)], now => pressures(now) == [0, 0, 0, 0, 0])
}

test "a burst under the fourth vent wakes the fifth, which is nearer than the third" {
  set_time_limit(3m)
  var engine = start(5, each(1..=3))
  advance(edit engine, 6 * second, 30, [])
  expect runs_until(
    edit engine,
    11 * second,
    [over(3)],
    now => pressures(now)[3] == 100,
    strength: 30,
  )
  expect mood(engine, 2) == :asleep and mood(engine, 4) == :asleep
  expect runs_until(
    edit engine,
    2 * second,
    [over(3)],
    now => mood(now, 4) == :boiling,
    strength: 30,
  )
  expect not runs_until(
    edit engine,
    2 * second,
    [over(3)],
    now => mood(now, 2) != :asleep,
    strength: 30,
  )
}

// Whether the sand is liquid `depth` cells below the level that it was laid to.
fn is_liquid(engine: Engine, x: Int, depth: Int) -> Bool {
  engine.spring.water.is_loose(Spot { x, y: sand_top + depth })
}

test "with every vent covered, the sand boils round a finger and it sinks in, again and again" {
  set_time_limit(3m)
  var engine = running_bed(3, each(1, 2, 3))
  touches = [over(0), over(1), over(2)]
  poured = census(engine)
  advance(edit engine, 5 * second, usual_strength, touches)
  (x, rested_at) = (crack_x(2), engine.spring.fingers[2].body.bottom())
  expect rested_at < sand_top + 5
    and not is_liquid(engine, x, 12)
    and not is_liquid(engine, x + 14, 4)

  var has_boiled = false
  for _ in 0..4 * second {
    advance(edit engine, 1, usual_strength, touches)
    has_boiled = has_boiled or (is_liquid(engine, x, 12) and is_liquid(engine, x + 14, 4))
    expect moods(engine.spring) == [:covered, :covered, :covered]
      and has_still_water_in_solids(engine)
  }

  expect has_boiled and engine.spring.fingers[2].body.bottom() > rested_at + 10
  expect runs_until(edit engine, 7 * second, touches, now => pressures(now)[2] == 100)
  expect not is_liquid(engine, x, 44)
  expect runs_until(edit engine, 2 * second, touches, now => pressures(now)[2] == 0)
  expect census(engine) == poured
}

fn pebbles_in_bed(spring: Spring) -> Int {
  spring.pebbles.count(pebble => {
    Body { center, half_width, half_height, .. } = pebble.body
    [-1, 1].all(way => spring.bed.has(center.moved(way * half_width, way * half_height)))
  })
}

test "five dropped pebbles plug no crack for over 20 seconds, and all stay in the bed" {
  set_time_limit(10m)
  var spring = copy running_bed(3, each(1..=8)).spring
  var watch = Watch {}
  for seconds in [8, 8, 8, 8, 60] {
    spring.toss_pebble()
    watch.play(edit spring, seconds * second)
  }

  expect 6 * second <= watch.longest_plug <= 20 * second
  expect pebbles_in_bed(spring) == 8 and has_solids_in_place(spring)
}

test "a plug is popped from under a heap of pebbles" {
  set_time_limit(6m)
  var spring = copy running_bed(3, each(1, 2)).spring
  var watch = Watch {}
  poured = spring.bed.census()
  for _ in 0..9 {
    spring.toss_pebble()
    run(edit spring, second / 3)
  }

  watch.play(edit spring, 30 * second)
  expect 6 * second <= watch.longest_plug <= 7 * second
  expect pebbles_in_bed(spring) == 12 and has_solids_in_place(spring)
  expect spring.bed.census() == poured
}

test "a plug that's held keeps its crack at 100, and is thrown clear when it's let go" {
  set_time_limit(3m)
  crack = each(0, 1)
  var engine = running_bed(3, each(1, 2))
  holder = hold_plug(edit engine, 0, crack)
  expect runs_until(edit engine, 9 * second, [holder], now => pressures(now)[crack] == 100)
  plug = middle(engine.spring, 0)
  expect not runs_until(edit engine, 9 * second, [holder], now => pressures(now)[crack] != 100)
  expect middle(engine.spring, 0) == plug

  var highest = plug.y
  expect runs_until(edit engine, 2 * second, [], now => {
    highest = min(highest, now.spring.pebbles[0].body.bottom())
    pressures(now)[crack] == 0
  })

  expect highest < sand_top - 20
  advance(edit engine, 2 * second, usual_strength, [])
  landed = engine.spring.pebbles[0].body
  expect (landed.center.x - crack_x(crack)).abs() > 20 and landed.bottom() > sand_top - 20
  expect mood(engine, crack) != :plugged
}

test "a thrown pebble turns back from a finger, and passes through nothing" {
  set_time_limit(3m)
  var engine = running_bed(3, 1)
  holder = hold_plug(edit engine, 0, 1)
  side = if middle(engine.spring, 0).x < crack_x(1) { -1 } else { 1 }
  finger = Touch { id: 1, at: Spot { x: crack_x(1) + side * 26, y: 60 } }
  expect runs_until(edit engine, 9 * second, [holder, finger], now => pressures(now)[1] == 100)
  expect not runs_until(
    edit engine,
    2 * second,
    [finger],
    now => not has_solids_in_place(now.spring),
  )
  expect (middle(engine.spring, 0).x - crack_x(1)) * side < -20
}

test "a plug under a finger is only shifted, and the sand boils round the finger" {
  set_time_limit(3m)
  var engine = running_bed(3, 1)
  holder = hold_plug(edit engine, 0, 1)
  advance(edit engine, 2 * second, usual_strength, [holder])
  touches = [over(0), over(1), over(2)]
  expect runs_until(edit engine, 7 * second, touches, now => pressures(now)[1] == 100)
  var has_boiled = false
  expect runs_until(edit engine, 2 * second, touches, now => {
    has_boiled = has_boiled or (is_liquid(now, crack_x(1) - 16, 14) and vents(now)[1].share > 30)
    expect middle(now.spring, 0).y > sand_top + 30
    pressures(now)[1] == 0
  })

  expect has_boiled
}

test "a pebble that falls into a geyser doesn't stifle it" {
  set_time_limit(3m)
  var engine = running_bed(3, 1)
  holder = hold_plug(edit engine, 0, 1)
  expect runs_until(edit engine, 9 * second, [holder], now => pressures(now)[1] == 100)

  // It's lifted just off the crack, and dropped again.
  lifted = Touch { ..holder, at: middle(engine.spring, 0).moved(0, -10) }
  expect runs_until(edit engine, 3 * second, [lifted], now => pressures(now)[1] < 100)
  var plugged_ticks = 0
  expect runs_until(edit engine, 2 * second, [], now => {
    plugged_ticks += Int(mood(now, 1) == :plugged)
    pressures(now)[1] < 10
  })

  expect 0 < plugged_ticks < 20 and plume_height(engine, 1) > 30
}
