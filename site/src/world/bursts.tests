// Pressure and bursts, on the beds that the page starts with.
import ../engine { Engine, advance, census, hold_progress, start, vents }
import ../spring_helpers {
  has_still_water_in_solids, is_liquid, mood, moods, over, plume_height, pressures, running_bed,
  runs_until, second,
}
import ./finger { Touch }
import ./spring { usual_strength }
import ./terrain { crack_x, sand_top }

fn cover_until(edit engine: Engine, crack: Int, pressure: Int) {
  expect runs_until(
    edit engine,
    7 * second,
    [over(crack)],
    now => pressures(now)[crack] >= pressure,
  )
}

// The flow beyond the usual supply at Flow 50.
fn extra_flow(engine: Engine) -> Int {
  engine.spring.water.flow.total - 1000 * engine.spring.cracks
}

data Eruption { height: Int, extra_water: Int }

// Lets go, and watches for 2 seconds from when the vent is uncovered.
fn let_go(edit engine: Engine, crack: Int, strength: Strength = usual_strength) -> Eruption {
  expect runs_until(
    edit engine,
    second,
    [],
    now => mood(now, crack) != :covered,
    strength: strength,
  )
  var seen = Eruption { height: 0, extra_water: 0 }
  for _ in 0..2 * second {
    advance(edit engine, 1, strength, [])
    seen.height = max(seen.height, plume_height(engine, crack))
    seen.extra_water += extra_flow(engine)
    expect vents(engine).sum(vent => vent.share) == 100
  }

  expect pressures(engine)[crack] == 0
  seen
}

test "a covered vent's pressure is 50 after 3 seconds and 100 after 6, and no other has any" {
  set_time_limit(3m)
  var engine = running_bed(5, 1)
  expect runs_until(edit engine, second, [over(1)], now => mood(now, 1) == :covered)
  for due in [50, 100] {
    expect not runs_until(edit engine, 3 * second, [over(1)], now => extra_flow(now) != 0)
    expect pressures(engine) == [0, due, 0, 0, 0]
  }
}

test "pressure builds in proportion to the flow" {
  set_time_limit(3m)
  flow: Strength = each(25, 100)
  var engine = running_bed(3, 1)
  expect runs_until(edit engine, second, [over(1)], now => mood(now, 1) == :covered, strength: flow)
  advance(edit engine, 3 * second, flow, [over(1)])
  expect pressures(engine)[1] == flow
}

test "letting go erupts, higher for more pressure, and with water in proportion to it" {
  set_time_limit(3m)
  (cracks, seed) = each((3, 1), (5, 2))
  var heights = List<Int>()
  for pressure in [30, 60, 95] {
    var engine = running_bed(cracks, seed)
    poured = census(engine)
    cover_until(edit engine, 1, pressure)
    eruption = let_go(edit engine, 1)
    heights.push(eruption.height)

    // It builds by up to one more while the finger lifts.
    expect 10_800 * pressure <= eruption.extra_water <= 10_800 * (pressure + 2)
    expect census(engine) == poured
  }

  expect heights[0] + 5 < heights[1] and heights[1] < heights[2] and heights[2] >= 50
}

test "a sleeping vent that's covered for 5 seconds boils within 2 of being let go" {
  set_time_limit(3m)
  (cracks, seed) = each((3, 1), (5, 2))
  var engine = running_bed(cracks, seed)
  expect mood(engine, 0) == :asleep
  advance(edit engine, 5 * second, usual_strength, [over(0)])
  expect runs_until(edit engine, second, [], now => mood(now, 0) != :covered)
  expect runs_until(edit engine, 2 * second, [], now => mood(now, 0) == :boiling)
}

test "a full geyser is 50 cells high from a sleeping vent too, whatever the flow is by then" {
  set_time_limit(3m)
  var engine = running_bed(3, each(1, 2))
  cover_until(edit engine, 0, 98)
  expect let_go(edit engine, 0, strength: each(5, 50)).height >= 50
}

test "a tap on a sleeping vent gives a puff" {
  set_time_limit(3m)
  var engine = running_bed(5, 1)
  advance(edit engine, 1, usual_strength, [over(4)])
  expect runs_until(edit engine, second, [], now => mood(now, 4) == :covered)
  puff = let_go(edit engine, 4)
  expect puff.extra_water > 0 and 8 <= puff.height <= 25
}

test "at Flow 0 pressure neither builds nor is spent, and the vent erupts when the flow is back" {
  set_time_limit(3m)
  var engine = running_bed(3, 1)
  cover_until(edit engine, 1, 50)
  advance(edit engine, second, 0, [over(1)])
  advance(edit engine, 5 * second, 0, [])
  expect pressures(engine) == [0, 50, 0] and engine.spring.water.flow.total == 0

  // A burst that's under way stops with the flow too.
  advance(edit engine, second / 2, usual_strength, [])
  left = pressures(engine)
  expect 0 < left[1] < 50 and extra_flow(engine) > 0
  advance(edit engine, 1, 0, [])
  expect not runs_until(
    edit engine,
    2 * second,
    [],
    now => now.spring.water.flow.total > 0,
    strength: 0,
  )
  expect pressures(engine) == left
  expect runs_until(edit engine, 2 * second, [], now => pressures(now) == [0, 0, 0])
}

fn has_sleeper(engine: Engine) -> Bool {
  moods(engine.spring).any(found => found is :asleep | :waking)
}

// The second vent was held for 5 seconds, and let go 10 seconds ago.
fn bed_after_a_hold(seed: Int) -> Engine {
  var engine = running_bed(5, seed)
  advance(edit engine, 5 * second, usual_strength, [over(1)])
  advance(edit engine, 10 * second, usual_strength, [])
  engine
}

fn over_first_boiling(engine: Engine) -> Touch {
  over(moods(engine.spring).find(:boiling) else panic("some vent boils"))
}

test "if the first hold leaves a vent to wake, a second breaks through too, or leaves none" {
  set_time_limit(6m)
  var engine = bed_after_a_hold(each(1, 2, 3, 5, 6, 7, 8, 9))
  expect has_sleeper(engine)
  press = over_first_boiling(engine)
  expect runs_until(edit engine, 9 * second, [press], now => {
    hold_progress(now) == :broken_through or not has_sleeper(now)
  })
}

test "if the first hold wakes every vent, a second finds none left to wake" {
  set_time_limit(3m)
  var engine = bed_after_a_hold(4)
  expect not has_sleeper(engine)
  press = over_first_boiling(engine)
  expect runs_until(edit engine, second, [press], now => hold_progress(now) == :waiting)
  expect not has_sleeper(engine)
}

test "a burst under a finger wakes a vent that the supply alone doesn't, and stays covered" {
  set_time_limit(3m)
  var engine = running_bed(5, 1)
  cover_until(edit engine, 0, 100)
  expect moods(engine.spring) == [:covered, :boiling, :asleep, :boiling, :asleep]
  expect runs_until(edit engine, second, [over(0)], now => mood(now, 2) == :boiling)
  expect hold_progress(engine) == :broken_through
  expect mood(engine, 0) == :covered and vents(engine)[0].share <= 2
  expect runs_until(edit engine, 2 * second, [over(0)], now => pressures(now) == [0, 0, 0, 0, 0])
}

test "a burst under the fourth vent wakes the fifth, which is nearer than the third" {
  set_time_limit(3m)
  var engine = start(5, each(1..=3))
  advance(edit engine, 6 * second, 30, [])
  expect runs_until(
    edit engine,
    11 * second,
    [over(3)],
    now => pressures(now)[3] == 100,
    strength: 30,
  )
  expect mood(engine, 2) == :asleep and mood(engine, 4) == :asleep
  expect runs_until(
    edit engine,
    2 * second,
    [over(3)],
    now => mood(now, 4) == :boiling,
    strength: 30,
  )
  expect not runs_until(
    edit engine,
    2 * second,
    [over(3)],
    now => mood(now, 2) != :asleep,
    strength: 30,
  )
}

test "a burst under the third vent passes its boiling neighbors, and wakes the nearer end vent" {
  set_time_limit(3m)
  var engine = running_bed(5, each(1..=3))
  cover_until(edit engine, 2, 100)
  expect moods(engine.spring) == [:asleep, :boiling, :covered, :boiling, :asleep]

  // The first is 116 cells away, and the fifth is 124.
  advance(edit engine, 3 * second / 2, usual_strength, [over(2)])
  expect moods(engine.spring) == [:boiling, :boiling, :covered, :boiling, :asleep]
}

test "with every vent covered, the sand boils round a finger and it sinks in, again and again" {
  set_time_limit(3m)
  var engine = running_bed(3, each(1, 2, 3))
  touches = [over(0), over(1), over(2)]
  poured = census(engine)
  advance(edit engine, 5 * second, usual_strength, touches)
  (x, rested_at) = (crack_x(2), engine.spring.fingers[2].body.bottom())
  expect rested_at < sand_top + 5
    and not is_liquid(engine, x, 12)
    and not is_liquid(engine, x + 14, 4)

  var has_boiled = false
  for _ in 0..4 * second {
    advance(edit engine, 1, usual_strength, touches)
    has_boiled = has_boiled or (is_liquid(engine, x, 12) and is_liquid(engine, x + 14, 4))
    expect moods(engine.spring) == [:covered, :covered, :covered]
      and has_still_water_in_solids(engine)
  }

  expect has_boiled and engine.spring.fingers[2].body.bottom() > rested_at + 10
  expect runs_until(edit engine, 7 * second, touches, now => pressures(now)[2] == 100)
  expect not is_liquid(engine, x, 44)
  expect runs_until(edit engine, 2 * second, touches, now => pressures(now)[2] == 0)
  expect census(engine) == poured
}
