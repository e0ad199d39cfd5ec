// Turns the time between frames into ticks of the spring, or in a pause into steps of the hands.
import ./world/spring { ticks_a_second }

// A device that can't keep up gets a slower spring, and not longer and longer frames.
const most_ticks_a_frame = 4

// The hands keep a pace of their own in a pause, so that the spring's is left as it was.
pub type Pace { ticks_owed: F64 = 0.0, steps_owed: F64 = 0.0 }

pub fn Pace.new() -> Pace { Pace {} }

pub fn Pace.ticks_for_frame(edit self, milliseconds: F64, is_paused: Bool) -> Int {
  // A paused spring stands still, and has nothing to catch up on afterward.
  claim if is_paused { result == 0 and identical(self, old self) }

  if is_paused { 0 } else { collect_due(edit @ticks_owed, milliseconds) }
}

pub fn Pace.steps_for_frame(edit self, milliseconds: F64, is_paused: Bool) -> Int {
  claim if not is_paused { result == 0 and identical(self, old self) }
  claim identical(@ticks_owed, old @ticks_owed)

  if is_paused { collect_due(edit @steps_owed, milliseconds) } else { 0 }
}

// Adds a frame's time to what's owed, and takes out the nearest whole number.
fn collect_due(edit owed: F64, milliseconds: F64) -> Int {
  owed += milliseconds * F64(ticks_a_second) / 1000.0
  due = owed.round()
  owed -= due
  due.to_int_clamped(0, most_ticks_a_frame)
}

test "ten seconds are 600 ticks, on a slow screen or a fast one" {
  rate = each(15, 30, 40, 60, 75, 120, 144, 240)
  var pace = Pace(), ticks = 0
  for _ in 0..10 * rate { ticks += pace.ticks_for_frame(1000.0 / F64(rate), false) }
  expect ticks == 600
}

test "ten seconds of a pause are 600 steps" {
  var pace = Pace(), steps = 0
  for _ in 0..400 { steps += pace.steps_for_frame(25.0, true) }
  expect steps == 600
}

test "time that's lost in a long gap isn't made up" {
  var pace = Pace()
  expect pace.ticks_for_frame(60_000.0, false) == 4
  expect pace.ticks_for_frame(17.0, false) == 1
}
