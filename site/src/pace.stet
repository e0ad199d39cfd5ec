// Turns the time between frames into ticks of the spring.
import ./world/spring { ticks_a_second }

// A device that can't keep up gets a slower spring, and not longer and longer frames.
const most_ticks_a_frame = 4

pub type Pace { ticks_owed: F64 = 0.0 }

pub fn Pace.new() -> Pace { Pace {} }

pub fn Pace.ticks_for_frame(edit self, milliseconds: F64, is_paused: Bool) -> Int {
  // A paused spring stands still, and has nothing to catch up on afterward.
  claim if is_paused { result == 0 and identical(self, old self) }

  if is_paused { return 0 }
  @ticks_owed += milliseconds * F64(ticks_a_second) / 1000.0
  ticks = @ticks_owed.round()
  @ticks_owed -= ticks
  ticks.to_int_clamped(0, most_ticks_a_frame)
}

test "ten seconds are 600 ticks, on a slow screen or a fast one" {
  rate = each(15, 30, 40, 60, 75, 120, 144, 240)
  var pace = Pace(), ticks = 0
  for _ in 0..10 * rate { ticks += pace.ticks_for_frame(1000.0 / F64(rate), false) }
  expect ticks == 600
}

test "time that's lost in a long gap isn't made up" {
  var pace = Pace()
  expect pace.ticks_for_frame(60_000.0, false) == 4
  expect pace.ticks_for_frame(17.0, false) == 1
}
