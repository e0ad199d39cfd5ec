// How pressure may rise and be spent in a tick. This is only for the claims on `Spring.tick`.
import ./pressure { Pressure }
import ./spring { Strength }
import ./vent { Mood }

// How one crack's pressure moves in a tick. `mood` is what its gauge said as the tick began.
// 18_000 is written out, so that a slip in `pressure.full` breaks the proof.
pub spec fn is_next_pressure(
  was: Pressure,
  now: Pressure,
  strength: Strength,
  mood: Mood,
  has_way: Bool,
) -> Bool {
  is_blocked = mood is :covered | :plugged
  if was.ticks_left() > 0 {
    // A burst counts down to an empty crack, and waits only if there's no way up.
    if has_way {
      now.stored < was.stored
        and now.ticks_left() < was.ticks_left()
        and (now.ticks_left() > 0 or now.stored == 0)
    } else {
      now.stored == was.stored and now.ticks_left() == was.ticks_left()
    }
  } else if is_blocked and was.stored < 18_000 {
    // At Flow 50, this takes 360 ticks to fill.
    now.stored == min(was.stored + strength, 18_000) and now.ticks_left() == 0
  } else {
    // Any fall is the start of a burst, as there must be if the vent has been let go.
    now.stored <= was.stored
      and (now.stored == was.stored or now.stored == 0 or now.ticks_left() > 0)
      and (is_blocked or was.stored == 0 or not has_way or now.stored < was.stored)
  }
}

// All that the cracks' pressures have fallen by.
pub spec fn spent_between(before: [Pressure], after: [Pressure]) -> Int {
  range_list(0, min(before.size, after.size)).sum(i => max(before[i].stored - after[i].stored, 0))
}

// A tick takes the pressures from `before` to `unpaid`, and then they pay what's due, or nothing.
// A crack that has built in a tick has nothing due, so no rise can hide a part of what's spent.
pub proof fn what_is_paid_is_spent(before: [Pressure], unpaid: [Pressure], after: [Pressure]) {
  require before.size == unpaid.size, after.size == unpaid.size

  spec have_all_paid = every i in 0..unpaid.size {
    max(before[i].stored - after[i].stored, 0) == unpaid[i].due()
  }

  spec has_none_fallen = every i in 0..after.size { before[i].stored <= after[i].stored }
  claim if have_all_paid {
    spent_between(before, after) == unpaid.sum(pressure => pressure.due())
  }

  claim if has_none_fallen { spent_between(before, after) == 0 }
}
