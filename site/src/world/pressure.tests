fn filled(moods: [Mood], crack: Int) -> Pressure {
  var pressure = Pressure()
  for _ in 0..180 + ticks_at_full + 1 { pressure.follow(100, moods, crack) }
  pressure
}

fn outlet_after(edit pressure: Pressure, moods: [Mood], crack: Int) -> Int? {
  pressure.follow(100, moods, crack)
  pressure.jet()?.crack
}

test "a burst under a finger picks the nearest sleeper, then one that's waking, then its own vent" {
  expect filled([:asleep, :boiling, :covered, :asleep], 2).jet()?.crack == 3
  expect filled([:asleep, :boiling, :covered, :waking], 2).jet()?.crack == 0
  expect filled([:plugged, :boiling, :covered, :waking], 2).jet()?.crack == 3
  expect filled([:plugged, :boiling, :covered, :covered], 2).jet()?.crack == 2
}

test "a burst keeps to the vent that it has woken, until that's blocked or its own is let go" {
  var pressure = filled([:covered, :asleep, :asleep], 0)
  expect outlet_after(edit pressure, [:covered, :boiling, :asleep], 0) == 1
  expect outlet_after(edit pressure, [:covered, :covered, :asleep], 0) == 2
  expect outlet_after(edit pressure, [:asleep, :covered, :boiling], 0) == 0
  expect outlet_after(edit pressure, [:covered, :asleep, :boiling], 0) == 0
}

test "none builds during a burst, even if the vent is covered again" {
  var pressure = Pressure()
  for _ in 0..60 { pressure.follow(50, [:covered], 0) }
  pressure.follow(50, [:boiling], 0)
  for _ in 0..60 { pressure.follow(50, [:covered], 0) }
  expect pressure.stored == 3000
}
