import random
import test_tabs { BrowserTab, becomes_true, wait }
import ./page_helpers {
  cell, crack_columns, hold_plugs, hold_second_vent, moods, open_phone, open_spring, pressures,
  shown_hint, touch,
}

with test_tabs

fn says_broken_through(tab: BrowserTab) -> Bool { shown_hint(tab).contains("has broken through") }

test "the hint says when a new vent breaks through, and starts over with the next hold" {
  set_time_limit(6m)
  tab = open_spring()
  wait(6s)
  hold_second_vent(tab)
  expect shown_hint(tab).starts_with("Keep holding")
  expect becomes_true(8s, () => [0, 2, 4].any(i => moods(tab)[i] == "boiling"))
  expect says_broken_through(tab)

  tab.pointer_up()
  wait(400ms)
  expect shown_hint(tab) == "Press and hold on a boiling vent."

  hold_second_vent(tab)
  expect moods(tab).has("asleep") or moods(tab).has("waking")
  expect [0, 2, 4].any(i => moods(tab)[i] == "boiling")
  expect shown_hint(tab).starts_with("Keep holding")
}

test "the hint says when there's no vent left to wake" {
  set_time_limit(6m)
  tab = open_phone(360, 640)
  tab.type("Flow", "100")
  expect becomes_true(10s, () => moods(tab) == ["boiling", "boiling", "boiling"])
  hold_second_vent(tab)
  expect shown_hint(tab) == "There's no vent left to wake. Pressure is building."

  // It isn't building once it's full, or while it bursts.
  expect becomes_true(4s, () => pressures(tab)[1] == 100)
  expect shown_hint(tab) == "There's no vent left to wake."
  wait(1s)
  expect pressures(tab)[1] < 100 and shown_hint(tab) == "There's no vent left to wake."
}

test "the hint for a plug says that pressure is building, until the crack waits at 100" {
  set_time_limit(6m)
  tab = open_phone(640, 360)
  hold_plugs(tab, [0])
  expect becomes_true(2s, () => moods(tab)[0] == "plugged" and pressures(tab)[0] > 20)
  plugged = "A pebble has plugged a crack. You can drag it out."
  expect shown_hint(tab) == plugged + " Pressure is building."
  expect becomes_true(6s, () => pressures(tab)[0] == 100)
  wait(1s)
  expect pressures(tab)[0] == 100 and shown_hint(tab) == plugged
  tab.finger_up()
  wait(1s)
  expect moods(tab)[0] == "boiling"
}

test "a pause or no flow comes before a breakthrough, which is said again afterward" {
  set_time_limit(6m)
  tab = open_phone(360, 640)
  hold_second_vent(tab)
  expect becomes_true(8s, () => says_broken_through(tab))
  tab.press_in("Pause", "enter")
  expect shown_hint(tab).starts_with("The spring is paused")
  tab.press_in("Play", "enter")
  tab.press_in("Flow", "home")
  wait(1500ms)
  expect shown_hint(tab).starts_with("With no flow")
  tab.press_in("Flow", "right")
  expect moods(tab) == ["asleep", "covered", "asleep"] and says_broken_through(tab)

  tab.press_in("Fresh sand", "enter")
  expect shown_hint(tab).starts_with("The water is feeling")
}

// The words that the hint has to have, worked out from all that the gauges have said. It's none if
// no vent is covered.
fn words_due(readings: [List<Text>]) -> Str? {
  start = (readings.find_last_where(reading => not reading.has("covered")) else panic("one")) + 1
  latest = try readings[start..].last()
  for reading in readings[start..] {
    for i, mood in reading {
      is_new = readings[start - 1][i] != "boiling" and readings[start][i] != "boiling"
      if mood == "boiling" and is_new { return "has broken through" }
    }
  }

  if latest.has("asleep") or latest.has("waking") { "Keep holding" } else { "no vent left to wake" }
}

test "in every frame, the hint agrees with the gauges, however fingers come and go" {
  set_time_limit(6m)
  tab = open_phone(360, 640)
  var rng = random.new(each(1, 2)), readings: List<List<Text>> = [moods(tab)], is_down = [false; 3]
  for _ in 0..10 {
    vent = rng.below(3)
    if is_down[vent] {
      tab.finger_up(finger: vent + 1)
    } else {
      touch(tab, vent + 1, cell(crack_columns[vent], 60))
    }

    is_down[vent] = not is_down[vent]
    for _ in 0..rng.below(50) {
      wait(67ms)
      readings.push(moods(tab))
      hint = shown_hint(tab)
      said = ["has broken through", "Keep holding", "no vent left to wake"].first_where(
        words => hint.contains(words)
      )
      expect said == words_due(readings)
    }
  }
}
