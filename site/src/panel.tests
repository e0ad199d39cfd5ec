// The gauges and the controls.
import test_tabs { BrowserTab, TestColor, becomes_true, css, wait }
import ./page_helpers {
  canvas, cell, has_pebble_at, hold_second_vent, moods, numbers, open_phone, open_spring, pressures,
  scaled,
}

with test_tabs

// How red the bedrock is beside the second crack.
fn glow(tab: BrowserTab) -> Int { tab.color_at(canvas(), scaled(tab, 106), scaled(tab, 148)).r }

// How much of the second gauge is filled, in percent.
fn fill(tab: BrowserTab) -> F64 {
  100.0 * tab.bounding_boxes(css("[role=meter] div"))[1].width
    / tab.bounding_boxes(css("[role=meter]"))[1].width
}

test "a covered vent's gauge fills and its crack glows, until it reaches 100 and bursts" {
  set_time_limit(6m)
  tab = open_spring()
  unlit = glow(tab)
  expect tab.name_of(css(".gauges li:first-child [role=meter]")) == "Pressure"
  hold_second_vent(tab)
  wait(3s)
  half_lit = glow(tab)
  expect 48 <= pressures(tab)[1] <= 53 and pressures(tab).sum() == pressures(tab)[1]
  expect fill(tab).is_near(F64(pressures(tab)[1]), 0.5)

  expect becomes_true(3100ms, () => pressures(tab)[1] == 100)
  expect unlit + 25 < half_lit and half_lit + 25 < glow(tab) and fill(tab).is_near(100.0, 0.5)

  wait(1s)
  expect moods(tab)[1] == "covered" and numbers(tab, ".gauges b").sum() == 100
  expect becomes_true(1s, () => pressures(tab)[1] <= 1)
}

test "pressure is kept with no flow and when the phone is turned, until it erupts or is cleared" {
  set_time_limit(6m)
  tab = open_phone(360, 640)
  hold_second_vent(tab)
  wait(3s)
  tab.press_in("Flow", "home")
  kept = pressures(tab)
  expect 48 <= kept[1] <= 53
  tab.pointer_up()
  wait(5s)
  tab.resize(640, 360)
  wait(300ms)
  expect pressures(tab) == kept and numbers(tab, ".gauges b") == [0, 0, 0]

  if each(true, false) {
    tab.type("Flow", "50")
    wait(1s)
    expect moods(tab)[1] == "boiling" and numbers(tab, ".gauges b")[1] > 70
    wait(1s)
    expect pressures(tab) == [0, 0, 0]
  } else {
    tab.press_in("Fresh sand", "enter")
    expect pressures(tab) == [0, 0, 0, 0, 0]
    tab.type("Flow", "50")
    wait(500ms)
    expect pressures(tab) == [0, 0, 0, 0, 0] and numbers(tab, ".gauges b").all(share => share < 40)
  }
}

test "a pause stops pressure from building, and from being spent" {
  set_time_limit(6m)
  tab = open_phone(360, 640)
  hold_second_vent(tab)
  wait(2s)
  if each(true, false) {
    tab.pointer_up()
    wait(500ms)
  }

  tab.press_in("Pause", "enter")
  kept = pressures(tab)
  wait(2s)
  expect kept[1] > 10 and pressures(tab) == kept
  tab.press_in("Play", "enter")
  wait(300ms)
  expect pressures(tab) != kept
}

test "turning the flow off puts every vent to sleep" {
  set_time_limit(3m)
  tab = open_spring()
  tab.type("Flow", "0")
  wait(1500ms)
  expect tab.texts(css(".gauges li")) == List.filled(5, "0% asleep")
}

fn colors_across_crack(tab: BrowserTab) -> List<TestColor> {
  List.filled_by(
    16,
    i => tab.color_at(canvas(), scaled(tab, 92 + i / 2), scaled(tab, 148 + i % 2 * 6)),
  )
}

test "the water's paths can be hidden and shown, even while it's paused" {
  set_time_limit(3m)
  tab = open_spring()
  tab.click("Pause")
  shown = colors_across_crack(tab)
  tab.click("Water's paths")
  wait(200ms)
  expect colors_across_crack(tab) != shown
  tab.click("Water's paths")
  wait(200ms)
  expect colors_across_crack(tab) == shown
}

fn has_sunken_pebble(tab: BrowserTab) -> Bool {
  [96, 224].any(x => [105, 114, 123, 132, 141].any(y => has_pebble_at(tab, cell(x, y))))
}

test "a dropped pebble sinks into a boiling vent" {
  set_time_limit(3m)
  tab = open_spring()
  expect not has_sunken_pebble(tab)
  tab.click("Drop a pebble")
  wait(6s)
  expect has_sunken_pebble(tab)
}

test "pebbles run out at twelve, and fresh sand clears them" {
  set_time_limit(3m)
  tab = open_spring()
  for _ in 0..8 { tab.click("Drop a pebble") }
  expect tab.is_disabled("Drop a pebble")
  tab.click("Fresh sand")
  wait(400ms)
  expect tab.is_enabled("Drop a pebble") and moods(tab) == List.filled(5, "asleep")
}

test "an upright phone's bed has room for nine more pebbles" {
  set_time_limit(3m)
  tab = open_phone(390, 844)
  for _ in 0..9 {
    expect tab.is_enabled("Drop a pebble")
    tab.click("Drop a pebble")
    wait(100ms)
  }

  expect tab.is_disabled("Drop a pebble")
}

test "fresh sand keeps the flow and the paths as they were set" {
  set_time_limit(3m)
  tab = open_spring()
  expect tab.value("Flow") == "50" and tab.is_checked("Water's paths")
  tab.type("Flow", "80")
  tab.click("Water's paths")
  tab.click("Fresh sand")
  wait(400ms)
  expect tab.value("Flow") == "80" and not tab.is_checked("Water's paths")
}
