// Dragging pebbles on the page while it's paused.
import test_tabs { BrowserTab, TestColor, becomes_true, css, open_blank_tab, wait }
import ./page_helpers {
  canvas, has_pebble_at, moods, numbers, open_phone, open_spring, point_at, pressures, scaled,
  shows_finger,
}

with test_tabs

// The first bed has had 5 of its 6 seconds when it appears. Its rightmost pebble is near (298, 81).
fn settle_and_pause(tab: BrowserTab) {
  wait(1s)
  tab.type("Flow", "0")
  wait(3s)
  tab.click("Pause")
}

fn is_paused(tab: BrowserTab) -> Bool { tab.is_visible("Play") }

// The colors of a row of cells.
fn colors(tab: BrowserTab, from: Int, to: Int, y: Int) -> List<TestColor> {
  List.filled_by(to - from, i => tab.color_at(canvas(), scaled(tab, from + i), scaled(tab, y)))
}

fn touch(tab: BrowserTab, finger: Int, x: Int, y: Int) {
  tab.finger_down(canvas(), scaled(tab, x), scaled(tab, y), finger: finger)
}

fn slide(tab: BrowserTab, finger: Int, x: Int, y: Int) {
  tab.finger_move(canvas(), scaled(tab, x), scaled(tab, y), finger: finger)
}

// A press reaches as far past a pebble on each side, so this finds its middle to within a cell.
fn has_middle_at(tab: BrowserTab, x: Int, y: Int) -> Bool {
  has_pebble_at(tab, x, y) and [(1, 0), (0, 1)].all(((dx, dy)) => {
    [6, 7, 8, 9, 10, 11].all(
      far => has_pebble_at(tab, x + far * dx, y + far * dy)
        == has_pebble_at(tab, x - far * dx, y - far * dy)
    )
  })
}

test "a pebble is seen to be lifted in a pause, and stays there until Play is pressed" {
  set_time_limit(3m)
  tab = open_spring()
  settle_and_pause(tab)
  water = colors(tab, 296, 300, 41)
  point_at(tab, 298, 81)
  tab.pointer_down()
  expect is_paused(tab)
  point_at(tab, 298, 41)
  wait(900ms)
  lifted = colors(tab, 296, 300, 41)
  expect lifted != water
  tab.pointer_up()
  wait(5s)
  expect has_middle_at(tab, 298, 41) and colors(tab, 296, 300, 41) == lifted and is_paused(tab)
  tab.click("Play")
  wait(2s)
  expect not has_pebble_at(tab, 298, 41) and has_pebble_at(tab, 298, 81)
}

test "a pebble that's pushed down in a pause is seen to heap the sand, and no grain is lost" {
  set_time_limit(3m)
  tab = open_spring()
  settle_and_pause(tab)
  grains = numbers(tab, ".grains b")
  (beside, far_off) = (colors(tab, 306, 310, 85), colors(tab, 316, 320, 86))
  point_at(tab, 298, 81)
  tab.pointer_down()
  point_at(tab, 298, 91)
  wait(3s)
  tab.pointer_up()
  wait(400ms)
  expect colors(tab, 306, 310, 85) != beside and colors(tab, 316, 320, 86) == far_off
  expect has_middle_at(tab, 298, 91) and numbers(tab, ".grains b") == grains and is_paused(tab)
}

test "the keyboard drags a pebble in a pause" {
  set_time_limit(3m)
  tab = open_spring()
  settle_and_pause(tab)
  tab.focus(canvas())
  for _ in 0..51 { tab.press("right") }
  tab.key_down("space")
  for _ in 0..5 { tab.press("up") }
  wait(1s)
  tab.key_up("space")
  wait(200ms)
  expect has_middle_at(tab, 300, 62) and is_paused(tab)
}

test "two touches drag two pebbles in a pause, and the boiling sand stands still" {
  set_time_limit(3m)
  tab = open_phone(640, 360)
  tab.click("Water's paths")
  tab.click("Pause")
  wait(200ms)
  vent = colors(tab, 90, 102, 100)
  touch(tab, 1, 298, 81)
  touch(tab, 2, 138, 82)
  slide(tab, 1, 270, 50)
  slide(tab, 2, 160, 40)
  wait(1s)
  for finger in [1, 2] { tab.finger_up(finger: finger) }
  wait(1s)
  expect has_pebble_at(tab, 270, 50) and has_pebble_at(tab, 160, 40) and is_paused(tab)
  expect colors(tab, 90, 102, 100) == vent
}

test "a press on the sand, or on a pebble that's taken, starts the spring and brings a finger" {
  set_time_limit(3m)
  tab = open_spring()
  tab.click("Pause")
  touch(tab, 1, 298, 81)
  wait(each(0ms, 200ms))
  expect is_paused(tab)
  x = each(120, 298)
  touch(tab, 2, x, 84)
  expect not is_paused(tab)
  wait(700ms)
  expect shows_finger(tab, x)
}

test "a pebble can be let go and pressed again before the next frame of a pause" {
  set_time_limit(3m)
  tab = open_spring()
  tab.click("Pause")
  point_at(tab, 298, 81)
  tab.pointer_down()
  wait(200ms)
  tab.pointer_up()
  tab.pointer_down()
  point_at(tab, 298, 41)
  wait(1s)
  expect has_pebble_at(tab, 298, 41) and is_paused(tab)
}

test "a click that comes just before a pause still pokes the bed afterward" {
  set_time_limit(3m)
  tab = open_spring()
  point_at(tab, 60, 80)
  tab.pointer_down()
  tab.pointer_up()
  tab.press_in("Pause", "enter")
  wait(1s)
  expect is_paused(tab) and not shows_finger(tab, 60)
  tab.click("Play")
  wait(500ms)
  expect shows_finger(tab, 60)
}

test "a dropped pebble or fresh sand ends a pause" {
  set_time_limit(3m)
  tab = open_spring()
  tab.click("Pause")
  expect is_paused(tab)
  tab.click(each("Drop a pebble", "Fresh sand"))
  expect not is_paused(tab)
}

test "someone who asks for less motion can drag a pebble in the first still picture" {
  set_time_limit(3m)
  tab = open_blank_tab()
  tab.set_reduced_motion(true)
  tab.visit("/")
  point_at(tab, 298, 81)
  tab.pointer_down()
  point_at(tab, 270, 50)
  wait(500ms)
  tab.pointer_up()
  wait(500ms)
  expect has_pebble_at(tab, 270, 50) and is_paused(tab)
}

test "a gauge follows a plug that's put in and pulled out in a pause, and no pressure builds" {
  set_time_limit(6m)
  tab = open_phone(360, 640)
  tab.click("Pause")
  touch(tab, 1, 22, 82)
  slide(tab, 1, 40, 60)
  wait(500ms)
  slide(tab, 1, 40, 159)
  expect becomes_true(15s, () => moods(tab)[0] == "plugged")
  wait(2s)
  expect pressures(tab) == [0, 0, 0] and numbers(tab, ".gauges b")[0] == 0
  slide(tab, 1, 40, 40)
  expect becomes_true(5s, () => moods(tab)[0] != "plugged")
  expect is_paused(tab)
}

test "a second touch plays and pauses, and the first keeps its pebble until it lets go" {
  set_time_limit(3m)
  tab = open_phone(640, 360)
  settle_and_pause(tab)
  touch(tab, 1, 298, 81)
  slide(tab, 1, 298, 41)
  wait(1s)
  for (button, x) in [("Play", 270), ("Pause", 250), ("Play", 298)] {
    tab.finger_down(button, 20.0, 15.0, finger: 2)
    wait(100ms)
    tab.finger_up(finger: 2)
    slide(tab, 1, x, 41)
    wait(1s)
    expect has_pebble_at(tab, x, 41) and is_paused(tab) == (button == "Pause")
  }

  tab.finger_up()
  wait(2s)
  expect not has_pebble_at(tab, 298, 41) and has_pebble_at(tab, 298, 81)
}

test "a tap toggles the pause just once, whatever else is holding a pebble" {
  set_time_limit(3m)
  tab = open_phone(640, 360)
  match each("nothing", "mouse", "keyboard") {
    "mouse" => {
      point_at(tab, 298, 81)
      tab.pointer_down()
    }
    "keyboard" => hold_with_keyboard(tab)
    else => {}
  }

  for button in ["Pause", "Play"] {
    tab.finger_down(button, 20.0, 15.0)
    tab.finger_up()
    wait(500ms)
    expect is_paused(tab) == (button == "Pause")
  }
}

test "a second touch that slides off the button doesn't press it" {
  set_time_limit(3m)
  tab = open_phone(640, 360)
  touch(tab, 1, 298, 81)
  tab.finger_down("Pause", 20.0, 15.0, finger: 2)
  tab.finger_move("Pause", -60.0, 15.0, finger: 2)
  tab.finger_up(finger: 2)
  wait(200ms)
  expect not is_paused(tab)
  tab.finger_up()
  tab.press_in("Pause", "enter")
  expect is_paused(tab)
}

test "the mouse keeps its pebble while the keyboard pauses and plays" {
  set_time_limit(3m)
  tab = open_spring()
  point_at(tab, 298, 81)
  tab.pointer_down()
  for (button, x) in [("Pause", 270), ("Play", 250)] {
    wait(200ms)
    tab.press_in(button, "enter")
    point_at(tab, x, 41)
    wait(1s)
    expect has_pebble_at(tab, x, 41) and is_paused(tab) == (button == "Pause")
  }
}

// This takes the pebble that's near (138, 82).
fn hold_with_keyboard(tab: BrowserTab) {
  tab.focus(canvas())
  for _ in 0..11 { tab.press("right") }
  tab.key_down("space")
  wait(200ms)
}

test "Space keeps its pebble while the mouse or the keyboard pauses and plays" {
  set_time_limit(3m)
  tab = open_spring()
  hold_with_keyboard(tab)
  uses_mouse = each(true, false)
  for (button, y) in [("Pause", 62), ("Play", 42)] {
    if uses_mouse {
      tab.click(button)
      tab.key_repeat("space")
    } else {
      tab.press_in(button, "enter")
      tab.focus(canvas())
    }

    for _ in 0..5 { tab.press("up") }
    wait(1s)
    expect has_pebble_at(tab, 140, y) and is_paused(tab) == (button == "Pause")
  }

  // It's let go wherever the focus is by then.
  if uses_mouse { tab.click(css(".grains")) } else { tab.focus("Pause") }
  tab.key_up("space")
  wait(2s)
  expect not has_pebble_at(tab, 140, 42) and not is_paused(tab)
}
