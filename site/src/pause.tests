// Pausing the page, and dragging pebbles while it's paused.
import test_tabs { BrowserTab, TestColor, becomes_true, css, open_blank_tab, open_tab, wait }
import ./page_helpers {
  canvas, cell, first_pebbles, has_pebble_at, hold_plugs, moods, numbers, open_phone, open_spring,
  point_at, pressures, rightmost, scaled, shows_finger, slide, touch,
}
import ./rules/bed { Spot }

with test_tabs

// This is in the open water over the rightmost pebble.
const aloft = rightmost.moved(0, -40)

// The first bed has had 5 of its 6 seconds when it appears.
fn settle_and_pause(tab: BrowserTab) {
  wait(1s)
  tab.type("Flow", "0")
  wait(3s)
  tab.click("Pause")
}

fn is_paused(tab: BrowserTab) -> Bool { tab.is_visible("Play") }

// The colors of `count` cells in a row, from `first` rightward.
fn colors(tab: BrowserTab, first: Spot, count: Size) -> List<TestColor> {
  List.filled_by(count, i => tab.color_at(canvas(), scaled(tab, first.x + i), scaled(tab, first.y)))
}

// A press reaches as far past a pebble on each side, so this finds its middle to within a cell.
fn has_middle_at(tab: BrowserTab, at: Spot) -> Bool {
  has_pebble_at(tab, at) and [(1, 0), (0, 1)].all(((dx, dy)) => {
    [6, 7, 8, 9, 10, 11].all(
      far => has_pebble_at(tab, at.moved(far * dx, far * dy))
        == has_pebble_at(tab, at.moved(-far * dx, -far * dy))
    )
  })
}

// A line of colors across the second vent.
fn colors_across_vent(tab: BrowserTab) -> List<TestColor> {
  [86, 91, 96, 101, 106].map(x => tab.color_at(canvas(), scaled(tab, x), scaled(tab, 100)))
}

test "pausing holds the picture still, until the bed is pressed" {
  set_time_limit(3m)
  tab = open_spring()
  tab.click("Pause")
  before = colors_across_vent(tab)
  wait(1s)
  expect colors_across_vent(tab) == before
  tab.click(canvas())
  wait(500ms)
  expect colors_across_vent(tab) != before and tab.is_visible("Pause")
}

// At this rate a frame is a tick and a half.
test "pausing holds the picture still, even halfway between two ticks" {
  set_time_limit(3m)
  tab = open_tab("/")
  tab.set_frame_rate(40)
  wait(25ms * each(1, 2, 3))
  tab.click("Pause")
  before = colors_across_vent(tab)
  wait(300ms)
  expect colors_across_vent(tab) == before
}

test "someone who asks for less motion gets a still picture of a boiling spring" {
  set_time_limit(3m)
  tab = open_blank_tab()
  tab.set_reduced_motion(true)
  tab.visit("/")
  expect tab.is_visible("Play") and moods(tab).has("boiling")
  expect colors_across_vent(tab).all(color => color.a == 255)
}

test "a pebble is seen to be lifted in a pause, and stays there until Play is pressed" {
  set_time_limit(3m)
  tab = open_spring()
  settle_and_pause(tab)
  water = colors(tab, aloft.moved(-2, 0), 4)
  point_at(tab, rightmost)
  tab.pointer_down()
  expect is_paused(tab)
  point_at(tab, aloft)
  wait(900ms)
  lifted = colors(tab, aloft.moved(-2, 0), 4)
  expect lifted != water
  tab.pointer_up()
  wait(5s)
  expect has_middle_at(tab, aloft)
    and colors(tab, aloft.moved(-2, 0), 4) == lifted
    and is_paused(tab)
  tab.click("Play")
  wait(2s)
  expect not has_pebble_at(tab, aloft) and has_pebble_at(tab, rightmost)
}

test "a pebble that's pushed down in a pause is seen to heap the sand, and no grain is lost" {
  set_time_limit(3m)
  tab = open_spring()
  settle_and_pause(tab)
  grains = numbers(tab, ".grains b")
  (goal, beside, far_off) = (rightmost.moved(0, 10), rightmost.moved(8, 4), rightmost.moved(18, 5))
  (were_beside, were_far_off) = (colors(tab, beside, 4), colors(tab, far_off, 4))
  point_at(tab, rightmost)
  tab.pointer_down()
  point_at(tab, goal)
  wait(3s)
  tab.pointer_up()
  wait(400ms)
  expect colors(tab, beside, 4) != were_beside and colors(tab, far_off, 4) == were_far_off
  expect has_middle_at(tab, goal) and numbers(tab, ".grains b") == grains and is_paused(tab)
}

test "the keyboard drags a pebble in a pause" {
  set_time_limit(3m)
  tab = open_spring()
  settle_and_pause(tab)
  tab.focus(canvas())
  for _ in 0..51 { tab.press("right") }
  tab.key_down("space")
  for _ in 0..5 { tab.press("up") }
  wait(1s)
  tab.key_up("space")
  wait(200ms)
  expect has_middle_at(tab, cell(300, 62)) and is_paused(tab)
}

test "two touches drag two pebbles in a pause, and the boiling sand stands still" {
  set_time_limit(3m)
  tab = open_phone(640, 360)
  tab.click("Water's paths")
  tab.click("Pause")
  wait(200ms)
  vent = colors(tab, cell(90, 100), 12)
  touch(tab, 1, rightmost)
  touch(tab, 2, first_pebbles[1])
  slide(tab, 1, cell(270, 50))
  slide(tab, 2, cell(160, 40))
  wait(1s)
  for finger in [1, 2] { tab.finger_up(finger: finger) }
  wait(1s)
  expect has_pebble_at(tab, cell(270, 50)) and has_pebble_at(tab, cell(160, 40)) and is_paused(tab)
  expect colors(tab, cell(90, 100), 12) == vent
}

test "a press on the sand, or on a pebble that's taken, starts the spring and brings a finger" {
  set_time_limit(3m)
  tab = open_spring()
  tab.click("Pause")
  touch(tab, 1, rightmost)
  wait(each(0ms, 200ms))
  expect is_paused(tab)
  x = each(120, rightmost.x)
  touch(tab, 2, cell(x, 84))
  expect not is_paused(tab)
  wait(700ms)
  expect shows_finger(tab, x)
}

test "a pebble can be let go and pressed again before the next frame of a pause" {
  set_time_limit(3m)
  tab = open_spring()
  tab.click("Pause")
  point_at(tab, rightmost)
  tab.pointer_down()
  wait(200ms)
  tab.pointer_up()
  tab.pointer_down()
  point_at(tab, aloft)
  wait(1s)
  expect has_pebble_at(tab, aloft) and is_paused(tab)
}

test "a click that comes just before a pause still pokes the bed afterward" {
  set_time_limit(3m)
  tab = open_spring()
  point_at(tab, cell(60, 80))
  tab.pointer_down()
  tab.pointer_up()
  tab.press_in("Pause", "enter")
  wait(1s)
  expect is_paused(tab) and not shows_finger(tab, 60)
  tab.click("Play")
  wait(500ms)
  expect shows_finger(tab, 60)
}

test "a dropped pebble or fresh sand ends a pause" {
  set_time_limit(3m)
  tab = open_spring()
  tab.click("Pause")
  expect is_paused(tab)
  tab.click(each("Drop a pebble", "Fresh sand"))
  expect not is_paused(tab)
}

test "someone who asks for less motion can drag a pebble in the first still picture" {
  set_time_limit(3m)
  tab = open_blank_tab()
  tab.set_reduced_motion(true)
  tab.visit("/")
  point_at(tab, rightmost)
  tab.pointer_down()
  point_at(tab, cell(270, 50))
  wait(500ms)
  tab.pointer_up()
  wait(500ms)
  expect has_pebble_at(tab, cell(270, 50)) and is_paused(tab)
}

test "a gauge follows a plug that's put in and pulled out in a pause, and no pressure builds" {
  set_time_limit(6m)
  tab = open_phone(360, 640)
  tab.click("Pause")
  hold_plugs(tab, [0])
  wait(2s)
  expect pressures(tab) == [0, 0, 0] and numbers(tab, ".gauges b")[0] == 0
  slide(tab, 1, cell(40, 40))
  expect becomes_true(5s, () => moods(tab)[0] != "plugged")
  expect is_paused(tab)
}

test "a second touch plays and pauses, and the first keeps its pebble until it lets go" {
  set_time_limit(3m)
  tab = open_phone(640, 360)
  settle_and_pause(tab)
  touch(tab, 1, rightmost)
  slide(tab, 1, aloft)
  wait(1s)
  for (button, x) in [("Play", 270), ("Pause", 250), ("Play", aloft.x)] {
    tab.finger_down(button, 20.0, 15.0, finger: 2)
    wait(100ms)
    tab.finger_up(finger: 2)
    slide(tab, 1, cell(x, aloft.y))
    wait(1s)
    expect has_pebble_at(tab, cell(x, aloft.y)) and is_paused(tab) == (button == "Pause")
  }

  tab.finger_up()
  wait(2s)
  expect not has_pebble_at(tab, aloft) and has_pebble_at(tab, rightmost)
}

test "a tap toggles the pause just once, whatever else is holding a pebble" {
  set_time_limit(3m)
  tab = open_phone(640, 360)
  match each("nothing", "mouse", "keyboard") {
    "mouse" => {
      point_at(tab, rightmost)
      tab.pointer_down()
    }
    "keyboard" => hold_with_keyboard(tab)
    else => {}
  }

  for button in ["Pause", "Play"] {
    tab.finger_down(button, 20.0, 15.0)
    tab.finger_up()
    wait(500ms)
    expect is_paused(tab) == (button == "Pause")
  }
}

test "a second touch that slides off the button doesn't press it" {
  set_time_limit(3m)
  tab = open_phone(640, 360)
  touch(tab, 1, rightmost)
  tab.finger_down("Pause", 20.0, 15.0, finger: 2)
  tab.finger_move("Pause", -60.0, 15.0, finger: 2)
  tab.finger_up(finger: 2)
  wait(200ms)
  expect not is_paused(tab)
  tab.finger_up()
  tab.press_in("Pause", "enter")
  expect is_paused(tab)
}

test "the mouse keeps its pebble while the keyboard pauses and plays" {
  set_time_limit(3m)
  tab = open_spring()
  point_at(tab, rightmost)
  tab.pointer_down()
  for (button, x) in [("Pause", 270), ("Play", 250)] {
    wait(200ms)
    tab.press_in(button, "enter")
    point_at(tab, cell(x, aloft.y))
    wait(1s)
    expect has_pebble_at(tab, cell(x, aloft.y)) and is_paused(tab) == (button == "Pause")
  }
}

// This takes the second pebble from the left.
fn hold_with_keyboard(tab: BrowserTab) {
  tab.focus(canvas())
  for _ in 0..11 { tab.press("right") }
  tab.key_down("space")
  wait(200ms)
}

test "Space keeps its pebble while the mouse or the keyboard pauses and plays" {
  set_time_limit(3m)
  tab = open_spring()
  hold_with_keyboard(tab)
  uses_mouse = each(true, false)
  for (button, y) in [("Pause", 62), ("Play", 42)] {
    if uses_mouse {
      tab.click(button)
      tab.key_repeat("space")
    } else {
      tab.press_in(button, "enter")
      tab.focus(canvas())
    }

    for _ in 0..5 { tab.press("up") }
    wait(1s)
    expect has_pebble_at(tab, cell(140, y)) and is_paused(tab) == (button == "Pause")
  }

  // It's let go wherever the focus is by then.
  if uses_mouse { tab.click(css(".grains")) } else { tab.focus("Pause") }
  tab.key_up("space")
  wait(2s)
  expect not has_pebble_at(tab, cell(140, 42)) and not is_paused(tab)
}
