import test_tabs { BrowserTab, TestColor, becomes_true, css, open_blank_tab, open_tab, role, wait }
import ./page_helpers {
  canvas, cell, crack_columns, has_pebble_at, moods, numbers, open_spring, point_at, rightmost,
  scaled, shows_finger, touch,
}

with test_tabs

fn has_sunken_pebble(tab: BrowserTab) -> Bool {
  [96, 224].any(x => [105, 114, 123, 132, 141].any(y => has_pebble_at(tab, cell(x, y))))
}

// A line of colors across the second vent.
fn colors_across_vent(tab: BrowserTab) -> List<TestColor> {
  [86, 91, 96, 101, 106].map(x => tab.color_at(canvas(), scaled(tab, x), scaled(tab, 100)))
}

fn colors_across_crack(tab: BrowserTab) -> List<TestColor> {
  List.filled_by(
    16,
    i => tab.color_at(canvas(), scaled(tab, 92 + i / 2), scaled(tab, 148 + i % 2 * 6)),
  )
}

test "the page shows water over sand over rock" {
  set_time_limit(3m)
  tab = open_tab("/")
  wait(100ms)
  [water, sand, rock] =
    [100.0, 400.0, 620.0].map(y => tab.color_at(css("canvas"), 20.0, y)) else panic("three")
  expect water.b > water.r + 60
  expect sand.r > sand.b
  expect rock.r + rock.g + rock.b < 150
}

test "a finger comes down at a press, follows a drag, and leaves when it's let go" {
  set_time_limit(3m)
  tab = open_spring()
  point_at(tab, cell(60, 80))
  tab.pointer_down()
  wait(700ms)
  expect shows_finger(tab, 60) and not shows_finger(tab, 100)
  point_at(tab, cell(100, 60))
  wait(1s)
  expect shows_finger(tab, 100) and not shows_finger(tab, 60)
  tab.pointer_up()
  wait(700ms)
  expect not shows_finger(tab, 100)
}

test "a click that's over before the next frame still pokes the bed" {
  set_time_limit(3m)
  tab = open_spring()
  point_at(tab, cell(60, 80))
  tab.pointer_down()
  tab.pointer_up()
  wait(500ms)
  expect shows_finger(tab, 60)
  wait(1s)
  expect not shows_finger(tab, 60)
}

test "two fingers press at once, and both leave if the touch is interrupted" {
  set_time_limit(3m)
  tab = open_spring()
  touch(tab, 1, cell(96, 80))
  touch(tab, 2, cell(224, 80))
  wait(700ms)
  expect shows_finger(tab, 96) and shows_finger(tab, 224)
  tab.cancel_touch()
  wait(700ms)
  expect not shows_finger(tab, 96) and not shows_finger(tab, 224)
}

test "covering a vent wakes another, and no grain is lost" {
  set_time_limit(3m)
  tab = open_spring()
  wait(1s)
  grains = numbers(tab, ".grains b")
  expect grains.size == 4 and grains[1] > grains[0] > grains[2] > grains[3] > 1000
  expect moods(tab) == ["asleep", "boiling", "asleep", "boiling", "asleep"]
  expect tab.texts(role(:status)).has("Press and hold on a boiling vent.")

  point_at(tab, cell(96, 80))
  tab.pointer_down()
  expect becomes_true(8s, () => [0, 2, 4].any(i => moods(tab)[i] == "boiling"))
  shares = numbers(tab, ".gauges b")
  expect moods(tab)[1] == "covered" and shares[1] <= 2 and shares.sum() == 100
  expect tab.is_visible("The water has broken through somewhere new.")
  expect numbers(tab, ".grains b") == grains
}

test "turning the flow off puts every vent to sleep" {
  set_time_limit(3m)
  tab = open_spring()
  tab.type("Flow", "0")
  wait(1500ms)
  expect tab.texts(css(".gauges li")) == List.filled(5, "0% asleep")
}

test "pausing holds the picture still, until the bed is pressed" {
  set_time_limit(3m)
  tab = open_spring()
  tab.click("Pause")
  before = colors_across_vent(tab)
  wait(1s)
  expect colors_across_vent(tab) == before
  tab.click(canvas())
  wait(500ms)
  expect colors_across_vent(tab) != before and tab.is_visible("Pause")
}

// At this rate a frame is a tick and a half.
test "pausing holds the picture still, even halfway between two ticks" {
  set_time_limit(3m)
  tab = open_tab("/")
  tab.set_frame_rate(40)
  wait(25ms * each(1, 2, 3))
  tab.click("Pause")
  before = colors_across_vent(tab)
  wait(300ms)
  expect colors_across_vent(tab) == before
}

test "someone who asks for less motion gets a still picture of a boiling spring" {
  set_time_limit(3m)
  tab = open_blank_tab()
  tab.set_reduced_motion(true)
  tab.visit("/")
  expect tab.is_visible("Play") and moods(tab).has("boiling")
  expect colors_across_vent(tab).all(color => color.a == 255)
}

test "a dropped pebble sinks into a boiling vent" {
  set_time_limit(3m)
  tab = open_spring()
  expect not has_sunken_pebble(tab)
  tab.click("Drop a pebble")
  wait(6s)
  expect has_sunken_pebble(tab)
}

test "a pebble can be dragged away, and no finger comes down" {
  set_time_limit(3m)
  tab = open_spring()
  expect has_pebble_at(tab, rightmost)
  tab.pointer_down()
  wait(100ms)
  point_at(tab, cell(270, 50))
  wait(1s)
  expect has_pebble_at(tab, cell(270, 50)) and not shows_finger(tab, 270)
  tab.pointer_up()
  expect not has_pebble_at(tab, rightmost)
}

test "a pebble is caught by a drag that has left it before the next frame" {
  set_time_limit(3m)
  tab = open_spring()
  expect has_pebble_at(tab, rightmost)
  tab.pointer_down()
  point_at(tab, cell(270, 50))
  wait(1s)
  expect has_pebble_at(tab, cell(270, 50)) and not shows_finger(tab, 270)
}

test "pebbles run out at twelve, and fresh sand clears them" {
  set_time_limit(3m)
  tab = open_spring()
  for _ in 0..8 { tab.click("Drop a pebble") }
  expect tab.is_disabled("Drop a pebble")
  tab.click("Fresh sand")
  wait(400ms)
  expect tab.is_enabled("Drop a pebble") and moods(tab) == List.filled(5, "asleep")
}

test "a phone gets a narrower bed, which it keeps when it's turned" {
  set_time_limit(3m)
  tab = open_blank_tab()
  tab.resize(360, 740)
  tab.visit("/")
  expect moods(tab).size == 3 and not tab.overflows_horizontally(css("html"))
  grains = numbers(tab, ".grains b")
  tab.resize(740, 360)
  wait(300ms)
  expect numbers(tab, ".grains b") == grains
  tab.click("Fresh sand")
  expect moods(tab).size == 5
}

test "the water's paths can be hidden and shown, even while it's paused" {
  set_time_limit(3m)
  tab = open_spring()
  tab.click("Pause")
  shown = colors_across_crack(tab)
  tab.click("Water's paths")
  wait(200ms)
  expect colors_across_crack(tab) != shown
  tab.click("Water's paths")
  wait(200ms)
  expect colors_across_crack(tab) == shown
}

test "the keyboard aims and presses, and a held key brings only one finger" {
  set_time_limit(3m)
  tab = open_spring()
  tab.press("tab")
  expect tab.is_visible("Aim with the arrow keys, and hold Space to press.")
  for _ in 0..8 { tab.press("left") }
  tab.key_down("space")
  wait(1s)
  expect shows_finger(tab, 64) and not shows_finger(tab, 96)
  tab.key_repeat("space")
  tab.key_up("space")
  wait(500ms)
  expect not shows_finger(tab, 64)
}

test "a finger that the keyboard holds is lifted when the focus leaves" {
  set_time_limit(3m)
  tab = open_spring()
  tab.focus(canvas())
  tab.key_down("space")
  wait(700ms)
  expect shows_finger(tab, 96)
  tab.focus("Flow")
  wait(700ms)
  expect not shows_finger(tab, 96)
}

test "a finger that's down when fresh sand is poured doesn't stick" {
  set_time_limit(3m)
  tab = open_spring()
  touch(tab, 1, cell(96, 80))
  wait(500ms)
  expect shows_finger(tab, 96)
  tab.press_in("Fresh sand", "enter")
  tab.finger_up()
  wait(1200ms)
  expect not shows_finger(tab, 96)
}

test "each gauge sits under its own crack" {
  set_time_limit(3m)
  tab = open_spring()
  left = tab.bounding_box(canvas()).x
  gauges = tab.bounding_boxes(css(".gauges li"))
  for i, crack_x in crack_columns {
    expect (gauges[i].x + gauges[i].width / 2.0).is_near(left + scaled(tab, crack_x), 4.0)
  }
}

test "a finger is lifted if the person goes to another tab" {
  set_time_limit(3m)
  tab = open_spring()
  point_at(tab, cell(60, 80))
  tab.pointer_down()
  wait(700ms)
  expect shows_finger(tab, 60)
  tab.hide()
  tab.show()
  wait(700ms)
  expect not shows_finger(tab, 60)
}

test "a right click doesn't press" {
  set_time_limit(3m)
  tab = open_spring()
  point_at(tab, cell(60, 80))
  tab.right_click(canvas())
  wait(400ms)
  expect not shows_finger(tab, 60)
}

test "no teal shows through a boiling vent" {
  set_time_limit(3m)
  tab = open_spring()
  tab.click("Water's paths")
  wait(3s)
  for y in [98, 106, 114] {
    for x in 88..104 {
      color = tab.color_at(canvas(), scaled(tab, x), scaled(tab, y))
      expect 2 * color.r > color.g
    }
  }
}
