// Pressing on the bed with the mouse, a touch or the keyboard.
import test_tabs { BrowserTab, css, wait }
import ./page_helpers {
  canvas, cell, has_pebble_at, open_spring, point_at, rightmost, shows_finger, touch,
}

with test_tabs

test "a finger comes down at a press, follows a drag, and leaves when it's let go" {
  set_time_limit(3m)
  tab = open_spring()
  point_at(tab, cell(60, 80))
  tab.pointer_down()
  wait(700ms)
  expect shows_finger(tab, 60) and not shows_finger(tab, 100)
  point_at(tab, cell(100, 60))
  wait(1s)
  expect shows_finger(tab, 100) and not shows_finger(tab, 60)
  tab.pointer_up()
  wait(700ms)
  expect not shows_finger(tab, 100)
}

test "a click that's over before the next frame still pokes the bed" {
  set_time_limit(3m)
  tab = open_spring()
  point_at(tab, cell(60, 80))
  tab.pointer_down()
  tab.pointer_up()
  wait(500ms)
  expect shows_finger(tab, 60)
  wait(1s)
  expect not shows_finger(tab, 60)
}

test "two fingers press at once, and both leave if the touch is interrupted" {
  set_time_limit(3m)
  tab = open_spring()
  touch(tab, 1, cell(96, 80))
  touch(tab, 2, cell(224, 80))
  wait(700ms)
  expect shows_finger(tab, 96) and shows_finger(tab, 224)
  tab.cancel_touch()
  wait(700ms)
  expect not shows_finger(tab, 96) and not shows_finger(tab, 224)
}

test "a right click doesn't press" {
  set_time_limit(3m)
  tab = open_spring()
  point_at(tab, cell(60, 80))
  tab.right_click(canvas())
  wait(400ms)
  expect not shows_finger(tab, 60)
}

test "a pebble can be dragged away, and no finger comes down" {
  set_time_limit(3m)
  tab = open_spring()
  expect has_pebble_at(tab, rightmost)
  tab.pointer_down()
  wait(100ms)
  point_at(tab, cell(270, 50))
  wait(1s)
  expect has_pebble_at(tab, cell(270, 50)) and not shows_finger(tab, 270)
  tab.pointer_up()
  expect not has_pebble_at(tab, rightmost)
}

test "a pebble is caught by a drag that has left it before the next frame" {
  set_time_limit(3m)
  tab = open_spring()
  expect has_pebble_at(tab, rightmost)
  tab.pointer_down()
  point_at(tab, cell(270, 50))
  wait(1s)
  expect has_pebble_at(tab, cell(270, 50)) and not shows_finger(tab, 270)
}

test "a finger that's down when fresh sand is poured doesn't stick" {
  set_time_limit(3m)
  tab = open_spring()
  touch(tab, 1, cell(96, 80))
  wait(500ms)
  expect shows_finger(tab, 96)
  tab.press_in("Fresh sand", "enter")
  tab.finger_up()
  wait(1200ms)
  expect not shows_finger(tab, 96)
}

test "a finger is lifted if the person goes to another tab" {
  set_time_limit(3m)
  tab = open_spring()
  point_at(tab, cell(60, 80))
  tab.pointer_down()
  wait(700ms)
  expect shows_finger(tab, 60)
  tab.hide()
  tab.show()
  wait(700ms)
  expect not shows_finger(tab, 60)
}

test "the keyboard aims and presses, and a held key brings only one finger" {
  set_time_limit(3m)
  tab = open_spring()
  tab.press("tab")
  expect tab.is_visible("Aim with the arrow keys, and hold Space to press.")
  for _ in 0..8 { tab.press("left") }
  tab.key_down("space")
  wait(1s)
  expect shows_finger(tab, 64) and not shows_finger(tab, 96)
  tab.key_repeat("space")
  tab.key_up("space")
  wait(500ms)
  expect not shows_finger(tab, 64)
}

test "a finger that the keyboard holds is lifted when the focus leaves" {
  set_time_limit(3m)
  tab = open_spring()
  tab.focus(canvas())
  tab.key_down("space")
  wait(700ms)
  expect shows_finger(tab, 96)
  tab.focus("Flow")
  wait(700ms)
  expect not shows_finger(tab, 96)
}

// The cell that the keyboard's ring is drawn round.
fn shown_aim(tab: BrowserTab) -> Spot {
  (bed, ring) = (tab.bounding_box(canvas()), tab.bounding_box(css(".aim")))
  x = (ring.x + ring.width / 2.0 - bed.x) * 160.0 / bed.height
  y = (ring.y + ring.height / 2.0 - bed.y) * 160.0 / bed.height
  cell(x.round().to_int_clamped(), y.round().to_int_clamped())
}

test "the aim stops short of the corner and ignores shortcuts, and its finger fits by the wall" {
  set_time_limit(3m)
  tab = open_spring()
  tab.press("tab")
  for key in ["left", "down"] {
    for _ in 0..30 { tab.press(key) }
  }

  expect shown_aim(tab) == cell(4, 156)
  for shortcut in ["ctrl+right", "alt+up"] { tab.press(shortcut) }
  expect shown_aim(tab) == cell(4, 156)

  tab.key_down("space")
  wait(1s)
  for x in 0..=19 { expect shows_finger(tab, x) }
  expect not shows_finger(tab, 23)
}
