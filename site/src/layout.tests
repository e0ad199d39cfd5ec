// How the page fits windows of different sizes.
import random
import test_tabs { BoundingBox, BrowserTab, TestColor, css, open_blank_tab, open_tab, wait }
import ./page_helpers {
  canvas, cell, crack_columns, first_pebbles, has_pebble_at, hold_plugs, moods, numbers, open_phone,
  open_spring, point_at, scaled, shows_finger, touch,
}

with test_tabs

// The browser rounds sizes to fractions of a pixel.
const rounding = 0.1

fn is_inside(box: BoundingBox, width: Int, height: Int) -> Bool {
  box.x >= -rounding
    and box.y >= -rounding
    and box.x + box.width <= F64(width) + rounding
    and box.y + box.height <= F64(height) + rounding
}

fn are_under_their_cracks(gauges: [BoundingBox], bed: BoundingBox) -> Bool {
  for i, gauge in gauges {
    crack_x = bed.x + F64(crack_columns[i]) * bed.height / 160.0
    is_in_line = (gauge.x + gauge.width / 2.0).is_near(crack_x, 1.0)
    if not is_in_line or gauge.y < bed.y + bed.height { return false }
  }

  true
}

fn are_apart(gauges: [BoundingBox]) -> Bool {
  for i in 1..gauges.size {
    if gauges[i - 1].x + gauges[i - 1].width >= gauges[i].x { return false }
  }

  true
}

// Resizes the window, and names whatever is then off the screen or in the way.
fn misfits_at(tab: BrowserTab, width: Int, height: Int) -> List<Text> {
  tab.resize(width, height)
  bed = tab.bounding_box(canvas())
  hint = tab.bounding_box(css("hgroup p"))
  gauges = tab.bounding_boxes(css(".gauges li"))
  controls = tab.bounding_boxes(css(".controls > *"))
  shown = [bed, hint] + gauges
  shape = F64(gauges.size * 64) / 160.0

  // A window that's nearly square may be too narrow for a bed of that height.
  can_be_tall = width > height and F64(width) >= 0.6 * F64(height) * shape
  is_upright_phone = width <= 576
  checks = [
    ("the bed is cut off", is_inside(bed, width, height)),
    ("the hint is cut off", is_inside(hint, width, height)),
    ("a gauge is cut off", gauges.all(gauge => is_inside(gauge, width, height))),
    ("a gauge has strayed", are_under_their_cracks(gauges, bed)),
    ("two gauges touch", are_apart(gauges)),
    ("a gauge's words spill", not tab.overflows_horizontally(css(".gauges li"))),
    ("a control is cut off", controls.count(control => is_inside(control, width, height)) == 5),
    ("a control covers something", not controls.any(a => shown.any(b => a.overlaps(b)))),
    ("the page scrolls sideways", not tab.overflows_horizontally(css("html"))),
    ("the bed is stretched", bed.width.is_near(bed.height * shape, rounding)),
    ("the bed is too low", not can_be_tall or bed.height >= 0.6 * F64(height) - rounding),
    ("the bed is too narrow", not is_upright_phone or bed.width == F64(width)),
  ]

  checks.filter(((_, holds)) => not holds).map(((fault, _)) => "{width} by {height}: {fault}")
}

// A grid of colors from all over a three-crack bed.
fn picture(tab: BrowserTab) -> List<TestColor> {
  List.filled_by(
    30,
    i => tab.color_at(canvas(), scaled(tab, 6 + i % 6 * 30), scaled(tab, 30 + i / 6 * 27)),
  )
}

test "each gauge sits under its own crack" {
  set_time_limit(3m)
  tab = open_spring()
  left = tab.bounding_box(canvas()).x
  gauges = tab.bounding_boxes(css(".gauges li"))
  for i, crack_x in crack_columns {
    expect (gauges[i].x + gauges[i].width / 2.0).is_near(left + scaled(tab, crack_x), 4.0)
  }
}

test "a phone gets a narrower bed, which it keeps when it's turned" {
  set_time_limit(3m)
  tab = open_blank_tab()
  tab.resize(360, 740)
  tab.visit("/")
  expect moods(tab).size == 3 and not tab.overflows_horizontally(css("html"))
  grains = numbers(tab, ".grains b")
  tab.resize(740, 360)
  wait(300ms)
  expect numbers(tab, ".grains b") == grains
  tab.click("Fresh sand")
  expect moods(tab).size == 5
}

test "a square window gets five cracks, and one that's a pixel narrower gets three" {
  set_time_limit(3m)
  tab = open_phone(700, 700)
  expect moods(tab).size == 5
  tab.resize(699, 700)
  tab.click("Fresh sand")
  expect moods(tab).size == 3
}

test "a phone that's turned sideways keeps its bed, and shows all of it with the controls" {
  set_time_limit(3m)
  (width, height) = each((360, 640), (390, 844))
  tab = open_phone(width, height)
  grains = numbers(tab, ".grains b")
  expect misfits_at(tab, height, width) == []
  expect tab.bounding_box(canvas()).height >= 0.6 * F64(width)
  wait(400ms)
  expect moods(tab).size == 3 and numbers(tab, ".grains b") == grains

  point_at(tab, cell(96, 80))
  tab.pointer_down()
  wait(1s)
  expect shows_finger(tab, 96) and moods(tab)[1] == "covered"
}

test "a bed of five cracks fits a phone either way up" {
  set_time_limit(3m)
  tab = open_phone(640, 360)
  expect misfits_at(tab, 640, 360) == []
  expect moods(tab).size == 5 and tab.bounding_box(canvas()).height >= 216.0
  expect misfits_at(tab, 360, 640) == []
  expect moods(tab).size == 5 and tab.bounding_box(canvas()).width == 360.0
}

// Plugs every crack but the second.
fn plug_other_cracks(tab: BrowserTab) { hold_plugs(tab, [0, 2, 3, 4][..moods(tab).size - 1]) }

test "five gauges keep apart on an upright phone, even when one vent has all the water" {
  set_time_limit(6m)
  tab = open_phone(640, 360)
  plug_other_cracks(tab)
  expect tab.texts(css(".gauges li"))
    == ["0% plugged", "100% boiling", "0% plugged", "0% plugged", "0% plugged"]
  expect misfits_at(tab, 360, 640) == []
}

test "a paused picture is the same after the phone is turned, and turned back" {
  set_time_limit(3m)
  tab = open_phone(360, 640)
  wait(500ms)
  tab.click("Pause")
  before = picture(tab)
  tab.resize(640, 360)
  wait(400ms)
  tab.resize(360, 640)
  wait(400ms)
  expect picture(tab) == before and tab.is_visible("Play")
}

// Some real screens and some at random, each both ways up. Most are small, since that's the
// squeeze.
fn window_sizes() -> List<(Int, Int)> {
  var sizes: List<(Int, Int)> = [
    (360, 640), (375, 667), (384, 640), (400, 640), (401, 640), (412, 915), (480, 640), (480, 854),
    (540, 720), (576, 640), (640, 640), (672, 900), (673, 900), (768, 1024), (1080, 1920),
    (360, 2000),
  ]

  var rng = random.new(1)
  for spread in [40, 160, 640] {
    for _ in 0..15 {
      sizes.push((360 + rng.below(spread), 640 + rng.below(2 * spread)))
    }
  }

  sizes.flat_map(((short, long)) => [(short, long), (long, short)])
}

test "everything fits any window from 360 by 640 up, and no control or word shrinks for it" {
  set_time_limit(6m)
  tab = if each(true, false) { open_phone(1280, 800) } else { open_tab("/") }
  targets = css(".controls :is(input, button)")
  full_sizes = tab.bounding_boxes(targets)

  // Fresh sand fills the window that it's poured in, and starts with the longest hint.
  (first_width, first_height) = each((360, 640), (640, 360))
  tab.resize(first_width, first_height)
  tab.press_in("Fresh sand", "enter")
  expect tab.has_text(css("hgroup p"), "A stronger flow")
  grains = numbers(tab, ".grains b")

  for (width, height) in window_sizes() {
    expect misfits_at(tab, width, height) == []
    for i, target in tab.bounding_boxes(targets) {
      expect target.width >= full_sizes[i].width - rounding
      expect target.height >= full_sizes[i].height - rounding
    }

    // A word in 12-pixel type is at least 14 pixels high.
    expect tab.bounding_boxes(css("hgroup p, .gauges b, .gauges span, .grains b"))
      .all(word => word.height >= 14.0)
  }

  wait(400ms)
  expect numbers(tab, ".grains b") == grains
}

test "the gauges fit any window when they hold the longest share and the longest words" {
  set_time_limit(6m)
  (first_width, first_height) = each((360, 640), (640, 360))
  tab = open_phone(first_width, first_height)
  plug_other_cracks(tab)
  touch(tab, 5, cell(96, 40))
  wait(1s)
  expect tab.texts(css(".gauges li"))[..3] == ["0% plugged", "100% covered", "0% plugged"]
  for (width, height) in window_sizes() { expect misfits_at(tab, width, height) == [] }
}

test "the hint fits when it says that pressure is building behind a plug" {
  set_time_limit(6m)
  (first_width, first_height) = each((360, 640), (640, 360))
  tab = open_phone(first_width, first_height)
  plug_other_cracks(tab)
  expect tab.has_text(css("hgroup p"), "drag it out. Pressure is building.")
  for (width, height) in window_sizes()[..32] { expect misfits_at(tab, width, height) == [] }
}

test "the hint for a pause fits" {
  set_time_limit(6m)
  (first_width, first_height) = each((360, 640), (640, 360))
  tab = open_phone(first_width, first_height)
  tab.click("Pause")
  expect tab.is_visible("The spring is paused. Drag a pebble, or press the bed to wake it.")
  for (width, height) in window_sizes()[..32] {
    expect misfits_at(tab, width, height) == [] and not tab.overflows_horizontally(css("hgroup p"))
  }
}

test "at every size, a press lands on what's drawn under it" {
  set_time_limit(6m)
  (first_width, first_height) = each((360, 640), (640, 360))
  tab = open_phone(first_width, first_height)
  for (width, height) in [(360, 640), (640, 360), (640, 480), (540, 720), (1280, 800)] {
    tab.resize(width, height)

    // This pebble lies on firm sand, so it stays where it is.
    expect [-16, 0, 18].map(dy => has_pebble_at(tab, first_pebbles[1].moved(0, dy)))
      == [false, true, false]

    // A finger is 21 cells wide. This press is under the hint, where that's over the water.
    touch(tab, 1, cell(120, 28))
    wait(400ms)
    expect [107, 112, 128, 133].map(x => shows_finger(tab, x)) == [false, true, true, false]
    tab.finger_up()
    wait(700ms)
  }
}
