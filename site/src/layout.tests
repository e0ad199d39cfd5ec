// How the page fits windows of different sizes.
import test_tabs { BoundingBox, BrowserTab, TestColor, css, wait }
import ./page_helpers { canvas, moods, numbers, open_phone, point_at, scaled, shows_finger }

with test_tabs

// The browser rounds sizes to fractions of a pixel.
const rounding = 0.1

fn is_inside(box: BoundingBox, width: Int, height: Int) -> Bool {
  box.x >= -rounding
    and box.y >= -rounding
    and box.x + box.width <= F64(width) + rounding
    and box.y + box.height <= F64(height) + rounding
}

// Resizes the window, and names whatever is then off the screen or in the way.
fn misfits_at(tab: BrowserTab, width: Int, height: Int) -> List<Text> {
  tab.resize(width, height)
  bed = tab.bounding_box(canvas())
  hint = tab.bounding_box(css("hgroup p"))
  gauges = tab.bounding_boxes(css(".gauges li"))
  controls = tab.bounding_boxes(css(".controls > *"))
  shown = [bed, hint] + gauges
  checks = [
    ("the bed is cut off", is_inside(bed, width, height)),
    ("the hint is cut off", is_inside(hint, width, height)),
    ("a gauge is cut off", gauges.all(gauge => is_inside(gauge, width, height))),
    ("a control is cut off", controls.count(control => is_inside(control, width, height)) == 5),
    ("a control covers something", not controls.any(a => shown.any(b => a.overlaps(b)))),
    ("the page scrolls sideways", not tab.overflows_horizontally(css("html"))),
  ]

  checks.filter(((_, holds)) => not holds).map(((fault, _)) => "{width} by {height}: {fault}")
}

// A grid of colors from all over a three-crack bed.
fn picture(tab: BrowserTab) -> List<TestColor> {
  List.filled_by(
    30,
    i => tab.color_at(canvas(), scaled(tab, 6 + i % 6 * 30), scaled(tab, 30 + i / 6 * 27)),
  )
}

test "a phone that's turned sideways keeps its bed, and shows all of it with the controls" {
  set_time_limit(3m)
  (width, height) = each((360, 640), (390, 844))
  tab = open_phone(width, height)
  grains = numbers(tab, ".grains b")
  expect misfits_at(tab, height, width) == []
  expect tab.bounding_box(canvas()).height >= 0.6 * F64(width)
  wait(400ms)
  expect moods(tab).size == 3 and numbers(tab, ".grains b") == grains

  point_at(tab, 96, 80)
  tab.pointer_down()
  wait(1s)
  expect shows_finger(tab, 96) and moods(tab)[1] == "covered"
}

test "a bed of five cracks fits a phone either way up" {
  set_time_limit(3m)
  tab = open_phone(640, 360)
  expect misfits_at(tab, 640, 360) == []
  expect moods(tab).size == 5 and tab.bounding_box(canvas()).height >= 216.0
  expect misfits_at(tab, 360, 640) == []
  expect moods(tab).size == 5 and tab.bounding_box(canvas()).width == 360.0
}

test "a paused picture is the same after the phone is turned, and turned back" {
  set_time_limit(3m)
  tab = open_phone(360, 640)
  wait(500ms)
  tab.click("Pause")
  before = picture(tab)
  tab.resize(640, 360)
  wait(400ms)
  tab.resize(360, 640)
  wait(400ms)
  expect picture(tab) == before and tab.is_visible("Play")
}
