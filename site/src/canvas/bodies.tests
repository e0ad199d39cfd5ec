// The proofs keep water out of the cells that a body covers. These tests read the canvas's pixels,
// to check that those are the cells where it's drawn.
import test_tabs { BrowserTab, wait }
import ../page_helpers {
  canvas, cell, first_pebbles, has_pebble_at, open_spring, scaled, slide, touch,
}
import ../rules/bed { Spot }
import ../world/finger { Touch }
import ../world/spring { Spring }

with test_tabs

// In the top left corner, this many cells each way show nothing but water.
const clear_columns = 34
const clear_rows = 26

// Draws the corner as it's shown. A cell is `#` if it's solid and drawn over, and `+` if it's drawn
// over and touches a solid one. It's `!` if it's drawn over farther out, or is solid and bare.
fn compare_with_canvas(tab: BrowserTab, body: Body) -> Text {
  var marks = ""
  for y in 0..clear_rows {
    water = tab.color_at(canvas(), scaled(tab, 0), scaled(tab, y))
    for x in 0..clear_columns {
      color = tab.color_at(canvas(), scaled(tab, x), scaled(tab, y))
      change = (color.r - water.r).abs() + (color.g - water.g).abs() + (color.b - water.b).abs()
      marks.add(mark(change > 6, body.covers(Spot { x, y }), touches(body, Spot { x, y })))
    }

    marks.add("\n")
  }

  marks
}

table mark(is_drawn: Bool, is_solid: Bool, is_touching: Bool) -> Str {
  true  | true  | _    => "#"
  true  | false | true => "+"
  false | false | _    => "."
  _     | _     | _    => "!"
}

fn touches(body: Body, spot: Spot) -> Bool {
  [-1, 0, 1].any(dx => [-1, 0, 1].any(dy => body.covers(spot.moved(dx, dy))))
}

// How far the pebble at `center` reaches one way. The pointer finds it from 3 cells farther out.
fn reach_of_pebble(tab: BrowserTab, center: Spot, dx: Int, dy: Int) -> Int {
  var reach = 0
  while has_pebble_at(tab, center.moved((reach + 1) * dx, (reach + 1) * dy)) { reach += 1 }
  reach - 3
}

test "a pebble is drawn over all of its solid cells, and at most one cell beyond them" {
  set_time_limit(12m)
  tab = open_spring()
  x = each(first_pebbles).x
  y = [78, 84].first_where(row => has_pebble_at(tab, cell(x, row)))
    else panic("one has landed here")
  center = Spot { x: 16, y: 13 }
  touch(tab, 1, cell(x, y))
  wait(100ms)
  slide(tab, 1, center)
  wait(1500ms)

  half_width = reach_of_pebble(tab, center, 1, 0)
  half_height = reach_of_pebble(tab, center, 0, 1)
  marks = compare_with_canvas(tab, Body { kind: :pebble, center, half_width, half_height })
  expect marks.has('#') and not marks.has('!')
}

test "a finger is drawn over all of its solid cells, and at most one cell beyond them" {
  set_time_limit(12m)
  tab = open_spring()
  wait(1s)
  at = Spot { x: 16, y: 120 }
  touch(tab, 1, at)

  // A frame is four ticks. The tip passes through the corner in the first, and then the shaft.
  var twin = Spring(1, 1)
  for frames in [1, 1, 1, 15, 45] {
    wait(67ms * frames)
    for _ in 0..4 * frames { twin.tick(0, [Touch { id: 1, at }]) }
    marks = compare_with_canvas(tab, twin.fingers[0].body)
    expect marks.has('#') and not marks.has('!')
  }
}
