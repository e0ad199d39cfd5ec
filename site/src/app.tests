import test_tabs { BrowserTab, css, open_tab, wait }

with test_tabs

fn canvas() -> Text { css("canvas") }

// Fewer frames make a test quicker, and the spring runs no slower.
fn open_spring() -> BrowserTab {
  tab = open_tab("/")
  tab.set_frame_rate(15)
  tab
}

// Converts cells to the pixels that a tab's steps take.
fn scaled(tab: BrowserTab, cells: Int) -> F64 {
  (F64(cells) + 0.5) * tab.bounding_box(canvas()).height / 160.0
}

fn point_at(tab: BrowserTab, x: Int, y: Int) {
  tab.point_at(canvas(), scaled(tab, x), scaled(tab, y))
}

// High in the water, only skin is more red than blue.
fn shows_finger(tab: BrowserTab, x: Int) -> Bool {
  color = tab.color_at(canvas(), scaled(tab, x), scaled(tab, 25))
  color.r > color.b
}

test "the page shows water over sand over rock" {
  tab = open_tab("/")
  wait(100ms)
  [water, sand, rock] =
    [100.0, 400.0, 620.0].map(y => tab.color_at(css("canvas"), 20.0, y)) else panic("three")
  expect water.b > water.r + 60
  expect sand.r > sand.b
  expect rock.r + rock.g + rock.b < 150
}

test "a finger comes down at a press, follows a drag, and leaves when it's let go" {
  tab = open_spring()
  point_at(tab, 60, 80)
  tab.pointer_down()
  wait(700ms)
  expect shows_finger(tab, 60) and not shows_finger(tab, 100)
  point_at(tab, 100, 60)
  wait(1s)
  expect shows_finger(tab, 100) and not shows_finger(tab, 60)
  tab.pointer_up()
  wait(700ms)
  expect not shows_finger(tab, 100)
}

test "a click that's over before the next frame still pokes the bed" {
  tab = open_spring()
  point_at(tab, 60, 80)
  tab.pointer_down()
  tab.pointer_up()
  wait(500ms)
  expect shows_finger(tab, 60)
  wait(1s)
  expect not shows_finger(tab, 60)
}

test "two fingers press at once, and both leave if the touch is interrupted" {
  tab = open_spring()
  tab.finger_down(canvas(), scaled(tab, 96), scaled(tab, 80))
  tab.finger_down(canvas(), scaled(tab, 224), scaled(tab, 80), finger: 2)
  wait(700ms)
  expect shows_finger(tab, 96) and shows_finger(tab, 224)
  tab.cancel_touch()
  wait(700ms)
  expect not shows_finger(tab, 96) and not shows_finger(tab, 224)
}
