// Steps that the page's tests share.
import test_tabs { BrowserTab, becomes_true, css, open_blank_tab, open_tab, role, wait }
import ./rules/bed { Spot }

// Where the first pebbles' middles come to rest, within a few cells. These places and the cracks'
// are written out, and not taken from the code, so that the tests notice if it moves them.
pub const first_pebbles = [cell(22, 82), cell(138, 82), cell(186, 82), cell(298, 81)]
pub const rightmost = first_pebbles[3]
pub const crack_columns = [40, 96, 156, 224, 280]

pub fn cell(x: Int, y: Int) -> Spot { Spot { x, y } }

pub fn canvas() -> Text { css("canvas") }

// Fewer frames make a test quicker, and the spring runs no slower.
pub fn open_spring() -> BrowserTab {
  tab = open_tab("/")
  tab.set_frame_rate(15)
  tab
}

// With a touch screen, the controls are larger.
pub fn open_phone(width: Int, height: Int) -> BrowserTab {
  tab = open_blank_tab()
  tab.add_touch_screen()
  tab.resize(width, height)
  tab.visit("/")
  tab.set_frame_rate(15)
  tab
}

pub fn moods(tab: BrowserTab) -> List<Text> { tab.texts(css(".gauges span")) }

pub fn shown_hint(tab: BrowserTab) -> Text { tab.texts(role(:status)).join("") }

pub fn numbers(tab: BrowserTab, selector: Str) -> List<Int> {
  tab.texts(css(selector)).filter_map(text => text.replace(",", "").replace("%", "").to_int())
}

// What each gauge gives a screen reader.
pub fn pressures(tab: BrowserTab) -> List<Int> {
  List.filled_by(moods(tab).size, i => {
    shown = tab.attribute(css(".gauges li:nth-child({i + 1}) [role=meter]"), "aria-valuenow")
    shown?.to_int() else panic("each gauge has a meter")
  })
}

// Converts cells to the pixels that a tab's steps take.
pub fn scaled(tab: BrowserTab, cells: Int) -> F64 {
  (F64(cells) + 0.5) * tab.bounding_box(canvas()).height / 160.0
}

pub fn point_at(tab: BrowserTab, at: Spot) {
  tab.point_at(canvas(), scaled(tab, at.x), scaled(tab, at.y))
}

pub fn touch(tab: BrowserTab, finger: Int, at: Spot) {
  tab.finger_down(canvas(), scaled(tab, at.x), scaled(tab, at.y), finger: finger)
}

pub fn slide(tab: BrowserTab, finger: Int, to: Spot) {
  tab.finger_move(canvas(), scaled(tab, to.x), scaled(tab, to.y), finger: finger)
}

pub fn hold_second_vent(tab: BrowserTab) {
  point_at(tab, cell(crack_columns[1], 80))
  tab.pointer_down()
  expect becomes_true(2s, () => moods(tab)[1] == "covered")
}

// Drags one of the first pebbles down onto each of these cracks, in order. Touches 1, 2 and so on
// are left holding them.
pub fn hold_plugs(tab: BrowserTab, cracks: [Int]) {
  for i, crack in cracks {
    touch(tab, i + 1, first_pebbles[i])
    slide(tab, i + 1, cell(crack_columns[crack], 60))
  }

  wait(500ms)
  for i, crack in cracks { slide(tab, i + 1, cell(crack_columns[crack], 159)) }
  expect becomes_true(15s, () => cracks.all(crack => moods(tab)[crack] == "plugged"))
}

// The pointer turns into a hand over a pebble.
pub fn has_pebble_at(tab: BrowserTab, at: Spot) -> Bool {
  point_at(tab, at)
  tab.count(css("canvas.over-pebble")) == 1
}

// High in the water, only skin is more red than blue.
pub fn shows_finger(tab: BrowserTab, x: Int) -> Bool {
  color = tab.color_at(canvas(), scaled(tab, x), scaled(tab, 25))
  color.r > color.b
}
