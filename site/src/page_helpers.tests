// Steps that the page's tests share.
import test_tabs { BrowserTab, css, open_blank_tab, open_tab }

pub fn canvas() -> Text { css("canvas") }

// Fewer frames make a test quicker, and the spring runs no slower.
pub fn open_spring() -> BrowserTab {
  tab = open_tab("/")
  tab.set_frame_rate(15)
  tab
}

// With a touch screen, the controls are larger.
pub fn open_phone(width: Int, height: Int) -> BrowserTab {
  tab = open_blank_tab()
  tab.add_touch_screen()
  tab.resize(width, height)
  tab.visit("/")
  tab.set_frame_rate(15)
  tab
}

pub fn moods(tab: BrowserTab) -> List<Text> { tab.texts(css(".gauges span")) }

pub fn numbers(tab: BrowserTab, selector: Str) -> List<Int> {
  tab.texts(css(selector)).filter_map(text => text.replace(",", "").replace("%", "").to_int())
}

// What each gauge gives a screen reader.
pub fn pressures(tab: BrowserTab) -> List<Int> {
  List.filled_by(moods(tab).size, i => {
    shown = tab.attribute(css(".gauges li:nth-child({i + 1}) [role=meter]"), "aria-valuenow")
    shown?.to_int() else panic("each gauge has a meter")
  })
}

// Converts cells to the pixels that a tab's steps take.
pub fn scaled(tab: BrowserTab, cells: Int) -> F64 {
  (F64(cells) + 0.5) * tab.bounding_box(canvas()).height / 160.0
}

pub fn point_at(tab: BrowserTab, x: Int, y: Int) {
  tab.point_at(canvas(), scaled(tab, x), scaled(tab, y))
}

// The pointer turns into a hand over a pebble.
pub fn has_pebble_at(tab: BrowserTab, x: Int, y: Int) -> Bool {
  point_at(tab, x, y)
  tab.count(css("canvas.over-pebble")) == 1
}

// High in the water, only skin is more red than blue.
pub fn shows_finger(tab: BrowserTab, x: Int) -> Bool {
  color = tab.color_at(canvas(), scaled(tab, x), scaled(tab, 25))
  color.r > color.b
}
