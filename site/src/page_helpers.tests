// Steps that the page's tests share.
import test_tabs { BrowserTab, css, open_tab }

pub fn canvas() -> Text { css("canvas") }

// Fewer frames make a test quicker, and the spring runs no slower.
pub fn open_spring() -> BrowserTab {
  tab = open_tab("/")
  tab.set_frame_rate(15)
  tab
}

// Converts cells to the pixels that a tab's steps take.
pub fn scaled(tab: BrowserTab, cells: Int) -> F64 {
  (F64(cells) + 0.5) * tab.bounding_box(canvas()).height / 160.0
}

pub fn point_at(tab: BrowserTab, x: Int, y: Int) {
  tab.point_at(canvas(), scaled(tab, x), scaled(tab, y))
}

// The pointer turns into a hand over a pebble.
pub fn has_pebble_at(tab: BrowserTab, x: Int, y: Int) -> Bool {
  point_at(tab, x, y)
  tab.count(css("canvas.over-pebble")) == 1
}
