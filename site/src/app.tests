import test_tabs { becomes_true, css, open_tab, role, wait }
import ./page_helpers {
  canvas, cell, hold_second_vent, moods, numbers, open_spring, point_at, pressures, scaled,
  shown_hint,
}

with test_tabs

test "the page shows water over sand over rock" {
  set_time_limit(3m)
  tab = open_tab("/")
  wait(100ms)
  [water, sand, rock] =
    [100.0, 400.0, 620.0].map(y => tab.color_at(css("canvas"), 20.0, y)) else panic("three")
  expect water.b > water.r + 60
  expect sand.r > sand.b
  expect rock.r + rock.g + rock.b < 150
}

test "covering a vent wakes another, and no grain is lost" {
  set_time_limit(3m)
  tab = open_spring()
  wait(1s)
  grains = numbers(tab, ".grains b")
  expect grains.size == 4 and grains[1] > grains[0] > grains[2] > grains[3] > 1000
  expect moods(tab) == ["asleep", "boiling", "asleep", "boiling", "asleep"]
  expect tab.texts(role(:status)).has("Press and hold on a boiling vent.")

  point_at(tab, cell(96, 80))
  tab.pointer_down()
  expect becomes_true(8s, () => [0, 2, 4].any(i => moods(tab)[i] == "boiling"))
  shares = numbers(tab, ".gauges b")
  expect moods(tab)[1] == "covered" and shares[1] <= 2 and shares.sum() == 100
  expect tab.is_visible("The water has broken through somewhere new.")
  expect numbers(tab, ".grains b") == grains
}

test "no teal shows through a boiling vent" {
  set_time_limit(3m)
  tab = open_spring()
  tab.click("Water's paths")
  wait(3s)
  for y in [98, 106, 114] {
    for x in 88..104 {
      color = tab.color_at(canvas(), scaled(tab, x), scaled(tab, y))
      expect 2 * color.r > color.g
    }
  }
}

test "the first minute goes as README.md says" {
  set_time_limit(6m)
  tab = open_spring()
  wait(3s)
  expect numbers(tab, ".gauges b") == [11, 33, 12, 33, 11]
  expect shown_hint(tab) == "Press and hold on a boiling vent."

  hold_second_vent(tab)
  expect shown_hint(tab) == "Keep holding. The water has to find another way up."
  wait(3s)
  expect shown_hint(tab) == "The water has broken through somewhere new."
  wait(2s)
  tab.pointer_up()
  expect becomes_true(2s, () => moods(tab)[1] == "boiling" and pressures(tab)[1] == 0)

  tab.click("Fresh sand")
  expect becomes_true(10s, () => moods(tab).count(mood => mood == "boiling") == 2)
  tab.click("Drop a pebble")
  expect becomes_true(10s, () => tab.texts(css(".gauges li")).has("0% plugged"))
  expect shown_hint(tab)
    == "A pebble has plugged a crack. You can drag it out. Pressure is building."
  wait(8s)
  expect not moods(tab).has("plugged")

  tab.type("Flow", "0")
  wait(1500ms)
  expect tab.texts(css(".gauges li")) == List.filled(5, "0% asleep")
  expect shown_hint(tab) == "With no flow, the sand settles. See how it has sorted itself."
}
