import test_tabs { css, open_tab, wait }

with test_tabs

test "the page shows water over sand over rock" {
  tab = open_tab("/")
  wait(100ms)
  [water, sand, rock] =
    [100.0, 400.0, 620.0].map(y => tab.color_at(css("canvas"), 20.0, y)) else panic("three")
  expect water.b > water.r + 60
  expect sand.r > sand.b
  expect rock.r + rock.g + rock.b < 150
}
