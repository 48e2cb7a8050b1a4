import test_tabs { css }
import ../viewer { open_desert, point_at, tap }

with test_tabs

test "a right click doesn't open a pool" {
  set_time_limit(10m)
  tab = open_desert()
  point_at(tab, vec2(-120, -250))
  tab.right_click(css("canvas"))
  expect tab.count(css(".pool-labels li")) == 3

  tap(tab, vec2(-120, -250))
  expect tab.count(css(".pool-labels li")) == 4
}
