import test_tabs { css }
import ../viewer { open_desert, opening_scene, point_at, tap }

with test_tabs

test "a right click doesn't open a pool" {
  set_time_limit(10m)
  tab = open_desert()
  point_at(tab, vec2(-120, -250))
  tab.right_click(css("canvas"))
  expect tab.count(css(".pool-labels li")) == 3

  tap(tab, vec2(-120, -250))
  expect tab.count(css(".pool-labels li")) == 4
}

test "two taps spend the viewer's showers, and a third by tap or key only brings a message" {
  set_time_limit(10m)
  tab = open_desert()
  expect tab.texts(css(".segmented button"))[0] == "Pool 2 showers"
  for site in [vec2(-120, -250), vec2(-100, 280)] { tap(tab, site) }
  expect tab.texts(css(".showers")) == ["0 showers"] and tab.count(css(".toast")) == 0

  tap(tab, vec2(550, -50))
  expect tab.has_text(css(".toast"), "You have no showers left. The next comes at dawn.")
  tab.press("o")
  expect tab.count(css(".toast")) == 2 and tab.count(css(".pool-labels li")) == 5
}

test "two taps on one pool cost one shower" {
  set_time_limit(10m)
  (tab, sky_mirror) = (open_desert(), opening_scene().pools[1].at)
  tab.click("Pause")
  for _ in 0..2 { tap(tab, sky_mirror) }
  expect tab.texts(css(".showers")) == ["1 shower"] and tab.count(css(".toast")) == 0
}
