import shading { vec2 }
import test_tabs { css }
import ../viewer { let_pass, open_desert, shows_pool }

with test_tabs

test "a pause stops the desert, and a hurry runs it four times as fast" {
  set_time_limit(10m)
  tab = open_desert()
  tab.click("Pause")
  tally = tab.texts(css(".tally"))
  let_pass(tab, 2s)
  expect tab.texts(css(".tally")) == tally

  // The page opens 16 seconds into a day, and the afternoon starts at 54.4.
  tab.press("h")
  let_pass(tab, 9s)
  expect tab.texts(css(".clock")) == ["Morning of day 2"]
  let_pass(tab, 1s)
  expect tab.texts(css(".clock")) == ["Afternoon of day 2"]
}

test "keys alone can steer the falcon, open a pool, zoom and follow a father" {
  set_time_limit(10m)
  tab = open_desert()
  for key in ["up", "up", "up", "up", "up", "down", "left", "left", "left", "right", "o", "z"] {
    tab.press(key)
  }

  let_pass(tab, 4s)
  expect shows_pool(tab, vec2(-80, -160) * 1.5)

  tab.press("f")
  expect tab.count(css(".father")) == 1
}

test "keys can move a close view to a pool at the side" {
  set_time_limit(10m)
  tab = open_desert()
  for key in ["z", "z", "z"] { tab.press(key) }
  expect tab.bounding_boxes(css(".pool-labels li"))[1].x < -200.0
  for _ in 0..6 { tab.press("shift+left") }
  expect 200.0 < tab.bounding_boxes(css(".pool-labels li"))[1].x < 700.0
}
