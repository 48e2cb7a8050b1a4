import shading { vec2 }
import test_tabs { BrowserTab, css, wait }
import ../viewer { drag, label_boxes, let_pass, open_desert, shows_pool }

with test_tabs

test "a pause stops the desert, and a hurry runs it four times as fast" {
  set_time_limit(10m)
  tab = open_desert()
  tab.click("Pause")
  tally = tab.texts(css(".tally"))
  let_pass(tab, 2s)
  expect tab.texts(css(".tally")) == tally

  // The page opens 16 seconds into a day, and the afternoon starts at 54.4.
  tab.press("h")
  let_pass(tab, 9s)
  expect tab.texts(css(".clock")) == ["Morning of day 1"]
  let_pass(tab, 1s)
  expect tab.texts(css(".clock")) == ["Afternoon of day 1"]
}

test "at one frame a second, the desert goes at a quarter of its pace and doesn't catch up" {
  set_time_limit(10m)
  tab = open_desert()
  tab.set_frame_rate(1)
  wait(150s)
  expect tab.texts(css(".clock")) == ["Morning of day 1"]
  wait(10s)
  expect tab.texts(css(".clock")) == ["Afternoon of day 1"]
}

test "keys alone can steer the falcon, open a pool, zoom and follow a father" {
  set_time_limit(10m)
  tab = open_desert()
  for key in ["up", "up", "up", "up", "up", "down", "left", "left", "left", "right", "o", "z"] {
    tab.press(key)
  }

  let_pass(tab, 9s)
  expect shows_pool(tab, vec2(-80, -160) * 1.5)

  tab.press("f")
  expect tab.count(css(".father")) == 1
}

test "keys can move a close view to a pool at the side" {
  set_time_limit(10m)
  tab = open_desert()
  for key in ["z", "z", "z"] { tab.press(key) }
  before = label_places(tab)[1].0
  expect -600.0 < before < -200.0
  for _ in 0..6 { tab.press("shift+left") }
  expect label_places(tab)[1].0 == before + 600.0
}

fn label_places(tab: BrowserTab) -> List<(F64, F64)> { label_boxes(tab).map(box => (box.x, box.y)) }

test "keys take the view as far as a drag does, in every direction" {
  set_time_limit(10m)
  tab = open_desert()
  tab.press("p")
  tab.press("z")
  for (key, x, y) in [("left", 1, 0), ("up", 0, 1), ("right", -1, 0), ("down", 0, -1)] {
    before = label_places(tab)
    for _ in 0..6 { tab.press("shift+{key}") }
    by_keys = label_places(tab)
    drag(tab, (480.0, 300.0), (480.0 + F64(x) * 200.0, 300.0 + F64(y) * 200.0))
    expect by_keys == label_places(tab) and by_keys != before
  }
}
