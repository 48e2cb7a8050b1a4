import shading { Vec2, vec2 }
import test_tabs { css, wait }
import ../viewer {
  click_place, color_of, drag, is_falcon_in_tree, is_slate, label_count, let_pass, open_desert,
  opening_scene, place_at, point_at, showers_held, shows_falcon_circling,
}

with test_tabs

// ## Pool

test "a right click doesn't open a pool" {
  set_time_limit(10m)
  tab = open_desert()
  point_at(tab, vec2(-120, -250))
  tab.right_click(css("canvas"))
  expect label_count(tab) == 3

  click_place(tab, vec2(-120, -250))
  expect label_count(tab) == 4
}

test "two taps spend the viewer's showers, and a third by tap or key only brings a message" {
  set_time_limit(10m)
  tab = open_desert()
  expect tab.texts(css(".segmented button"))[0] == "Pool 2 showers"
  for site in [vec2(-120, -250), vec2(-100, 280)] { click_place(tab, site) }
  expect showers_held(tab) == "0 showers" and tab.count(css(".toast")) == 0

  click_place(tab, vec2(550, -50))
  expect tab.has_text(css(".toast"), "You have no showers left. The next comes at dawn.")
  tab.press("o")
  expect tab.count(css(".toast")) == 2 and label_count(tab) == 5
}

test "two taps on one pool cost one shower" {
  set_time_limit(10m)
  (tab, sky_mirror) = (open_desert(), opening_scene().pools[1].at)
  tab.click("Pause")
  for _ in 0..2 { click_place(tab, sky_mirror) }
  expect showers_held(tab) == "1 shower" and tab.count(css(".toast")) == 0
}

test "with Pool chosen, a drag spends no shower" {
  set_time_limit(10m)
  tab = open_desert()
  drag(tab, (400.0, 130.0), (500.0, 200.0))
  expect label_count(tab) == 3 and showers_held(tab) == "2 showers" and not tab.is_visible("Undo")
}

test "the viewer is told when there's no room for another pool, and keeps the shower" {
  set_time_limit(20m)
  tab = open_desert()
  tab.click("Hurry")

  // The first night opens a fourth pool. The viewer opens three on day 2, and then one a day.
  for k in 0..5 {
    if k is 0 | 3 | 4 { wait(20s) }
    click_place(tab, vec2(F32(k) * 130 - 300, 280))
  }

  expect tab.count(css(".toast")) == 0 and label_count(tab) == 9
  wait(20s)
  click_place(tab, vec2(-120, -250))
  expect tab.has_text(css(".toast"), "There's no room for another pool.")
  expect showers_held(tab) == "1 shower"
}

// ## Falcon

test "the falcon leaves her perch for a tap, and follows a drag" {
  set_time_limit(10m)
  (tab, first, second) = (open_desert(), vec2(-150, 250), vec2(500, 280))
  expect is_slate(color_of(tab, Vec2.zero()))
  tab.click("Falcon")
  expect tab.is_visible("Tap or drag to steer the falcon over a shore.")
  click_place(tab, first)
  let_pass(tab, 4s)
  expect shows_falcon_circling(tab, first) and not is_slate(color_of(tab, Vec2.zero()))

  tab.pointer_down()
  point_at(tab, second)
  let_pass(tab, 5s)
  expect shows_falcon_circling(tab, second) and not shows_falcon_circling(tab, first)
}

test "the falcon goes back to her tree after a drag, though the button is still down" {
  set_time_limit(10m)
  tab = open_desert()
  tab.click("Falcon")
  tab.point_at(css("body"), 300.0, 450.0)
  tab.pointer_down()
  tab.point_at(css("body"), 200.0, 450.0)
  let_pass(tab, 24s)
  expect shows_falcon_circling(tab, place_at((200.0, 450.0))) and not is_falcon_in_tree(tab)
  let_pass(tab, 12s)
  expect is_falcon_in_tree(tab)
}
