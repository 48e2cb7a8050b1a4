import shading { vec2 }
import test_tabs
import ../viewer { color_of, let_pass, open_desert, opening_scene, paleness }

with test_tabs

test "night turns the sand dark and lights up the nests, and morning brings the sand back" {
  set_time_limit(10m)
  (tab, corner) = (open_desert(), vec2(-680, 420))
  by_day = color_of(tab, corner)
  let_pass(tab, 55s)
  expect 15 < color_of(tab, corner).r < by_day.r / 2
  nests = opening_scene().birds[..10].map(bird => bird.route.nest)
  expect nests.count(nest => paleness(tab, nest, 2.2) > paleness(tab, nest, 7) + 12) >= 7

  let_pass(tab, 25s)
  expect (color_of(tab, corner).r - by_day.r).abs() < 5
}
