import math { tau }
import test_tabs { TestColor }
import ../sim/day { ticks_per_second }
import ../viewer {
  color_of, hurry_through, is_water, label_texts, let_pass, open_desert, opening_scene, paleness,
  ring,
}

with test_tabs

test "a pool that has shrunk shows mud where its water was" {
  set_time_limit(10m)
  (tab, pool) = (open_desert(), opening_scene().pools[1])
  expect pool.radius < 40
  bearings = List.filled_by(12, k => F32(k) * tau / 12)
  expect bearings.count(bearing => is_water(color_of(tab, pool.shore(bearing, -9)))) >= 8
  expect bearings.count(bearing => is_water(color_of(tab, pool.shore(bearing, 2.5)))) <= 2
}

// Clay is tan. The sand is much redder, and mud is much darker.
fn is_clay(color: TestColor) -> Bool {
  color.r > 120 and color.r * 2 / 3 <= color.g < color.r and color.b < color.g - 15
}

test "a pool that dries up leaves a pan of cracked clay, which sand drifts over and buries" {
  set_time_limit(15m)
  var desert = opening_scene()
  (opened_at, site) = (desert.tick, desert.pools[0].at)
  while not desert.pools[0].is_dry() { desert.step() }

  tab = open_desert(pixel_ratio: 2.0)
  tab.click("Hurry")
  hurry_through(tab, desert.tick - opened_at)
  expect label_texts(tab)[0] == "Bone Pan 0.0 L Dry"
  bed = [F32(2), 6, 10, 14, 18, 22, 26, 30, 34, 38].flat_map(radius => ring(tab, site, radius))
  expect bed.count(is_clay) >= 100 and not bed.any(is_water)
  expect 8 <= bed.count(color => color.g < 105) <= 40  // These are its cracks.
  expect ring(tab, site, 75).count(is_clay) <= 2

  bare = paleness(tab, site, 14)
  hurry_through(tab, 10 * ticks_per_second)
  drifted = paleness(tab, site, 14)
  expect drifted < bare - 15

  // By the next morning, nothing is left of it.
  hurry_through(tab, 70 * ticks_per_second)
  expect paleness(tab, site, 14) < drifted - 15

  // Pale threads over the sand can pass for clay, so this dims them. A pan is drawn over them.
  tab.press("p")
  tab.press("b")
  let_pass(tab, 250ms)
  expect not ring(tab, site, 14).any(is_clay)
}
