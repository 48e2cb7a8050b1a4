import math { tau }
import shading { Vec2, direction, vec2 }
import test_tabs { BrowserTab, TestColor, css }
import ../sim/pool { outline }
import ../viewer { color_of, let_pass, open_desert, opening_scene, ring }

with test_tabs

fn is_green(color: TestColor) -> Bool { color.g > color.b + 10 and color.r < color.g + 15 }

test "the falcon's tree is green" {
  set_time_limit(10m)
  expect ring(open_desert(), vec2(-13, 4), 3).count(is_green) >= 8
}

fn redness(tab: BrowserTab, place: Vec2) -> Int { ring(tab, place, 3).sum(color => color.r) / 12 }

test "her tree's shadow lies to the west in the morning, and to the east at dusk" {
  set_time_limit(10m)
  (tab, west, east) = (open_desert(), vec2(-36, -13), vec2(26, -5))
  expect redness(tab, west) < redness(tab, east) - 40
  let_pass(tab, 49s)
  expect tab.texts(css(".clock")) == ["Dusk of day 1"]
  expect redness(tab, east) < redness(tab, west) - 40
}

// Of sixty places that follow a pool's outline at this distance, how many are green.
fn greens_round(tab: BrowserTab, pool: Pool, reach: F32) -> Int {
  List
    .filled_by(60, k => F32(k) * tau / 60)
    .count(
      bearing => is_green(
        color_of(tab, pool.at + direction(bearing) * (reach * outline(pool.seed, bearing)))
      )
    )
}

test "grass grows in patches at the rim of a pool's pan" {
  set_time_limit(10m)
  (tab, pool) = (open_desert(pixel_ratio: 2.0), opening_scene().pools[0])
  expect 8 <= greens_round(tab, pool, 52) <= 40
  expect greens_round(tab, pool, 44) <= 2 and greens_round(tab, pool, 70) <= 2
}
