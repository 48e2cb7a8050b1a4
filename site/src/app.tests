import shading { vec2 }
import test_tabs { css, open_tab, role, wait }
import ./viewer {
  click_place, color_of, is_sand, label_texts, let_pass, open_desert, opening_scene, showers_held,
  shows_pool,
}

with test_tabs

test "the page opens on three pools in red sand" {
  set_time_limit(10m)
  tab = open_desert()
  pools = opening_scene().pools
  expect pools.size == 3
  for pool in pools { expect shows_pool(tab, pool.at) }
  expect is_sand(color_of(tab, vec2(-680, 420)))
}

test "the README's first visit goes as it says" {
  set_time_limit(10m)
  (tab, pools) = (open_desert(), opening_scene().pools)
  wait(3s)
  expect tab.texts(css(".pool-labels b")) == ["Bone Pan", "Sky Mirror", "Honey Well"]
  expect showers_held(tab) == "2 showers"

  tab.press("p")
  halfway = pools[1].at.mix(pools[2].at, 0.5)
  click_place(tab, halfway)
  expect label_texts(tab)[3].starts_with("Sage Spring 0.0 L") and showers_held(tab) == "1 shower"

  tab.press("p")
  let_pass(tab, 10s)
  expect shows_pool(tab, halfway)

  tab.press("h")
  wait(95s)
  expect tab.has_text(css(".toast"), "Season 1 is over")
  tab.click("Season")
  expect tab.count(css(".record tbody tr")) == 5
}

test "the desert is drawn again after the GPU is lost" {
  set_time_limit(10m)
  tab = open_desert()
  tab.lose_gpu(missing_for: 1s)
  let_pass(tab, 4s)
  expect shows_pool(tab, opening_scene().pools[0].at)
}

test "a browser with no GPU is told so" {
  expect open_tab("/").texts(role(:alert)) == ["This page needs a browser that has WebGPU."]
}
