import shading { vec2 }
import test_tabs { open_tab, role }
import ./viewer { color_of, is_sand, let_pass, open_desert, opening_scene, shows_pool }

with test_tabs

test "the page opens on three pools in red sand" {
  set_time_limit(10m)
  tab = open_desert()
  pools = opening_scene().pools
  expect pools.size == 3
  for pool in pools { expect shows_pool(tab, pool.at) }
  expect is_sand(color_of(tab, vec2(-680, 420)))
}

test "the desert is drawn again after the GPU is lost" {
  set_time_limit(10m)
  tab = open_desert()
  tab.lose_gpu(missing_for: 1s)
  let_pass(tab, 4s)
  expect shows_pool(tab, opening_scene().pools[0].at)
}

test "a browser with no GPU is told so" {
  expect open_tab("/").texts(role(:alert)) == ["This page needs a browser that has WebGPU."]
}
