import shading { Vec2, vec2 }
import test_tabs { BrowserTab }
import ../viewer { click_place, let_pass, open_desert, opening_scene, ring, shows_pool }

with test_tabs

test "a tap brings a shower, which leaves a pool" {
  set_time_limit(10m)
  (tab, site) = (open_desert(), vec2(-120, -250))
  expect not shows_pool(tab, site)
  sunlit = ring(tab, site, 68).sum(color => color.r)
  click_place(tab, site)
  let_pass(tab, 1s)
  expect ring(tab, site, 68).sum(color => color.r) < sunlit - 100

  // The cloud has gone by now, and it's raining.
  let_pass(tab, 5s)
  expect ring(tab, site, 68).sum(color => color.r) < sunlit - 100
  let_pass(tab, 4s)
  expect shows_pool(tab, site)
}

// Of twelve places on a cloud's dial, how many are lit.
fn dial_marks(tab: BrowserTab, site: Vec2) -> Int {
  ring(tab, site, 54).count(color => color.r > 190 and color.g > 220 and color.b > 235)
}

test "a tap shows at once where its shower is, by day and by night, with a dial that runs down" {
  set_time_limit(10m)
  tab = open_desert()
  for site in [vec2(-120, -250), opening_scene().pools[1].at] {
    tab.press("p")
    click_place(tab, site)
    let_pass(tab, 250ms)
    expect dial_marks(tab, site) >= 11

    tab.press("p")
    let_pass(tab, 2750ms)
    expect 4 <= dial_marks(tab, site) <= 6

    // The second tap comes at night.
    let_pass(tab, 51s)
    expect dial_marks(tab, site) == 0
  }
}
