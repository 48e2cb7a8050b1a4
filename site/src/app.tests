import math { tau }
import shading { Vec2, direction, vec2 }
import test_tabs { BrowserTab, TestColor, css, open_tab, role, wait }
import ./sim/bird { Bird }
import ./sim/day { ticks_per_second }
import ./sim/desert { Desert }
import ./sim/pool { Pool, outline }
import ./sim/route { Route }
import ./viewer {
  click_place, color_of, hurry_through, is_sand, is_water, label_texts, let_pass, open_desert,
  opening_scene, paleness, ring, shows_pool,
}

with test_tabs

test "the page opens on three pools in red sand" {
  set_time_limit(10m)
  tab = open_desert()
  pools = opening_scene().pools
  expect pools.size == 3
  for pool in pools { expect shows_pool(tab, pool.at) }
  expect is_sand(color_of(tab, vec2(-680, 420)))
}

test "a pool that has shrunk shows mud where its water was" {
  set_time_limit(10m)
  (tab, pool) = (open_desert(), opening_scene().pools[1])
  expect pool.radius < 40
  bearings = List.filled_by(12, k => F32(k) * tau / 12)
  expect bearings.count(bearing => is_water(color_of(tab, pool.shore(bearing, -9)))) >= 8
  expect bearings.count(bearing => is_water(color_of(tab, pool.shore(bearing, 2.5)))) <= 2
}

// Clay is tan. The sand is much redder, and mud is much darker.
fn is_clay(color: TestColor) -> Bool {
  color.r > 120 and color.r * 2 / 3 <= color.g < color.r and color.b < color.g - 15
}

test "a pool that dries up leaves a pan of cracked clay, which sand drifts over and buries" {
  set_time_limit(15m)
  var desert = opening_scene()
  (opened_at, site) = (desert.tick, desert.pools[0].at)
  while not desert.pools[0].is_dry() { desert.step() }

  tab = open_desert(pixel_ratio: 2.0)
  tab.click("Hurry")
  hurry_through(tab, desert.tick - opened_at)
  expect label_texts(tab)[0] == "Bone Pan 0.0 L Dry"
  bed = [F32(2), 6, 10, 14, 18, 22, 26, 30, 34, 38].flat_map(radius => ring(tab, site, radius))
  expect bed.count(is_clay) >= 100 and not bed.any(is_water)
  expect 8 <= bed.count(color => color.g < 105) <= 40  // These are its cracks.
  expect ring(tab, site, 75).count(is_clay) <= 2

  bare = paleness(tab, site, 14)
  hurry_through(tab, 10 * ticks_per_second)
  drifted = paleness(tab, site, 14)
  expect drifted < bare - 15

  // By the next morning, nothing is left of it.
  hurry_through(tab, 70 * ticks_per_second)
  expect paleness(tab, site, 14) < drifted - 15

  // Pale threads over the sand can pass for clay, so this dims them. A pan is drawn over them.
  tab.press("p")
  tab.press("b")
  let_pass(tab, 250ms)
  expect not ring(tab, site, 14).any(is_clay)
}

test "night turns the sand dark and lights up the nests, and morning brings the sand back" {
  set_time_limit(10m)
  (tab, corner) = (open_desert(), vec2(-680, 420))
  by_day = color_of(tab, corner)
  let_pass(tab, 55s)
  expect 15 < color_of(tab, corner).r < by_day.r / 2
  nests = opening_scene().birds[..10].map(bird => bird.route.nest)
  expect nests.count(nest => paleness(tab, nest, 2.2) > paleness(tab, nest, 7) + 12) >= 7

  let_pass(tab, 25s)
  expect (color_of(tab, corner).r - by_day.r).abs() < 5
}

test "the desert is drawn again after the GPU is lost" {
  set_time_limit(10m)
  tab = open_desert()
  tab.lose_gpu(missing_for: 1s)
  let_pass(tab, 4s)
  expect shows_pool(tab, opening_scene().pools[0].at)
}

test "a browser with no GPU is told so" {
  expect open_tab("/").texts(role(:alert)) == ["This page needs a browser that has WebGPU."]
}

// The average color of the routes to a pool, at a point where they've drawn together.
fn fan_color(tab: BrowserTab, desert: Desert, pool: Int) -> TestColor {
  flights = desert.flights.filter(flight => flight.pool == pool and not flight.is_scouting)
  colors = flights[..30].map(flight => color_of(tab, flight.route.point(0.6)))
  TestColor {
    r: colors.sum(c => c.r) / 30,
    g: colors.sum(c => c.g) / 30,
    b: colors.sum(c => c.b) / 30,
  }
}

test "each pool's flights draw a pale fan in its own color" {
  set_time_limit(10m)
  (tab, desert) = (open_desert(), opening_scene())
  (bone, sky, honey) =
    (fan_color(tab, desert, 0), fan_color(tab, desert, 1), fan_color(tab, desert, 2))
  bare = color_of(tab, vec2(-680, 420))
  for fan in [bone, sky, honey] { expect fan.g > bare.g + 40 }

  // The sand shows through every fan, so they're compared with each other.
  expect sky.b - sky.g > bone.b - bone.g + 8 and bone.b - bone.g > honey.b - honey.g + 8
}

// The first frame is drawn a third of the way through a tick.
fn first_seen_at(bird: Bird) -> Vec2 { bird.position(0.33) }

test "fathers fly out buff, and come home with blue breasts" {
  set_time_limit(10m)
  (tab, desert) = (open_desert(pixel_ratio: 2.0), opening_scene())
  high = desert.birds.filter(bird => bird.height(0) == 1)
  dry = high
    .filter(bird => bird.activity is :flying_out)[..20]
    .map(bird => color_of(tab, first_seen_at(bird)))
  wet = high
    .filter(bird => desert.ledger.fathers[bird.id].carried() > 400)[..20]
    .map(bird => color_of(tab, first_seen_at(bird)))

  // A few are hidden under other birds.
  expect dry.count(color => color.g > 150 and color.r > color.g > color.b) >= 16
  expect wet.count(is_water) >= 16
}

test "a scout has a ring round him" {
  set_time_limit(10m)
  (tab, desert) = (open_desert(pixel_ratio: 2.0), opening_scene())
  for is_scouting in [true, false] {
    birds = desert.birds.filter(
      bird => bird.height(0) == 1
        and desert.ledger.fathers[bird.id].trip?.is_scouting == is_scouting
    )
    ringed = birds[..8].count(bird => {
      at = first_seen_at(bird)
      paleness(tab, at, 7.2) > paleness(tab, at, 10) + 17
    })

    expect if is_scouting { ringed >= 6 } else { ringed <= 2 }
  }
}

fn is_down(color: TestColor) -> Bool { color.g > 110 and color.b < color.g - 20 }

test "chicks wait in the nests of fathers who are away" {
  set_time_limit(10m)
  tab = open_desert(pixel_ratio: 2.0)

  // These are under the blue fan, where nothing else is yellow.
  away =
    opening_scene().birds.filter(bird => bird.activity is :soaking and bird.route.nest.x < -450)
  nests = away[..10].map(bird => bird.route.nest)
  expect nests.count(nest => (ring(tab, nest, 1.1) + ring(tab, nest, 1.9)).any(is_down)) >= 8
  expect nests.count(nest => ring(tab, nest, 5).any(is_down)) <= 3
}

test "after the falcon's raid, thirsty broods have dark rings round them" {
  set_time_limit(10m)
  tab = open_desert(pixel_ratio: 2.0)
  var desert = opening_scene()
  let_pass(tab, 18s)
  for _ in 0..18 * ticks_per_second { desert.step() }

  for is_thirsty in [true, false] {
    birds =
      desert.birds.filter(bird => desert.ledger.season.broods[bird.id].is_thirsty() == is_thirsty)

    // The ring spreads and fades, so it may be at any of these radii, or between two calls.
    calling = birds[..5].count(bird => {
      reds = [F32(4), 5, 6, 7, 8, 12].map(
        radius => ring(tab, bird.route.nest, radius).sum(color => color.r) / 12
      )
      reds.any(red => red < reds[5] - 40)
    })

    expect if is_thirsty { calling >= 2 } else { calling == 0 }
  }
}

// How much the picture flickers along a stretch of a route that's two dashes long.
fn flicker(tab: BrowserTab, route: Route) -> Int {
  step = 1 / (route.landing - route.nest).length()
  greens = List.filled_by(16, k => color_of(tab, route.point(0.2 + F32(k) * step)).g)
  (greens.max() else 0) - (greens.min() else 0)
}

// The recent flight whose thread has the fewest others near it, a fifth of the way along.
fn loneliest_route(desert: Desert, is_scouting: Bool) -> Route {
  samples =
    desert.flights.flat_map(flight => List.filled_by(20, k => flight.route.point(F32(k) / 20)))
  desert.flights
      .filter(
        flight => flight.is_scouting == is_scouting and 80 < desert.tick - flight.started < 110
      )
      .map(flight => flight.route)
      .min_by(route => samples.count(sample => (sample - route.point(0.2)).length() < 25))
    else panic("nobody has flown lately")
}

test "a scout's thread is dashed, and an ordinary one is solid" {
  set_time_limit(10m)
  (tab, desert) = (open_desert(pixel_ratio: 2.0), opening_scene())
  expect flicker(tab, loneliest_route(desert, true))
    > flicker(tab, loneliest_route(desert, false)) + 20
}

test "a tap brings a shower, which leaves a pool" {
  set_time_limit(10m)
  (tab, site) = (open_desert(), vec2(-120, -250))
  expect not shows_pool(tab, site)
  sunlit = ring(tab, site, 68).sum(color => color.r)
  click_place(tab, site)
  let_pass(tab, 1s)
  expect ring(tab, site, 68).sum(color => color.r) < sunlit - 100

  // The cloud has gone by now, and it's raining.
  let_pass(tab, 5s)
  expect ring(tab, site, 68).sum(color => color.r) < sunlit - 100
  let_pass(tab, 4s)
  expect shows_pool(tab, site)
}

// Of twelve places on a cloud's dial, how many are lit.
fn dial_marks(tab: BrowserTab, site: Vec2) -> Int {
  ring(tab, site, 54).count(color => color.r > 190 and color.g > 220 and color.b > 235)
}

test "a tap shows at once where its shower is, by day and by night, with a dial that runs down" {
  set_time_limit(10m)
  tab = open_desert()
  for site in [vec2(-120, -250), opening_scene().pools[1].at] {
    tab.press("p")
    click_place(tab, site)
    let_pass(tab, 250ms)
    expect dial_marks(tab, site) >= 11

    tab.press("p")
    let_pass(tab, 2750ms)
    expect 4 <= dial_marks(tab, site) <= 6

    // The second tap comes at night.
    let_pass(tab, 51s)
    expect dial_marks(tab, site) == 0
  }
}

fn is_green(color: TestColor) -> Bool { color.g > color.b + 10 and color.r < color.g + 15 }

test "the falcon's tree is green" {
  set_time_limit(10m)
  expect ring(open_desert(), vec2(-13, 4), 3).count(is_green) >= 8
}

fn redness(tab: BrowserTab, place: Vec2) -> Int { ring(tab, place, 3).sum(color => color.r) / 12 }

test "her tree's shadow lies to the west in the morning, and to the east at dusk" {
  set_time_limit(10m)
  (tab, west, east) = (open_desert(), vec2(-36, -13), vec2(26, -5))
  expect redness(tab, west) < redness(tab, east) - 40
  let_pass(tab, 49s)
  expect tab.texts(css(".clock")) == ["Dusk of day 1"]
  expect redness(tab, east) < redness(tab, west) - 40
}

// Of sixty places that follow a pool's outline at this distance, how many are green.
fn greens_round(tab: BrowserTab, pool: Pool, reach: F32) -> Int {
  List
    .filled_by(60, k => F32(k) * tau / 60)
    .count(
      bearing => is_green(
        color_of(tab, pool.at + direction(bearing) * (reach * outline(pool.seed, bearing)))
      )
    )
}

test "grass grows in patches at the rim of a pool's pan" {
  set_time_limit(10m)
  (tab, pool) = (open_desert(pixel_ratio: 2.0), opening_scene().pools[0])
  expect 8 <= greens_round(tab, pool, 52) <= 40
  expect greens_round(tab, pool, 44) <= 2 and greens_round(tab, pool, 70) <= 2
}
