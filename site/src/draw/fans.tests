import shading { vec2 }
import test_tabs { BrowserTab, TestColor }
import ../viewer { color_of, open_desert, opening_scene }

with test_tabs

// The average color of the routes to a pool, at a point where they've drawn together.
fn fan_color(tab: BrowserTab, desert: Desert, pool: Int) -> TestColor {
  flights = desert.flights.filter(flight => flight.pool == pool and not flight.is_scouting)
  colors = flights[..30].map(flight => color_of(tab, flight.route.point(0.6)))
  TestColor {
    r: colors.sum(c => c.r) / 30,
    g: colors.sum(c => c.g) / 30,
    b: colors.sum(c => c.b) / 30,
  }
}

test "each pool's flights draw a pale fan in its own color" {
  set_time_limit(10m)
  (tab, desert) = (open_desert(), opening_scene())
  (bone, sky, honey) =
    (fan_color(tab, desert, 0), fan_color(tab, desert, 1), fan_color(tab, desert, 2))
  bare = color_of(tab, vec2(-680, 420))
  for fan in [bone, sky, honey] { expect fan.g > bare.g + 40 }

  // The sand shows through every fan, so they're compared with each other.
  expect sky.b - sky.g > bone.b - bone.g + 8 and bone.b - bone.g > honey.b - honey.g + 8
}

// How much the picture flickers along a stretch of a route that's two dashes long.
fn flicker(tab: BrowserTab, route: Route) -> Int {
  step = 1 / (route.landing - route.nest).length()
  greens = List.filled_by(16, k => color_of(tab, route.point(0.2 + F32(k) * step)).g)
  (greens.max() else 0) - (greens.min() else 0)
}

// The recent flight whose thread has the fewest others near it, a fifth of the way along.
fn loneliest_route(desert: Desert, is_scouting: Bool) -> Route {
  samples =
    desert.flights.flat_map(flight => List.filled_by(20, k => flight.route.point(F32(k) / 20)))
  desert.flights
      .filter(
        flight => flight.is_scouting == is_scouting and 80 < desert.tick - flight.started < 110
      )
      .map(flight => flight.route)
      .min_by(route => samples.count(sample => (sample - route.point(0.2)).length() < 25))
    else panic("nobody has flown lately")
}

test "a scout's thread is dashed, and an ordinary one is solid" {
  set_time_limit(10m)
  (tab, desert) = (open_desert(pixel_ratio: 2.0), opening_scene())
  expect flicker(tab, loneliest_route(desert, true))
    > flicker(tab, loneliest_route(desert, false)) + 20
}
