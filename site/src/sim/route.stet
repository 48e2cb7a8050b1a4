// The curve that a bird flies between his nest and a pool.
import shading { Vec2, direction, mix, saturate, sin, smoothstep }
import ./pool { Pool }

// A bird covers this distance in a tick.
const flight_speed = 4.5

// Wet feathers lose this many drops in each tick of flight.
pub const drying_rate = 2

// Routes gather into this many flyways round each pool, as a feather's barbs gather to its shaft.
const flyways = 7.0

// A quadratic Bézier curve, which bends toward `via`.
pub data Route { nest: Vec2, via: Vec2, landing: Vec2 }

pub fn Route.new(nest: Vec2, pool: Pool, landing: Vec2) -> Route {
  bearing = pool.bearing_of(nest)
  flyway = bearing - sin(bearing * flyways + pool.seed) / flyways
  reach = ((nest - pool.at).length() + (landing - pool.at).length()) / 2
  Route { nest, via: pool.at + direction(flyway + 0.16) * reach, landing }
}

// The point that's `along` the route, from 0 at the nest to 1 at the pool.
pub fn Route.point(self, along: F32) -> Vec2 {
  @nest.mix(@via, along).mix(@via.mix(@landing, along), along)
}

pub fn Route.ticks(self) -> Int { flight_ticks(@nest, @landing) }

// How much of the route is behind a bird after so many ticks. He's slowest at either end of it.
pub fn Route.progress(self, ticks: F32) -> F32 {
  elapsed = saturate(ticks / F32(@ticks()))
  mix(elapsed, smoothstep(0, 1, elapsed), 0.5)
}

pub fn flight_ticks(from: Vec2, to: Vec2) -> Int {
  1 + ((to - from).length() / flight_speed).to_int_clamped()
}

test "a route joins the nest to the landing place, and takes longer the farther that is" {
  pool = Pool(0, shading.vec2(500, 0), 2)
  route = Route(Vec2.zero(), pool, shading.vec2(450, 0))
  expect route.point(0) == Vec2.zero() and (route.point(1) - shading.vec2(450, 0)).length() < 0.01
  expect route.ticks() == 101
  expect flight_ticks(pool.at, pool.at) == 1
}
