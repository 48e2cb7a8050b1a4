import shading { vec2 }
import ./day { ticks_per_day }

const west = vec2(-300, 0)
const east = vec2(300, 0)
const far_away = vec2(0, 400)

fn desert_with(sites: [Vec2], nest_count: Size = 200) -> Desert {
  var desert = Desert(1, Land(1.6), nest_count)
  for site in sites { _ = desert.rain_at(site) }
  desert
}

fn Desert.run(edit self, ticks: Int) {
  for _ in 0..ticks { @step() }
}

// The falcon's own raids would muddle what a test measures, so this keeps her in one place.
fn Desert.run_with_falcon(edit self, place: Vec2, ticks: Int) {
  for _ in 0..ticks {
    @steer_falcon(place)
    @step()
  }
}

// Of the fathers whose nests are in a region, the percentage who favor this pool.
fn Desert.following(self, pool: PoolId, is_in_region: fn(Vec2) -> Bool) -> Int {
  locals = @birds.filter(bird => is_in_region(bird.route.nest))
  100 * locals.count(bird => @ledger.fathers[bird.id].memory.favorite() == pool) / locals.size
}

test "without crowds, the desert is divided by which pool is nearer" {
  var desert = desert_with([west, east])
  desert.run_with_falcon(far_away, ticks_per_day)
  expect desert.following(0, nest => nest.x < -40) == 100
  expect desert.following(1, nest => nest.x > 40) == 100
}

test "a new pool wins over the nests around it within a morning" {
  var desert = desert_with([west])
  desert.run_with_falcon(far_away, 500)
  expect desert.rain_at(east) == 1
  desert.run_with_falcon(far_away, 850)

  // The farthest fathers only have time for one more trip, and four in five spend it there.
  expect desert.following(1, nest => nest.x > 100) > 80
  expect desert.following(1, nest => nest.x < -100) == 0
}

test "a crowd drives fathers past the nearest pool" {
  sites = [Vec2.zero(), vec2(690, 0)]
  var quiet = desert_with(sites), crowded = desert_with(sites, 1600)
  quiet.run_with_falcon(far_away, 1300)
  crowded.run_with_falcon(far_away, 1300)
  expect quiet.following(1, nest => 0 < nest.x < 300) == 0
  expect crowded.following(1, nest => 0 < nest.x < 300) > 33
}

test "nobody is given a place at a full shore, or ahead of one who landed earlier" {
  var desert = desert_with([west], 1000), longest_queue = 0
  for _ in 0..500 {
    desert.step()
    soaking = desert.birds.filter(bird => bird.activity is :soaking)
    waiting = desert.birds.filter(bird => bird.activity is :waiting)
    for newcomer in soaking.filter(bird => bird.ticks == 1) {
      expect soaking.size <= desert.pools[0].places()
      expect waiting.all(bird => bird.stay_ticks <= newcomer.stay_ticks)
    }

    longest_queue = max(longest_queue, waiting.size)
  }

  expect longest_queue > 50
}

test "rain refills a pool that it falls beside, and can't open a tenth" {
  var desert = desert_with(List.filled_by(9, k => vec2(F32(k) * 150 - 600, 0)), 0)
  expect desert.rain_at(vec2(0, 300)) is none
  expect desert.rain_at(vec2(90, 30)) == 5
  expect desert.pools.size == 9
}

test "rain that's asked for beyond the desert falls at its edge" {
  desert = desert_with([vec2(9000, 0)], 0)
  expect desert.pools[0].at == vec2(desert.land.size.x / 2, 0)
}

test "left alone, pools dry up and others open, and everyone is home by dawn" {
  set_time_limit(120s)
  var desert = desert_with([west], 600)
  for _ in 0..14 {
    drunk_before = desert.ledger.drunk
    desert.run(ticks_per_day)
    expect desert.ledger.drunk > drunk_before
    expect desert.birds.all(bird => bird.activity is :resting)
  }

  expect desert.pools.all(pool => pool.at != west)
}

test "only the latest flights are kept" {
  var desert = desert_with([west, east], 1600)
  desert.run(1000)
  expect desert.flights.size == kept_flights and desert.flights.last()?.started == 1000
}

test "the falcon drives fathers to a distant pool, and they come back after she has gone" {
  // Without a third pool, the night's shower would open one that might draw them off.
  var desert = desert_with([west, east, vec2(650, -400)])
  desert.run(400)
  desert.run_with_falcon(west, 900)
  expect desert.following(1, nest => -200 < nest.x < 0) > 66

  desert.run_with_falcon(far_away, ticks_per_day)
  expect desert.following(0, nest => nest.x < -100) > 66
}

test "left alone, the falcon raids the busiest pool" {
  var desert = desert_with([vec2(650, 400), west])
  desert.run(raid_starts_at + 60)
  expect (desert.falcon.at - west).length() < 50
  expect desert.birds.any(bird => bird.activity is :fleeing)
}

test "no nest is left under a new pool" {
  var desert = desert_with([], 1600)
  expect desert.birds.any(bird => (bird.route.nest - east).length() < 44)
  _ = desert.rain_at(east)
  expect desert.birds.all(
    bird => (bird.route.nest - east).length() > 44 and bird.at == bird.route.nest
  )
}

// ## Whatever the viewer does

type Meddling = rain(x: i8, y: i8) | steer(x: i8, y: i8) | wait(ticks: u8)

// The proofs are about the ledger. This takes one step, and checks that the birds act it out.
fn Desert.step_and_check(edit self) {
  before = copy @ledger
  @step()
  var delivered = 0
  for bird in @birds {
    (was, now) = (before.fathers[bird.id], @ledger.fathers[bird.id])
    expect (now.trip is none) == (bird.activity is :resting) and bird.at.is_finite()
    if now.trip is some(trip) {
      pool = @pools.first_where(pool => pool.id == trip.pool) else panic("his pool has gone")
      expect (bird.route.landing - pool.at).length() < 76
      if now.carried() > was.carried() {
        expect (bird.at - pool.shore(pool.bearing_of(bird.at), 0)).length() < 7
      }
    } else if was.trip is not none {
      expect (bird.at - bird.route.nest).length() < 0.01 and bird.last_delivery <= was.soaked()
      delivered += bird.last_delivery
    }
  }

  expect @ledger.drunk == before.drunk + delivered
}

test "fathers soak at the shore that they chose, and only deliver at their nests" (
  meddling: List<Meddling>,
) {
  set_time_limit(120s)
  var desert = desert_with([west], 12)
  desert.run(200)
  for act in meddling {
    match act {
      :rain(x, y) => _ = desert.rain_at(vec2(F32(x), F32(y)) * 6)
      :steer(x, y) => desert.steer_falcon(vec2(F32(x), F32(y)) * 6)
      :wait(ticks) => for _ in 0..ticks { desert.step_and_check() }
    }
  }

  for _ in 0..300 { desert.step_and_check() }
}

test "a desert with no water at all gets a shower on its first night" {
  var desert = desert_with([], 12)
  for _ in 0..ticks_per_day { desert.step_and_check() }
  expect desert.flights.is_empty() and desert.pools.size == 1
  for _ in 0..ticks_per_day { desert.step_and_check() }
  expect desert.ledger.drunk > 0
}

test "a flight is recorded with its trip's pool and its scouting mark" {
  var desert = desert_with([west, east])
  for _ in 0..800 {
    desert.step()
    leaving = desert.birds.filter(bird => bird.has_just_set_out())
    trips = leaving.filter_map(bird => desert.ledger.fathers[bird.id].trip)
    flights = desert.flights.filter(flight => flight.started == desert.tick)
    expect flights.map(flight => (flight.pool, flight.is_scouting))
      == trips.map(trip => (trip.pool, trip.is_scouting))
  }
}
