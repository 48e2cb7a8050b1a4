import shading { vec2 }
import ../rules/father { Trip }
import ./cloud { cloud_ticks }
import ./day { ticks_per_day }

const west = vec2(-300, 0)
const east = vec2(300, 0)
const far_away = vec2(0, 400)

fn desert_with(sites: [Vec2], nest_count: Size = 200) -> Desert {
  var desert = Desert(1, Land(1.6), nest_count)
  for site in sites { _ = desert.send_free_shower(site) }
  desert
}

// Sites from west to east, far enough apart that each gets a pool of its own.
fn row_of_sites(count: Size, y: F32) -> List<Vec2> {
  List.filled_by(count, k => vec2(F32(k) * 150 - 600, y))
}

fn Desert.run(edit self, ticks: Int) {
  for _ in 0..ticks { @step() }
}

// The falcon's own raids would muddle what a test measures, so this keeps her in one place.
fn Desert.run_with_falcon(edit self, place: Vec2, ticks: Int) {
  for _ in 0..ticks {
    @steer_falcon(place)
    @step()
  }
}

// Of the fathers whose nests are in a region, the percentage who favor this pool.
fn Desert.following(self, pool: PoolId, is_in_region: fn(Vec2) -> Bool) -> Int {
  locals = @birds.filter(bird => is_in_region(bird.route.nest))
  100 * locals.count(bird => @ledger.fathers[bird.id].memory.favorite() == pool) / locals.size
}

test "without crowds, the desert is divided by which pool is nearer" {
  var desert = desert_with([west, east])
  desert.run_with_falcon(far_away, ticks_per_day)
  expect desert.following(0, nest => nest.x < -40) == 100
  expect desert.following(1, nest => nest.x > 40) == 100
}

test "a new pool wins over the nests around it within a morning" {
  var desert = desert_with([west])
  desert.run_with_falcon(far_away, 500)
  expect desert.send_free_shower(east) == 1
  desert.run_with_falcon(far_away, 850)

  // The farthest fathers only have time for one more trip, and four in five spend it there.
  expect desert.following(1, nest => nest.x > 100) > 80
  expect desert.following(1, nest => nest.x < -100) == 0
}

test "a crowd drives fathers past the nearest pool" {
  sites = [Vec2.zero(), vec2(690, 0)]
  var quiet = desert_with(sites), crowded = desert_with(sites, 1600)
  quiet.run_with_falcon(far_away, 1300)
  crowded.run_with_falcon(far_away, 1300)
  expect quiet.following(1, nest => 0 < nest.x < 300) == 0
  expect crowded.following(1, nest => 0 < nest.x < 300) > 33
}

test "nobody is given a place at a full shore, or ahead of one who landed earlier" {
  var desert = desert_with([west], 1000), longest_queue = 0
  for _ in 0..500 {
    desert.step()
    soaking = desert.birds.filter(bird => bird.activity is :soaking)
    waiting = desert.birds.filter(bird => bird.activity is :waiting)
    for newcomer in soaking.filter(bird => bird.ticks == 1) {
      expect soaking.size <= desert.pools[0].places()
      expect waiting.all(bird => bird.stay_ticks <= newcomer.stay_ticks)
    }

    longest_queue = max(longest_queue, waiting.size)
  }

  expect longest_queue > 50
}

test "rain refills a pool that it falls beside, and can't open a tenth" {
  var desert = desert_with(row_of_sites(9, 0), 0)
  expect desert.send_free_shower(vec2(0, 300)) is none
  expect desert.send_free_shower(vec2(90, 30)) == 5
  expect desert.pools.size == 9
}

test "rain that's asked for beyond the desert falls at its edge" {
  desert = desert_with([vec2(9000, 0)], 0)
  expect desert.pools[0].at == vec2(desert.land.size.x / 2, 0)
}

test "only the latest flights are kept" {
  var desert = desert_with([west, east], 1600)
  desert.run(1000)
  expect desert.flights.size == kept_flights and desert.flights.last()?.started == 1000
}

test "the falcon drives fathers to a distant pool, and they come back after she has gone" {
  // Without a third pool, the night's shower would open one that might draw them off.
  var desert = desert_with([west, east, vec2(650, -400)])
  desert.run(400)
  desert.run_with_falcon(west, 900)
  expect desert.following(1, nest => -200 < nest.x < 0) > 66

  desert.run_with_falcon(far_away, ticks_per_day)
  expect desert.following(0, nest => nest.x < -100) > 66
}

test "left alone, the falcon raids the busiest pool" {
  var desert = desert_with([vec2(650, 400), west])
  desert.run(raid_starts_at + 60)
  expect (desert.falcon.at - west).length() < 50
  expect desert.birds.any(bird => bird.activity is :fleeing)
}

test "no nest is left under a new pool" {
  var desert = desert_with([], 1600)
  expect desert.birds.any(bird => (bird.route.nest - east).length() < 44)
  _ = desert.send_free_shower(east)
  expect desert.birds.all(
    bird => (bird.route.nest - east).length() > 44 and bird.at == bird.route.nest
  )
}

test "a brood that a pool at the edge displaces stays in the desert" {
  desert = desert_with(row_of_sites(9, 410), 1600)
  expect desert.birds.count(bird => desert.land.confine(bird.route.nest) != bird.route.nest) == 0
}

// ## Acting out the ledger

// The proofs are about the ledger. This takes one step, and checks that the birds act it out.
fn Desert.step_and_check(edit self) {
  trips = @ledger.fathers.map(father => father.trip)
  (pools, levels, drunk) = (copy @pools, copy @ledger.pools, @ledger.drunk)
  @step()

  var delivered = 0, soaked = List.filled(max_pools, 0)
  for bird in @birds {
    (was, now) = (trips[bird.id], @ledger.fathers[bird.id].trip)
    expect (now is none) == (bird.activity is :resting) and bird.at.is_finite()
    if now is some(trip) {
      if was is none { @check_departure(bird, trip) }
      @check_trip(bird, was else trip, trip)
      soaked[trip.pool] += trip.soaked - (was?.soaked else 0)
    } else if was is some(trip) {
      @check_arrival(bird, trip)
      delivered += bird.last_delivery
    }
  }

  expect @ledger.drunk == drunk + delivered
  @check_pools(pools, levels, soaked)
  @check_queues()
}

fn is_at_nest(bird: Bird) -> Bool { (bird.at - bird.route.nest).length() < 0.01 }

fn Desert.pool_of(self, trip: Trip) -> Pool {
  @pools.first_where(pool => pool.id == trip.pool) else panic("his pool has gone")
}

fn Desert.check_departure(self, bird: Bird, trip: Trip) {
  expect is_at_nest(bird) and trip.carried == 0
  memory = @ledger.fathers[bird.id].memory
  if trip.is_scouting {
    expect not @pool_of(trip).is_dry()
  } else {
    best = @pools.min_by(pool => (-(memory.delivery(pool.id) else -1), pool.id))
    expect trip.pool == best?.id
  }
}

fn Desert.check_trip(self, bird: Bird, was: Trip, trip: Trip) {
  pool = @pool_of(trip)
  expect (trip.pool, trip.is_scouting) == (was.pool, was.is_scouting)
  expect (bird.route.landing - pool.at).length() < 76
  if bird.activity is :waiting | :soaking { expect (bird.at - pool.at).length() < 76 }
  if trip.carried > was.carried or trip.soaked > was.soaked {
    expect bird.activity is :soaking
    expect (bird.at - pool.shore(pool.bearing_of(bird.at), 0)).length() < 7
  }
}

fn Desert.check_arrival(self, bird: Bird, trip: Trip) {
  expect is_at_nest(bird) and bird.last_delivery <= trip.soaked
  expect @ledger.fathers[bird.id].memory.delivery(trip.pool) == bird.last_delivery
}

// A pool's number may be given out again in the tick that it's buried, so this goes by its site.
fn is_among(pool: Pool, pools: [Pool]) -> Bool { pools.any(other => other.at == pool.at) }

// `levels` has each pool's drops before the step, and `soaked` has what fathers took from it.
fn Desert.check_pools(self, before: [Pool], levels: [Int], soaked: [Int]) {
  expect @pools.sum(pool => @ledger.pools[pool.id]) == @ledger.in_pools()
  for was in before {
    if not is_among(was, @pools) { expect levels[was.id] == 0 and was.dry_ticks >= 200 }
  }

  for pool in @pools {
    // The weather has its turn, and sets the shore, before the fathers soak.
    drops = @ledger.pools[pool.id] + soaked[pool.id]
    expect pool.radius == 44 * (F32(drops) / 5_000_000).sqrt()
    if drops > levels[pool.id] {
      expect pool.rain_ticks > 0 or before.any(was => was.id == pool.id and was.rain_ticks == 1)
    }

    if not is_among(pool, before) {
      expect @ledger.fathers.all(father => father.memory.delivery(pool.id) is none)
    }
  }
}

// One who has only just landed, or come back from a fright, wasn't there when places were given
// out.
fn Desert.check_queues(self) {
  for pool in @pools {
    var soaking = 0, longest_wait = 0, shortest_served: Int? = none
    for bird in @birds {
      if bird.activity is not :waiting | :soaking or bird.ticks == 0 { continue }
      if not @ledger.fathers[bird.id].is_visiting(pool.id) { continue }
      if bird.activity is :waiting {
        longest_wait = max(longest_wait, bird.stay_ticks)
      } else {
        soaking += 1
        if bird.ticks == 1 {
          shortest_served = min(shortest_served else bird.stay_ticks, bird.stay_ticks)
        }
      }
    }

    if shortest_served is some(wait) { expect soaking <= pool.places() and longest_wait <= wait }
  }
}

test "left alone, pools dry up and others open, and everyone is home by dawn" {
  set_time_limit(5m)
  var desert = desert_with([west], 600)
  var longest_queue = 0, has_met_dry_pool = false, has_met_falcon = false
  for _ in 0..14 {
    drunk_before = desert.ledger.drunk
    for _ in 0..ticks_per_day {
      desert.step_and_check()
      waiting = desert.birds.filter(bird => bird.activity is :waiting)
      longest_queue = max(longest_queue, waiting.count(bird => bird.ticks > 0))
      if desert.birds.any(bird => bird.activity is :fleeing) { has_met_falcon = true }
      for trip in waiting.filter_map(bird => desert.ledger.fathers[bird.id].trip) {
        if desert.pool_of(trip).is_dry() { has_met_dry_pool = true }
      }
    }

    expect desert.ledger.drunk > drunk_before
    expect desert.birds.all(bird => bird.activity is :resting)
  }

  // The checks met the hard cases, including the first pool's burial and the reuse of its number.
  expect longest_queue > 30 and has_met_dry_pool and has_met_falcon
  expect desert.pools.all(pool => pool.at != west) and desert.pools.any(pool => pool.id == 0)
}

const nightfall = 1376

// Evaporates all but a few drops of a pool, which would otherwise take days.
fn Desert.parch(edit self, left: Size, pool: PoolId = 0) {
  @ledger.dry_pool(pool, @ledger.pools[pool] - left)
}

fn Desert.run_checked_until(edit self, tick: Int) {
  while @tick < tick { @step_and_check() }
}

test "a pan is buried at nightfall, if it has been dry for ten seconds" {
  dry_ticks = each(199, 200)
  var desert = desert_with([west], 0)
  desert.run(nightfall - dry_ticks)
  desert.parch(0)
  desert.run_checked_until(ticks_per_day)
  expect desert.pools.any(pool => pool.at == west) == (dry_ticks == 199)
}

test "a pan isn't buried while a father is still on his way home from it" {
  corner = vec2(-690, 430)
  var desert = desert_with([corner])
  desert.run(1000)
  desert.parch(0)
  desert.run_checked_until(nightfall + 1)
  expect desert.ledger.fathers.any(father => father.is_visiting(0))
  expect desert.pools[0].at == corner and desert.pools[0].is_covered()

  desert.run_checked_until(3 * ticks_per_day)
  expect desert.pools.all(pool => pool.at != corner)
}

test "a pan is buried even if some fathers get nothing from any other pool" {
  (corner, tended) = (vec2(-690, -430), [vec2(690, -430), vec2(690, -300), vec2(560, -430)])
  var desert = desert_with([corner])
  desert.run(ticks_per_day / 2)
  desert.parch(0)
  for _ in 0..3 {
    for site in tended { _ = desert.send_free_shower(site) }
    desert.run_checked_until(desert.tick + ticks_per_day)
  }

  expect not desert.pools.any(pool => pool.at == corner)
}

test "a new pool doesn't inherit the fan of a buried one that had its number" {
  var desert = desert_with([Vec2.zero()], 50)
  desert.run(800)
  desert.parch(0)
  desert.run_checked_until(nightfall)
  expect desert.flights.size > 100

  desert.step()
  expect desert.pools.map(pool => pool.id) == [0] and desert.pools[0].at != Vec2.zero()
  expect desert.flights.size == 0
}

// ## Whatever the viewer does

type Meddling =
  | free_shower(x: i8, y: i8)
  | tap(x: i8, y: i8)
  | undo
  | steer(x: i8, y: i8)
  | wait(ticks: u8)

// Showers and touches fall on a grid round `center`, whose points are `spacing` apart.
fn Desert.suffer(edit self, meddling: [Meddling], center: Vec2, spacing: F32) {
  for act in meddling {
    match act {
      :free_shower(x, y) => _ = @send_free_shower(center + vec2(F32(x), F32(y)) * spacing)
      :tap(x, y) => _ = @spend_shower(center + vec2(F32(x), F32(y)) * spacing)
      :undo => @take_back_shower()
      :steer(x, y) => @steer_falcon(center + vec2(F32(x), F32(y)) * spacing)
      :wait(ticks) => for _ in 0..ticks { @step_and_check() }
    }
  }
}

test "fathers soak at the shore that they chose, and only deliver at their nests" (
  meddling: List<Meddling>,
) {
  set_time_limit(120s)
  var desert = desert_with([west], 12)
  desert.run(200)
  desert.suffer(meddling, Vec2.zero(), 6)
  for _ in 0..300 { desert.step_and_check() }
}

test "they do so too when they queue for the last of a puddle" (meddling: List<Meddling>) {
  set_time_limit(5m)
  var desert = desert_with([west], 100)
  desert.run(shower_ticks)
  desert.parch(20_000)
  desert.run_checked_until(200)
  expect desert.birds.count(bird => bird.activity is :waiting and bird.ticks > 0) > 10

  desert.suffer(meddling, west, 1.5)
  for _ in 0..300 { desert.step_and_check() }
}

test "every nest is on dry ground in the desert, wherever pools are opened" (
  showers: List<(i8, i8)>,
  shape: u8,
) {
  var desert = Desert(1, Land(F32(shape) / 100), 400)
  for (x, y) in showers { _ = desert.send_free_shower(vec2(F32(x), F32(y)) * 7) }
  for bird in desert.birds {
    nest = bird.route.nest
    expect nest.x.abs() <= desert.land.size.x / 2 and nest.y.abs() <= desert.land.size.y / 2
    expect desert.pools.all(pool => (nest - pool.at).length() > 43)
  }
}

test "a dry pan is gone in three nights, wherever the viewer keeps water" (
  pan: (i8, i8),
  oasis: (i8, i8),
) {
  set_time_limit(5m)
  var desert = desert_with([vec2(F32(pan.0), F32(pan.1)) * 8], 30)
  desert.run(ticks_per_day / 2)
  desert.parch(0)

  // Three full pools are enough to keep the night from opening a nearer one.
  center = desert.land.confine(vec2(F32(oasis.0), F32(oasis.1)) * 8) * 0.9
  for _ in 0..3 {
    for k in 0..3 {
      _ = desert.send_free_shower(center + direction(F32(k) * tau / 3) * 80)
    }

    desert.run(ticks_per_day)
  }

  expect not desert.pools.any(pool => pool.is_dry())
}

test "a desert with no water at all gets a shower on its first night" {
  var desert = desert_with([], 12)
  for _ in 0..ticks_per_day { desert.step_and_check() }
  expect desert.flights.is_empty() and desert.pools.size == 1
  for _ in 0..ticks_per_day { desert.step_and_check() }
  expect desert.ledger.drunk > 0
}

test "with no room for another pool, the night's shower refills the lowest" {
  var desert = desert_with(row_of_sites(9, -400), 0)
  desert.run(nightfall - 1)
  for id in 0..max_pools {
    desert.parch(if id == 6 { 5000 } else { 20_000 }, pool: id)
  }

  desert.run_checked_until(ticks_per_day)
  expect desert.pools.filter(pool => pool.radius == full_radius).map(pool => pool.id) == [6]
}

test "a flight is recorded with its trip's pool and its scouting mark" {
  var desert = desert_with([west, east])
  for _ in 0..800 {
    desert.step()
    leaving = desert.birds.filter(bird => bird.has_just_set_out())
    trips = leaving.filter_map(bird => desert.ledger.fathers[bird.id].trip)
    flights = desert.flights.filter(flight => flight.started == desert.tick)
    expect flights.map(flight => (flight.pool, flight.is_scouting))
      == trips.map(trip => (trip.pool, trip.is_scouting))
  }
}

// ## Seasons

test "a season is five days, from dawn to dawn, and the next follows at once" {
  var desert = desert_with([west], 0), turns = List<(Int, Int, Int)>()
  for _ in 0..6 * ticks_per_day {
    day_before = desert.ledger.season.day()
    desert.step()
    season = desert.ledger.season
    if season.day() != day_before { turns.push((desert.tick, season.number, season.day())) }
  }

  expect turns
    == [(1600, 1, 2), (3200, 1, 3), (4800, 1, 4), (6400, 1, 5), (8000, 2, 1), (9600, 2, 2)]
}

test "the opening scene is on the first day, and no brood counts the day before" {
  desert = Desert.opening_scene(Land(1.6))
  season = desert.ledger.season
  expect (season.number, season.day()) == (1, 1)
  expect season.broods.all(brood => brood.stage == 0 and brood.water <= 1000)
  expect 0 < season.broods.sum(brood => brood.water) < desert.ledger.drunk / 2
}

test "a father rests once his brood has fledged, and sets out for the next with what he knew" {
  var desert = desert_with([], 1)
  site = desert.birds[0].route.nest * 0.9
  _ = desert.send_free_shower(site)
  desert.run_checked_until(4 * ticks_per_day)
  (memory, drunk) = (copy desert.ledger.fathers[0].memory, desert.ledger.drunk)
  expect desert.ledger.season.broods[0].is_fledged() and memory.favorite() == 0

  desert.run_checked_until(5 * ticks_per_day)
  expect desert.flights.all(flight => flight.started < 4 * ticks_per_day)
  expect desert.ledger.fathers[0].memory == memory and desert.ledger.drunk == drunk
  expect desert.ledger.season.broods[0].stage == 0

  desert.run_checked_until(5 * ticks_per_day + 11 * ticks_per_second)
  expect desert.flights.any(flight => flight.started > 5 * ticks_per_day and not flight.is_scouting)
}

test "each brood leaves once in a season: as it fledges, or else on foot at the end" {
  var desert = desert_with([west, east], 300), left = List<(Int, Departure)>()
  for day in 1..=6 {
    desert.run(ticks_per_day)
    for departure in desert.departures { left.push((day, departure)) }
  }

  fledged = desert.ledger.season.last_days.map(day => day.fledged)
  expect left.size == 300 and 0 < fledged[3] < fledged[4] < 300
  expect left.count(((day, brood)) => day == 4 and brood.stage == 4) == fledged[3]
  expect left.count(((day, brood)) => day == 5 and brood.stage == 4) == fledged[4] - fledged[3]
  expect left.count(((day, brood)) => day == 5 and brood.stage < 4) == 300 - fledged[4]
}

// ## The viewer's showers

test "the viewer has two showers, and then one more each dawn, up to three" {
  var busy = Desert.opening_scene(Land(1.6))
  var idle = copy busy
  outcomes =
    [vec2(-120, -250), vec2(-100, 280), vec2(550, -50)].map(site => busy.spend_shower(site))
  expect outcomes == [:spent, :spent, :none_left] and busy.sites().size == 5
  busy.run(2 * ticks_per_day - busy.tick - 1)
  expect busy.showers.held == 0
  busy.step()
  expect busy.showers.held == 1 and busy.ledger.season.days.map(day => day.showers_spent) == [2]

  for _ in 0..2 {
    idle.run(ticks_per_day)
    expect idle.showers.held == 3
  }
}

test "a pool that's under a shower takes no other until that has ended" {
  var desert = desert_with([west], 0)
  desert.run(shower_ticks - 1)
  expect desert.spend_shower(west + 70) == :already_raining and desert.pools[0].rain_ticks == 1
  desert.step()
  expect desert.spend_shower(west + 70) == :spent
  for _ in 1..cloud_ticks + shower_ticks {
    expect desert.spend_shower(west) == :already_raining
    desert.step()
  }

  expect desert.ledger.pools[0] == 5_000_000
  expect desert.showers.held == 1 and desert.pools.size == 1
}

test "a shower that's refused for want of room is kept" {
  var desert = desert_with(row_of_sites(9, 0), 0)
  expect desert.spend_shower(vec2(0, 300)) == :no_room and desert.showers.held == 2
}

test "a night shower is free, and comes even if the viewer has none" {
  var desert = desert_with([], 0)
  for site in [west, east] { _ = desert.spend_shower(site) }
  desert.run(nightfall + 1)
  expect desert.pools.size == 3 and (desert.showers.held, desert.showers.spent_today) == (0, 2)
}

test "a shower that's spent on a pan just before its burial still fills it" {
  var desert = desert_with([west], 0)
  desert.run(100)
  desert.parch(0)
  desert.run(nightfall - 100)
  expect desert.pools[0].is_covered() and desert.spend_shower(west) == :spent
  desert.run(cloud_ticks + 2 * shower_ticks)
  expect desert.pools.any(pool => pool.id == 0 and pool.at == west)
  expect desert.ledger.pools[0] == 5_000_000
}

test "the viewer's shower waits five seconds, and then opens its pool" {
  var desert = desert_with([], 0)
  _ = desert.spend_shower(east)
  desert.run(99)
  expect desert.spend_shower(east + 70) == :already_raining
  expect desert.pools.is_empty() and desert.sites() == [Site { pool: 0, at: east }]
  desert.step()
  expect desert.cloud is none and desert.ledger.pools[0] > 0
  expect desert.pools.map(pool => pool.at) == [east]
}

test "spending another makes the one before fall at once" {
  var desert = desert_with([], 0)
  for site in [west, east] { _ = desert.spend_shower(site) }
  desert.run(shower_ticks)
  expect desert.ledger.pools[..2] == [5_000_000, 0]
  expect desert.cloud?.site == Site { pool: 1, at: east }
}

// Puddles along the north edge, on the last tick before a night that will bring a shower. The
// lower a puddle's number, the less it has.
fn puddles_at_dusk(count: Size) -> Desert {
  var desert = desert_with(row_of_sites(count, -400), 0)
  desert.run(nightfall - 1)
  for id in 0..count { desert.parch(5000 + 1000 * id, pool: id) }
  desert.step()
  desert
}

test "a cloud keeps the last of the room for nine from another tap, and from the night" {
  var desert = puddles_at_dusk(8)
  expect desert.spend_shower(east) == :spent and desert.spend_shower(west) == :no_room
  desert.run_checked_until(ticks_per_day)
  expect desert.pools.filter(pool => pool.radius == full_radius).map(pool => pool.id) == [0, 8]
  expect desert.pools[8].at == east
}

test "the night doesn't refill the pool that the viewer is about to" {
  var desert = puddles_at_dusk(9)
  _ = desert.spend_shower(desert.pools[0].at)
  desert.run_checked_until(ticks_per_day)
  expect desert.pools.filter(pool => pool.radius == full_radius).map(pool => pool.id) == [0, 1]
}

test "a night shower never picks a place under the viewer's cloud, even in a crowded desert" {
  // Between them, these nine cover nearly all the ground that the night picks from.
  var desert = Desert(1, Land { size: vec2(760, 760) }, 0)
  for k in 0..8 {
    _ = desert.send_free_shower(vec2(F32(k / 3 - 1), F32(k % 3 - 1)) * 170)
  }

  expect desert.spend_shower(vec2(170, 170)) == :spent
  picked = List.filled_by(300, _ => desert.thirstiest_place())
  hit = Set.of(picked.filter_map(place => desert.site_near(place)?.pool))
  expect hit.size == 8 and not hit.has(8)
}

// ## Taking one back

fn Desert.is_same_as(self, other: Desert) -> Bool {
  (@tick, @showers, @cloud, @falcon) == (other.tick, other.showers, other.cloud, other.falcon)
    and @ledger == other.ledger
    and @pools == other.pools
    and @birds == other.birds
    and @flights == other.flights
}

test "a shower can be taken back for just under five seconds, and only once" {
  ticks = each(0, 1, 99, 100, 101)
  var desert = desert_with([], 0)
  _ = desert.spend_shower(east)
  desert.run(ticks)
  for _ in 0..2 { desert.take_back_shower() }
  desert.run(200)
  expect (desert.showers.held, desert.showers.spent_today, desert.pools.size)
    == if ticks < 100 { (2, 0, 0) } else { (1, 1, 1) }
}

test "only the latest is taken back, and a tap that costs nothing doesn't change which that is" {
  var desert = desert_with([], 0)
  for site in [west, east] { _ = desert.spend_shower(site) }
  desert.run(30)
  expect [west, east, far_away].map(site => desert.spend_shower(site))
    == [:already_raining, :already_raining, :none_left]
  expect desert.cloud?.ticks_left == 70

  for _ in 0..2 { desert.take_back_shower() }
  desert.run(200)
  expect desert.showers.held == 1 and desert.pools.map(pool => pool.at) == [west]
}

test "the desert goes on just as if a shower that's taken back had never been spent" {
  set_time_limit(2m)

  // These are a busy morning, and just before three dawns: one that finds the viewer with two
  // showers, one with three, and one that ends the season.
  tick = each(400, 1599, 3150, 7950)
  (site, ticks) = (each(west, east), each(1, 99))
  var untapped = desert_with([west], 50)
  untapped.run(tick)
  var tapped = copy untapped
  expect tapped.spend_shower(site) == :spent
  tapped.run(ticks)
  untapped.run(ticks)
  tapped.take_back_shower()
  expect tapped.is_same_as(untapped)

  tapped.run(200)
  untapped.run(200)
  expect tapped.is_same_as(untapped)
}

test "taking one back after dawn leaves yesterday's other showers in its row" {
  var desert = desert_with([], 0)
  desert.run(ticks_per_day - 10)
  for site in [vec2(-690, 430), vec2(690, 430)] { _ = desert.spend_shower(site) }
  desert.run(20)
  expect desert.ledger.season.days.map(day => day.showers_spent) == [2]
  desert.take_back_shower()
  expect desert.ledger.season.days.map(day => day.showers_spent) == [1]
  expect (desert.showers.held, desert.showers.spent_today) == (2, 0)
}

test "taking one back frees its room, and leaves a night shower that began meanwhile" {
  var desert = puddles_at_dusk(8)
  _ = desert.spend_shower(east)
  desert.run(10)
  desert.take_back_shower()
  desert.run(cloud_ticks + shower_ticks)
  expect desert.pools.size == 8 and desert.ledger.pools[0] == 5_000_000
  expect desert.spend_shower(west) == :spent
}

test "a night shower can't be taken back" {
  var desert = desert_with([], 0)
  desert.run(nightfall + 1)
  before = copy desert
  desert.take_back_shower()
  expect desert.pools[0].rain_ticks > 0 and desert.is_same_as(before)
}

// ## Against a plain model

// The rules of seasons, showers and Undo, worked out from nothing but the birds' landings and what
// came of each tap. `latest` is the viewer's latest shower, until it's taken back.
data Model {
  stages: List<Int>,
  water: List<Int>,
  rows: List<season.Day> = [],
  best: Int = 0,
  held: Int = 2,
  spent: Int = 0,
  drunk_at_dawn: Int = 0,
  latest: Spending? = none,
}

// `held_without` is how many showers the viewer would have now, if it had never been spent.
data Spending { tick: Int, held_without: Int }

fn Model.new(nests: Size) -> Model {
  Model { stages: List.filled(nests, 0), water: List.filled(nests, 0) }
}

// The showers that are falling, or waiting to.
fn Desert.showers_in_sight(self) -> Int {
  @pools.count(pool => pool.rain_ticks > 0) + (if @cloud is none { 0 } else { 1 })
}

fn Model.tap(edit self, edit desert: Desert, place: Vec2) {
  in_sight = desert.showers_in_sight()
  is_spent = desert.spend_shower(place) is :spent
  expect desert.showers_in_sight() == in_sight + (if is_spent { 1 } else { 0 })
  if is_spent {
    @latest = Spending { tick: desert.tick, held_without: @held }
    (@held, @spent) = (@held - 1, @spent + 1)
  }

  expect desert.showers.held == @held
}

fn Model.undo(edit self, edit desert: Desert) {
  var in_sight = desert.showers_in_sight()
  desert.take_back_shower()
  if @latest.take() is some(latest) and desert.tick < latest.tick + 100 {
    (@held, in_sight) = (latest.held_without, in_sight - 1)
    day = latest.tick / 1600
    if day < @rows.size { @rows[day].showers_spent -= 1 } else { @spent -= 1 }
  }

  expect desert.showers.held == @held and desert.showers_in_sight() == in_sight
}

fn Model.step(edit self, edit desert: Desert) {
  was_out = desert.birds.map(bird => bird.activity is not :resting)
  desert.step()
  for id, bird in desert.birds {
    if was_out[id] and bird.activity is :resting { @water[id] += bird.last_delivery }
    if bird.has_just_set_out() { expect @stages[id] < 4 }
  }

  if desert.tick % 1600 == 0 { @pass_dawn(desert.ledger.drunk) }
  now = desert.ledger.season
  expect now.broods.all(brood => brood.stage < 4 or not brood.is_thirsty())
  for id, brood in now.broods {
    expect (brood.stage, brood.water) == (@stages[id], @water[id])
  }

  expect now.last_days + now.days == @rows[max(@rows.size / 5 - 1, 0) * 5..]
  expect (now.number, now.most_fledged, desert.showers.held) == (@rows.size / 5 + 1, @best, @held)
}

fn Model.pass_dawn(edit self, drunk: Int) {
  expect @water.sum() == drunk - @drunk_at_dawn
  var grew = 0
  for id, edit stage in @stages {
    if stage < 4 and @water[id] >= 1200 { (stage, grew) = (stage + 1, grew + 1) }
  }

  fledged = @stages.count(stage => stage == 4)
  @rows.push(season.Day {
    number: @rows.size % 5 + 1,
    drunk: @water.sum(),
    grew,
    fledged,
    showers_spent: @spent,
  })

  (@best, @held, @spent, @drunk_at_dawn) = (max(@best, fledged), min(@held + 1, 3), 0, drunk)
  if edit @latest is some(latest) { latest.held_without = min(latest.held_without + 1, 3) }
  @water.fill(0)
  if @rows.size % 5 == 0 { @stages.fill(0) }
}

// The model is mostly about showers, so two of these five spend them.
type ViewerAct =
  | tap(x: i8, y: i8)
  | two_taps(sites: [(i8, i8); 2])
  | undo
  | steer(x: i8, y: i8)
  | wait(ticks: u8)

test "the broods, the record and the showers agree with the model, whatever the viewer does" (
  acts: List<ViewerAct>,
) {
  set_time_limit(5m)
  var desert = desert_with([west], 12), model = Model(12)
  for act in acts {
    match act {
      :tap(x, y) => model.tap(edit desert, vec2(F32(x), F32(y)) * 6)
      :two_taps(sites) => for (x, y) in sites { model.tap(edit desert, vec2(F32(x), F32(y)) * 6) }
      :steer(x, y) => desert.steer_falcon(vec2(F32(x), F32(y)) * 6)
      :undo => model.undo(edit desert)
      :wait(ticks) => for _ in 0..4 * Int(ticks) { model.step(edit desert) }
    }
  }

  while model.rows.size < 6 { model.step(edit desert) }
}

// Each day, the viewer taps shortly before nightfall or dawn, and presses Undo a little later.
data Regret { is_at_dawn: Bool, lead: u8, delay: u8, sites: [(i8, i8); 2] }

test "they agree when showers are taken back across nightfall and dawn, and no pools overlap" (
  regrets: [Regret; 6],
) {
  set_time_limit(5m)
  var desert = desert_with([west], 3), model = Model(3)
  for day, regret in regrets {
    turn = day * ticks_per_day + (if regret.is_at_dawn { ticks_per_day } else { nightfall })
    while desert.tick < turn - Int(regret.lead) / 2 { model.step(edit desert) }
    for (x, y) in regret.sites { model.tap(edit desert, vec2(F32(x), F32(y)) * 6) }
    for _ in 0..regret.delay / 2 { model.step(edit desert) }
    model.undo(edit desert)
    model.step(edit desert)
    for later, pool in desert.pools {
      expect desert.pools[..later].all(other => (other.at - pool.at).length() > 118)
    }
  }
}

test "they agree too when fathers are still flying home at dawn, through three seasons" {
  set_time_limit(5m)
  var desert = Desert(1, Land(2.4), 300), model = Model(300), late_deliveries = 0
  while model.rows.size < 15 {
    // The first pool opens in a corner as the morning ends, so the farthest fathers are out all
    // night.
    if desert.tick % 1600 == 1000 - cloud_ticks { model.tap(edit desert, vec2(-840, -350)) }
    model.step(edit desert)

    // Nobody who set out today could be home yet.
    if desert.tick % 1600 == 50 { late_deliveries += model.water.count(drops => drops > 0) }
  }

  expect late_deliveries > 0
}

// ## Whether tending does any good

// Where a shower would reach the most broods that can still fledge, and are far from water or fell
// short yesterday.
fn Desert.neediest_place(self, fell_short: [Bool]) -> Vec2 {
  wet = @sites().filter(
    site => @has_cloud_or_rain_over(site.pool)
      or @pools.any(pool => pool.id == site.pool and pool.radius > 30)
  )
  needy = @birds
    .filter(bird => {
      distance =
        wet.map(site => (site.at - bird.route.nest).length().to_int_clamped()).min() else 999
      @ledger.season.standing(@ledger.season.broods[bird.id]) is :short
        and distance > (if fell_short[bird.id] { 150 } else { 250 })
    })
    .map(bird => bird.route.nest)
  needy.max_by(place => needy.count(nest => (nest - place).length() < 200)) else Vec2.zero()
}

// How many fledge in the first season.
fn fledged_from(land: Land, is_tended: Bool) -> Int {
  var desert = Desert.opening_scene(land), fell_short = List.filled(1600, false)
  while desert.ledger.season.number == 1 {
    while is_tended and desert.showers.held > 0 {
      if desert.spend_shower(desert.neediest_place(fell_short)) is not :spent { break }
    }

    desert.run(ticks_per_day - 1 - desert.tick % ticks_per_day)
    fell_short = desert.ledger.season.broods.map(brood => brood.water < 1200)
    desert.step()
  }

  desert.ledger.season.last_days[4].fledged
}

test "many more fledge if each shower is spent among the broods that need it" {
  set_time_limit(5m)
  land = Land(each(F32(1.6), 0.46))
  expect fledged_from(land, true) > fledged_from(land, false) + 400
}

test "whenever the pause comes, a tap on the very middle of a father picks him" {
  set_time_limit(2m)
  var desert = Desert.opening_scene(Land(1.6))
  for between in [F32(0), 0.33, 0.5, 0.99] {
    for tapped in desert.birds {
      middle = tapped.position(between)
      picked = bird.nearest(desert.birds, middle, between) else panic("there are fathers")
      expect desert.birds[picked].position(between) == middle
    }

    // The last of these is in the falcon's raid, when some are fleeing.
    for _ in 0..80 { desert.step() }
  }
}
