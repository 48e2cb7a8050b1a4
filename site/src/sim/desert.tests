import shading { vec2 }
import ./cloud { cloud_ticks }
import ./day { ticks_per_day }
import ./desert/checker { run_checked_until, step_and_check }

pub const west = vec2(-300, 0)
const east = vec2(300, 0)
const far_away = vec2(0, 400)

pub fn desert_with(sites: [Vec2], nest_count: Size = 200) -> Desert {
  var desert = Desert(1, Land(1.6), nest_count)
  for site in sites { _ = desert.send_free_shower(site) }
  desert
}

// Sites from west to east, far enough apart that each gets a pool of its own.
fn row_of_sites(count: Size, y: F32) -> List<Vec2> {
  List.filled_by(count, k => vec2(F32(k) * 150 - 600, y))
}

pub fn run(edit desert: Desert, ticks: Int) {
  for _ in 0..ticks { desert.step() }
}

// The falcon's own raids would muddle what a test measures, so this keeps her in one place.
fn Desert.run_with_falcon(edit self, place: Vec2, ticks: Int) {
  for _ in 0..ticks {
    @steer_falcon(place)
    @step()
  }
}

// Of the fathers whose nests are in a region, the percentage who favor this pool.
fn Desert.following(self, pool: PoolId, is_in_region: fn(Vec2) -> Bool) -> Int {
  locals = @birds.filter(bird => is_in_region(bird.route.nest))
  100 * locals.count(bird => @ledger.fathers[bird.id].memory.favorite() == pool) / locals.size
}

test "without crowds, the desert is divided by which pool is nearer" {
  var desert = desert_with([west, east])
  desert.run_with_falcon(far_away, ticks_per_day)
  expect desert.following(0, nest => nest.x < -40) == 100
  expect desert.following(1, nest => nest.x > 40) == 100
}

test "a new pool wins over the nests around it within a morning" {
  var desert = desert_with([west])
  desert.run_with_falcon(far_away, 500)
  expect desert.send_free_shower(east) == 1
  desert.run_with_falcon(far_away, 850)

  // The farthest fathers only have time for one more trip, and four in five spend it there.
  expect desert.following(1, nest => nest.x > 100) > 80
  expect desert.following(1, nest => nest.x < -100) == 0
}

test "a crowd drives fathers past the nearest pool" {
  sites = [Vec2.zero(), vec2(690, 0)]
  var quiet = desert_with(sites), crowded = desert_with(sites, 1600)
  quiet.run_with_falcon(far_away, 1300)
  crowded.run_with_falcon(far_away, 1300)
  expect quiet.following(1, nest => 0 < nest.x < 300) == 0
  expect crowded.following(1, nest => 0 < nest.x < 300) > 33
}

test "nobody is given a place at a full shore, or ahead of one who landed earlier" {
  var desert = desert_with([west], 1000), longest_queue = 0
  for _ in 0..500 {
    desert.step()
    soaking = desert.birds.filter(bird => bird.activity is :soaking)
    waiting = desert.birds.filter(bird => bird.activity is :waiting)
    for newcomer in soaking.filter(bird => bird.ticks == 1) {
      expect soaking.size <= desert.pools[0].places()
      expect waiting.all(bird => bird.stay_ticks <= newcomer.stay_ticks)
    }

    longest_queue = max(longest_queue, waiting.size)
  }

  expect longest_queue > 50
}

test "rain refills a pool that it falls beside, and can't open a tenth" {
  var desert = desert_with(row_of_sites(9, 0), 0)
  expect desert.send_free_shower(vec2(0, 300)) is none
  expect desert.send_free_shower(vec2(90, 30)) == 5
  expect desert.pools.size == 9
}

test "rain that's asked for beyond the desert falls at its edge" {
  desert = desert_with([vec2(9000, 0)], 0)
  expect desert.pools[0].at == vec2(desert.land.size.x / 2, 0)
}

test "only the latest flights are kept" {
  var desert = desert_with([west, east], 1600)
  run(edit desert, 1000)
  expect desert.flights.size == kept_flights and desert.flights.last()?.started == 1000
}

test "the falcon drives fathers to a distant pool, and they come back after she has gone" {
  // Without a third pool, the night's shower would open one that might draw them off.
  var desert = desert_with([west, east, vec2(650, -400)])
  run(edit desert, 400)
  desert.run_with_falcon(west, 900)
  expect desert.following(1, nest => -200 < nest.x < 0) > 66

  desert.run_with_falcon(far_away, ticks_per_day)
  expect desert.following(0, nest => nest.x < -100) > 66
}

test "left alone, the falcon raids the busiest pool" {
  var desert = desert_with([vec2(650, 400), west])
  run(edit desert, raid_starts_at + 60)
  expect (desert.falcon.at - west).length() < 50
  expect desert.birds.any(bird => bird.activity is :fleeing)
}

test "no nest is left under a new pool" {
  var desert = desert_with([], 1600)
  expect desert.birds.any(bird => (bird.route.nest - east).length() < 44)
  _ = desert.send_free_shower(east)
  expect desert.birds.all(
    bird => (bird.route.nest - east).length() > 44 and bird.at == bird.route.nest
  )
}

test "a brood that a pool at the edge displaces stays in the desert" {
  desert = desert_with(row_of_sites(9, 410), 1600)
  expect desert.birds.count(bird => desert.land.confine(bird.route.nest) != bird.route.nest) == 0
}

pub const nightfall = 1376

// Evaporates all but a few drops of a pool, which would otherwise take days.
pub fn parch(edit desert: Desert, left: Size, pool: PoolId = 0) {
  desert.ledger.dry_pool(pool, desert.ledger.pools[pool] - left)
}

test "a pan is buried at nightfall, if it has been dry for ten seconds" {
  dry_ticks = each(199, 200)
  var desert = desert_with([west], 0)
  run(edit desert, nightfall - dry_ticks)
  parch(edit desert, 0)
  run_checked_until(edit desert, ticks_per_day)
  expect desert.pools.any(pool => pool.at == west) == (dry_ticks == 199)
}

test "a pan isn't buried while a father is still on his way home from it" {
  corner = vec2(-690, 430)
  var desert = desert_with([corner])
  run(edit desert, 1000)
  parch(edit desert, 0)
  run_checked_until(edit desert, nightfall + 1)
  expect desert.ledger.fathers.any(father => father.is_visiting(0))
  expect desert.pools[0].at == corner and desert.pools[0].is_covered()

  run_checked_until(edit desert, 3 * ticks_per_day)
  expect desert.pools.all(pool => pool.at != corner)
}

test "a pan is buried even if some fathers get nothing from any other pool" {
  (corner, tended) = (vec2(-690, -430), [vec2(690, -430), vec2(690, -300), vec2(560, -430)])
  var desert = desert_with([corner])
  run(edit desert, ticks_per_day / 2)
  parch(edit desert, 0)
  for _ in 0..3 {
    for site in tended { _ = desert.send_free_shower(site) }
    run_checked_until(edit desert, desert.tick + ticks_per_day)
  }

  expect not desert.pools.any(pool => pool.at == corner)
}

test "a new pool doesn't inherit the fan of a buried one that had its number" {
  var desert = desert_with([Vec2.zero()], 50)
  run(edit desert, 800)
  parch(edit desert, 0)
  run_checked_until(edit desert, nightfall)
  expect desert.flights.size > 100

  desert.step()
  expect desert.pools.map(pool => pool.id) == [0] and desert.pools[0].at != Vec2.zero()
  expect desert.flights.size == 0
}

test "every nest is on dry ground in the desert, wherever pools are opened" (
  showers: List<(i8, i8)>,
  shape: u8,
) {
  var desert = Desert(1, Land(F32(shape) / 100), 400)
  for (x, y) in showers { _ = desert.send_free_shower(vec2(F32(x), F32(y)) * 7) }
  for bird in desert.birds {
    nest = bird.route.nest
    expect nest.x.abs() <= desert.land.size.x / 2 and nest.y.abs() <= desert.land.size.y / 2
    expect desert.pools.all(pool => (nest - pool.at).length() > 43)
  }
}

test "a dry pan is gone in three nights, wherever the viewer keeps water" (
  pan: (i8, i8),
  oasis: (i8, i8),
) {
  set_time_limit(5m)
  var desert = desert_with([vec2(F32(pan.0), F32(pan.1)) * 8], 30)
  run(edit desert, ticks_per_day / 2)
  parch(edit desert, 0)

  // Three full pools are enough to keep the night from opening a nearer one.
  center = desert.land.confine(vec2(F32(oasis.0), F32(oasis.1)) * 8) * 0.9
  for _ in 0..3 {
    for k in 0..3 {
      _ = desert.send_free_shower(center + direction(F32(k) * tau / 3) * 80)
    }

    run(edit desert, ticks_per_day)
  }

  expect not desert.pools.any(pool => pool.is_dry())
}

test "a desert with no water at all gets a shower on its first night" {
  var desert = desert_with([], 12)
  for _ in 0..ticks_per_day { step_and_check(edit desert) }
  expect desert.flights.is_empty() and desert.pools.size == 1
  for _ in 0..ticks_per_day { step_and_check(edit desert) }
  expect desert.ledger.drunk > 0
}

test "with no room for another pool, the night's shower refills the lowest" {
  var desert = desert_with(row_of_sites(9, -400), 0)
  run(edit desert, nightfall - 1)
  for id in 0..max_pools {
    parch(edit desert, if id == 6 { 5000 } else { 20_000 }, pool: id)
  }

  run_checked_until(edit desert, ticks_per_day)
  expect desert.pools.filter(pool => pool.radius == full_radius).map(pool => pool.id) == [6]
}

test "a flight is recorded with its trip's pool and its scouting mark" {
  var desert = desert_with([west, east])
  for _ in 0..800 {
    desert.step()
    leaving = desert.birds.filter(bird => bird.has_just_set_out())
    trips = leaving.filter_map(bird => desert.ledger.fathers[bird.id].trip)
    flights = desert.flights.filter(flight => flight.started == desert.tick)
    expect flights.map(flight => (flight.pool, flight.is_scouting))
      == trips.map(trip => (trip.pool, trip.is_scouting))
  }
}

// ## Seasons

test "a season is five days, from dawn to dawn, and the next follows at once" {
  var desert = desert_with([west], 0), turns = List<(Int, Int, Int)>()
  for _ in 0..6 * ticks_per_day {
    day_before = desert.ledger.season.day()
    desert.step()
    season = desert.ledger.season
    if season.day() != day_before { turns.push((desert.tick, season.number, season.day())) }
  }

  expect turns
    == [(1600, 1, 2), (3200, 1, 3), (4800, 1, 4), (6400, 1, 5), (8000, 2, 1), (9600, 2, 2)]
}

test "the opening scene is on the first day, and no brood counts the day before" {
  desert = Desert.opening_scene(Land(1.6))
  season = desert.ledger.season
  expect (season.number, season.day()) == (1, 1)
  expect season.broods.all(brood => brood.stage == 0 and brood.water <= 1000)
  expect 0 < season.broods.sum(brood => brood.water) < desert.ledger.drunk / 2
}

test "a father rests once his brood has fledged, and sets out for the next with what he knew" {
  var desert = desert_with([], 1)
  site = desert.birds[0].route.nest * 0.9
  _ = desert.send_free_shower(site)
  run_checked_until(edit desert, 4 * ticks_per_day)
  (memory, drunk) = (copy desert.ledger.fathers[0].memory, desert.ledger.drunk)
  expect desert.ledger.season.broods[0].is_fledged() and memory.favorite() == 0

  run_checked_until(edit desert, 5 * ticks_per_day)
  expect desert.flights.all(flight => flight.started < 4 * ticks_per_day)
  expect desert.ledger.fathers[0].memory == memory and desert.ledger.drunk == drunk
  expect desert.ledger.season.broods[0].stage == 0

  run_checked_until(edit desert, 5 * ticks_per_day + 11 * ticks_per_second)
  expect desert.flights.any(flight => flight.started > 5 * ticks_per_day and not flight.is_scouting)
}

test "each brood leaves once in a season: as it fledges, or else on foot at the end" {
  var desert = desert_with([west, east], 300), left = List<(Int, Departure)>()
  for day in 1..=6 {
    run(edit desert, ticks_per_day)
    for departure in desert.departures { left.push((day, departure)) }
  }

  fledged = desert.ledger.season.last_days.map(day => day.fledged)
  expect left.size == 300 and 0 < fledged[3] < fledged[4] < 300
  expect left.count(((day, brood)) => day == 4 and brood.stage == 4) == fledged[3]
  expect left.count(((day, brood)) => day == 5 and brood.stage == 4) == fledged[4] - fledged[3]
  expect left.count(((day, brood)) => day == 5 and brood.stage < 4) == 300 - fledged[4]
}

// ## The viewer's showers

test "the viewer has two showers, and then one more each dawn, up to three" {
  var busy = Desert.opening_scene(Land(1.6))
  var idle = copy busy
  outcomes =
    [vec2(-120, -250), vec2(-100, 280), vec2(550, -50)].map(site => busy.spend_shower(site))
  expect outcomes == [:spent, :spent, :none_left] and busy.sites().size == 5
  run(edit busy, 2 * ticks_per_day - busy.tick - 1)
  expect busy.showers.held == 0
  busy.step()
  expect busy.showers.held == 1 and busy.ledger.season.days.map(day => day.showers_spent) == [2]

  for _ in 0..2 {
    run(edit idle, ticks_per_day)
    expect idle.showers.held == 3
  }
}

test "a pool that's under a shower takes no other until that has ended" {
  var desert = desert_with([west], 0)
  run(edit desert, shower_ticks - 1)
  expect desert.spend_shower(west + 70) == :already_raining and desert.pools[0].rain_ticks == 1
  desert.step()
  expect desert.spend_shower(west + 70) == :spent
  for _ in 1..cloud_ticks + shower_ticks {
    expect desert.spend_shower(west) == :already_raining
    desert.step()
  }

  expect desert.ledger.pools[0] == 5_000_000
  expect desert.showers.held == 1 and desert.pools.size == 1
}

test "a shower that's refused for want of room is kept" {
  var desert = desert_with(row_of_sites(9, 0), 0)
  expect desert.spend_shower(vec2(0, 300)) == :no_room and desert.showers.held == 2
}

test "a night shower is free, and comes even if the viewer has none" {
  var desert = desert_with([], 0)
  for site in [west, east] { _ = desert.spend_shower(site) }
  run(edit desert, nightfall + 1)
  expect desert.pools.size == 3 and (desert.showers.held, desert.showers.spent_today) == (0, 2)
}

test "a shower that's spent on a pan just before its burial still fills it" {
  var desert = desert_with([west], 0)
  run(edit desert, 100)
  parch(edit desert, 0)
  run(edit desert, nightfall - 100)
  expect desert.pools[0].is_covered() and desert.spend_shower(west) == :spent
  run(edit desert, cloud_ticks + 2 * shower_ticks)
  expect desert.pools.any(pool => pool.id == 0 and pool.at == west)
  expect desert.ledger.pools[0] == 5_000_000
}

test "the viewer's shower waits five seconds, and then opens its pool" {
  var desert = desert_with([], 0)
  _ = desert.spend_shower(east)
  run(edit desert, 99)
  expect desert.spend_shower(east + 70) == :already_raining
  expect desert.pools.is_empty() and desert.sites() == [Site { pool: 0, at: east }]
  desert.step()
  expect desert.cloud is none and desert.ledger.pools[0] > 0
  expect desert.pools.map(pool => pool.at) == [east]
}

test "spending another makes the one before fall at once" {
  var desert = desert_with([], 0)
  for site in [west, east] { _ = desert.spend_shower(site) }
  run(edit desert, shower_ticks)
  expect desert.ledger.pools[..2] == [5_000_000, 0]
  expect desert.cloud?.site == Site { pool: 1, at: east }
}

// Puddles along the north edge, on the last tick before a night that will bring a shower. The
// lower a puddle's number, the less it has.
fn puddles_at_dusk(count: Size) -> Desert {
  var desert = desert_with(row_of_sites(count, -400), 0)
  run(edit desert, nightfall - 1)
  for id in 0..count { parch(edit desert, 5000 + 1000 * id, pool: id) }
  desert.step()
  desert
}

test "a cloud keeps the last of the room for nine from another tap, and from the night" {
  var desert = puddles_at_dusk(8)
  expect desert.spend_shower(east) == :spent and desert.spend_shower(west) == :no_room
  run_checked_until(edit desert, ticks_per_day)
  expect desert.pools.filter(pool => pool.radius == full_radius).map(pool => pool.id) == [0, 8]
  expect desert.pools[8].at == east
}

test "the night doesn't refill the pool that the viewer is about to" {
  var desert = puddles_at_dusk(9)
  _ = desert.spend_shower(desert.pools[0].at)
  run_checked_until(edit desert, ticks_per_day)
  expect desert.pools.filter(pool => pool.radius == full_radius).map(pool => pool.id) == [0, 1]
}

test "a night shower never picks a place under the viewer's cloud, even in a crowded desert" {
  // Between them, these nine cover nearly all the ground that the night picks from.
  var desert = Desert(1, Land { size: vec2(760, 760) }, 0)
  for k in 0..8 {
    _ = desert.send_free_shower(vec2(F32(k / 3 - 1), F32(k % 3 - 1)) * 170)
  }

  expect desert.spend_shower(vec2(170, 170)) == :spent
  picked = List.filled_by(300, _ => desert.thirstiest_place())
  hit = Set.of(picked.filter_map(place => desert.site_near(place)?.pool))
  expect hit.size == 8 and not hit.has(8)
}

// ## Taking one back

fn Desert.is_same_as(self, other: Desert) -> Bool {
  (@tick, @showers, @cloud, @falcon) == (other.tick, other.showers, other.cloud, other.falcon)
    and @ledger == other.ledger
    and @pools == other.pools
    and @birds == other.birds
    and @flights == other.flights
}

test "a shower can be taken back for just under five seconds, and only once" {
  ticks = each(0, 1, 99, 100, 101)
  var desert = desert_with([], 0)
  _ = desert.spend_shower(east)
  run(edit desert, ticks)
  for _ in 0..2 { desert.take_back_shower() }
  run(edit desert, 200)
  expect (desert.showers.held, desert.showers.spent_today, desert.pools.size)
    == if ticks < 100 { (2, 0, 0) } else { (1, 1, 1) }
}

test "only the latest is taken back, and a tap that costs nothing doesn't change which that is" {
  var desert = desert_with([], 0)
  for site in [west, east] { _ = desert.spend_shower(site) }
  run(edit desert, 30)
  expect [west, east, far_away].map(site => desert.spend_shower(site))
    == [:already_raining, :already_raining, :none_left]
  expect desert.cloud?.ticks_left == 70

  for _ in 0..2 { desert.take_back_shower() }
  run(edit desert, 200)
  expect desert.showers.held == 1 and desert.pools.map(pool => pool.at) == [west]
}

test "the desert goes on just as if a shower that's taken back had never been spent" {
  set_time_limit(2m)

  // These are a busy morning, and just before three dawns: one that finds the viewer with two
  // showers, one with three, and one that ends the season.
  tick = each(400, 1599, 3150, 7950)
  (site, ticks) = (each(west, east), each(1, 99))
  var untapped = desert_with([west], 50)
  run(edit untapped, tick)
  var tapped = copy untapped
  expect tapped.spend_shower(site) == :spent
  run(edit tapped, ticks)
  run(edit untapped, ticks)
  tapped.take_back_shower()
  expect tapped.is_same_as(untapped)

  run(edit tapped, 200)
  run(edit untapped, 200)
  expect tapped.is_same_as(untapped)
}

test "taking one back after dawn leaves yesterday's other showers in its row" {
  var desert = desert_with([], 0)
  run(edit desert, ticks_per_day - 10)
  for site in [vec2(-690, 430), vec2(690, 430)] { _ = desert.spend_shower(site) }
  run(edit desert, 20)
  expect desert.ledger.season.days.map(day => day.showers_spent) == [2]
  desert.take_back_shower()
  expect desert.ledger.season.days.map(day => day.showers_spent) == [1]
  expect (desert.showers.held, desert.showers.spent_today) == (2, 0)
}

test "taking one back frees its room, and leaves a night shower that began meanwhile" {
  var desert = puddles_at_dusk(8)
  _ = desert.spend_shower(east)
  run(edit desert, 10)
  desert.take_back_shower()
  run(edit desert, cloud_ticks + shower_ticks)
  expect desert.pools.size == 8 and desert.ledger.pools[0] == 5_000_000
  expect desert.spend_shower(west) == :spent
}

test "a night shower can't be taken back" {
  var desert = desert_with([], 0)
  run(edit desert, nightfall + 1)
  before = copy desert
  desert.take_back_shower()
  expect desert.pools[0].rain_ticks > 0 and desert.is_same_as(before)
}
