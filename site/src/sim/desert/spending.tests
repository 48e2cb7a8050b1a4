import shading { vec2 }
import ./checker { run_checked_until }

// ## Spending one

test "a pool that's under a shower takes no other until that has ended" {
  var desert = desert_with([west], 0)
  run(edit desert, shower_ticks - 1)
  expect desert.spend_shower(west + 70) == :already_raining and desert.pools[0].rain_ticks == 1
  desert.step()
  expect desert.spend_shower(west + 70) == :spent
  for _ in 1..cloud_ticks + shower_ticks {
    expect desert.spend_shower(west) == :already_raining
    desert.step()
  }

  expect desert.ledger.pools[0] == 5_000_000
  expect desert.showers.held == 1 and desert.pools.size == 1
}

test "a shower that's refused for want of room is kept" {
  var desert = desert_with(row_of_sites(9, 0), 0)
  expect desert.spend_shower(vec2(0, 300)) == :no_room and desert.showers.held == 2
}

test "a shower that's spent on a pan just before its burial still fills it" {
  var desert = desert_with([west], 0)
  run(edit desert, 100)
  parch(edit desert, 0)
  run(edit desert, nightfall - 100)
  expect desert.pools[0].is_covered() and desert.spend_shower(west) == :spent
  run(edit desert, cloud_ticks + 2 * shower_ticks)
  expect desert.pools.any(pool => pool.id == 0 and pool.at == west)
  expect desert.ledger.pools[0] == 5_000_000
}

test "the viewer's shower waits five seconds, and then opens its pool" {
  var desert = desert_with([], 0)
  _ = desert.spend_shower(east)
  run(edit desert, 99)
  expect desert.spend_shower(east + 70) == :already_raining
  expect desert.pools.is_empty() and desert.sites() == [Site { pool: 0, at: east }]
  desert.step()
  expect desert.cloud is none and desert.ledger.pools[0] > 0
  expect desert.pools.map(pool => pool.at) == [east]
}

test "spending another makes the one before fall at once" {
  var desert = desert_with([], 0)
  for site in [west, east] { _ = desert.spend_shower(site) }
  run(edit desert, shower_ticks)
  expect desert.ledger.pools[..2] == [5_000_000, 0]
  expect desert.cloud?.site == Site { pool: 1, at: east }
}

test "a cloud keeps the last of the room for nine from another tap, and from the night" {
  var desert = puddles_at_dusk(8)
  expect desert.spend_shower(east) == :spent and desert.spend_shower(west) == :no_room
  run_checked_until(edit desert, ticks_per_day)
  expect desert.pools.filter(pool => pool.radius == full_radius).map(pool => pool.id) == [0, 8]
  expect desert.pools[8].at == east
}

// ## Undo

fn Desert.is_same_as(self, other: Desert) -> Bool {
  (@tick, @showers, @cloud, @falcon) == (other.tick, other.showers, other.cloud, other.falcon)
    and @ledger == other.ledger
    and @pools == other.pools
    and @birds == other.birds
    and @flights == other.flights
}

test "a shower can be taken back for just under five seconds, and only once" {
  ticks = each(0, 1, 99, 100, 101)
  var desert = desert_with([], 0)
  _ = desert.spend_shower(east)
  run(edit desert, ticks)
  for _ in 0..2 { desert.take_back_shower() }
  run(edit desert, 200)
  expect (desert.showers.held, desert.showers.spent_today, desert.pools.size)
    == if ticks < 100 { (2, 0, 0) } else { (1, 1, 1) }
}

test "only the latest is taken back, and a tap that costs nothing doesn't change which that is" {
  var desert = desert_with([], 0)
  for site in [west, east] { _ = desert.spend_shower(site) }
  run(edit desert, 30)
  expect [west, east, far_away].map(site => desert.spend_shower(site))
    == [:already_raining, :already_raining, :none_left]
  expect desert.cloud?.ticks_left == 70

  for _ in 0..2 { desert.take_back_shower() }
  run(edit desert, 200)
  expect desert.showers.held == 1 and desert.pools.map(pool => pool.at) == [west]
}

test "the desert goes on just as if a shower that's taken back had never been spent" {
  set_time_limit(2m)

  // These are a busy morning, and just before three dawns: one that finds the viewer with two
  // showers, one with three, and one that ends the season.
  tick = each(400, 1599, 3150, 7950)
  (site, ticks) = (each(west, east), each(1, 99))
  var untapped = desert_with([west], 50)
  run(edit untapped, tick)
  var tapped = copy untapped
  expect tapped.spend_shower(site) == :spent
  run(edit tapped, ticks)
  run(edit untapped, ticks)
  tapped.take_back_shower()
  expect tapped.is_same_as(untapped)

  run(edit tapped, 200)
  run(edit untapped, 200)
  expect tapped.is_same_as(untapped)
}

test "taking one back after dawn leaves yesterday's other showers in its row" {
  var desert = desert_with([], 0)
  run(edit desert, ticks_per_day - 10)
  for site in [vec2(-690, 430), vec2(690, 430)] { _ = desert.spend_shower(site) }
  run(edit desert, 20)
  expect desert.ledger.season.days.map(day => day.showers_spent) == [2]
  desert.take_back_shower()
  expect desert.ledger.season.days.map(day => day.showers_spent) == [1]
  expect (desert.showers.held, desert.showers.spent_today) == (2, 0)
}

test "taking one back frees its room, and leaves a night shower that began meanwhile" {
  var desert = puddles_at_dusk(8)
  _ = desert.spend_shower(east)
  run(edit desert, 10)
  desert.take_back_shower()
  run(edit desert, cloud_ticks + shower_ticks)
  expect desert.pools.size == 8 and desert.ledger.pools[0] == 5_000_000
  expect desert.spend_shower(west) == :spent
}

test "a night shower can't be taken back" {
  var desert = desert_with([], 0)
  run(edit desert, nightfall + 1)
  before = copy desert
  desert.take_back_shower()
  expect desert.pools[0].rain_ticks > 0 and desert.is_same_as(before)
}
