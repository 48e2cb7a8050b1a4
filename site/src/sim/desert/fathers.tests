import shading { vec2 }
import ./checker { run_checked_until }

test "without crowds, the desert is divided by which pool is nearer" {
  var desert = desert_with([west, east])
  desert.run_with_falcon(far_away, ticks_per_day)
  expect desert.following(0, nest => nest.x < -40) == 100
  expect desert.following(1, nest => nest.x > 40) == 100
}

test "a new pool wins over the nests around it within a morning" {
  var desert = desert_with([west])
  desert.run_with_falcon(far_away, 500)
  expect desert.send_free_shower(east) == 1
  desert.run_with_falcon(far_away, 850)

  // The farthest fathers only have time for one more trip, and four in five spend it there.
  expect desert.following(1, nest => nest.x > 100) > 80
  expect desert.following(1, nest => nest.x < -100) == 0
}

test "a crowd drives fathers past the nearest pool" {
  sites = [Vec2.zero(), vec2(690, 0)]
  var quiet = desert_with(sites), crowded = desert_with(sites, 1600)
  quiet.run_with_falcon(far_away, 1300)
  crowded.run_with_falcon(far_away, 1300)
  expect quiet.following(1, nest => 0 < nest.x < 300) == 0
  expect crowded.following(1, nest => 0 < nest.x < 300) > 33
}

test "a father rests once his brood has fledged, and sets out for the next with what he knew" {
  var desert = desert_with([], 1)
  site = desert.birds[0].route.nest * 0.9
  _ = desert.send_free_shower(site)
  run_checked_until(edit desert, 4 * ticks_per_day)
  (memory, drunk) = (copy desert.ledger.fathers[0].memory, desert.ledger.drunk)
  expect desert.ledger.season.broods[0].is_fledged() and memory.favorite() == 0

  run_checked_until(edit desert, 5 * ticks_per_day)
  expect desert.flights.all(flight => flight.started < 4 * ticks_per_day)
  expect desert.ledger.fathers[0].memory == memory and desert.ledger.drunk == drunk
  expect desert.ledger.season.broods[0].stage == 0

  run_checked_until(edit desert, 5 * ticks_per_day + 11 * ticks_per_second)
  expect desert.flights.any(flight => flight.started > 5 * ticks_per_day and not flight.is_scouting)
}
