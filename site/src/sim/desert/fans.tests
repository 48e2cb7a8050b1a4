import ./checker { run_checked_until }

test "only the latest flights are kept" {
  var desert = desert_with([west, east], 1600)
  run(edit desert, 1000)
  expect desert.flights.size == kept_flights and desert.flights.last()?.started == 1000
}

test "a flight is recorded with its trip's pool and its scouting mark" {
  var desert = desert_with([west, east])
  for _ in 0..800 {
    desert.step()
    leaving = desert.birds.filter(bird => bird.has_just_set_out())
    trips = leaving.filter_map(bird => desert.ledger.fathers[bird.id].trip)
    flights = desert.flights.filter(flight => flight.started == desert.tick)
    expect flights.map(flight => (flight.pool, flight.is_scouting))
      == trips.map(trip => (trip.pool, trip.is_scouting))
  }
}

test "a new pool doesn't inherit the fan of a buried one that had its number" {
  var desert = desert_with([Vec2.zero()], 50)
  run(edit desert, 800)
  parch(edit desert, 0)
  run_checked_until(edit desert, nightfall)
  expect desert.flights.size > 100

  desert.step()
  expect desert.pools.map(pool => pool.id) == [0] and desert.pools[0].at != Vec2.zero()
  expect desert.flights.size == 0
}
