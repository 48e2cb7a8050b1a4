import shading { vec2 }

test "a season is five days, from dawn to dawn, and the next follows at once" {
  var desert = desert_with([west], 0), turns = List<(Int, Int, Int)>()
  for _ in 0..6 * ticks_per_day {
    day_before = desert.ledger.season.day()
    desert.step()
    season = desert.ledger.season
    if season.day() != day_before { turns.push((desert.tick, season.number, season.day())) }
  }

  expect turns
    == [(1600, 1, 2), (3200, 1, 3), (4800, 1, 4), (6400, 1, 5), (8000, 2, 1), (9600, 2, 2)]
}

test "each brood leaves once in a season: as it fledges, or else on foot at the end" {
  var desert = desert_with([west, east], 300), left = List<(Int, Departure)>()
  for day in 1..=6 {
    run(edit desert, ticks_per_day)
    for departure in desert.departures { left.push((day, departure)) }
  }

  fledged = desert.ledger.season.last_days.map(day => day.fledged)
  expect left.size == 300 and 0 < fledged[3] < fledged[4] < 300
  expect left.count(((day, brood)) => day == 4 and brood.stage == 4) == fledged[3]
  expect left.count(((day, brood)) => day == 5 and brood.stage == 4) == fledged[4] - fledged[3]
  expect left.count(((day, brood)) => day == 5 and brood.stage < 4) == 300 - fledged[4]
}

test "the viewer has two showers, and then one more each dawn, up to three" {
  var busy = Desert.opening_scene(Land(1.6))
  var idle = copy busy
  outcomes =
    [vec2(-120, -250), vec2(-100, 280), vec2(550, -50)].map(site => busy.spend_shower(site))
  expect outcomes == [:spent, :spent, :none_left] and busy.sites().size == 5
  run(edit busy, 2 * ticks_per_day - busy.tick - 1)
  expect busy.showers.held == 0
  busy.step()
  expect busy.showers.held == 1 and busy.ledger.season.days.map(day => day.showers_spent) == [2]

  for _ in 0..2 {
    run(edit idle, ticks_per_day)
    expect idle.showers.held == 3
  }
}
