import shading { vec2 }
import ./checker { run_checked_until, step_and_check }

// ## Burials

test "a pan is buried at nightfall, if it has been dry for ten seconds" {
  dry_ticks = each(199, 200)
  var desert = desert_with([west], 0)
  run(edit desert, nightfall - dry_ticks)
  parch(edit desert, 0)
  run_checked_until(edit desert, ticks_per_day)
  expect desert.pools.any(pool => pool.at == west) == (dry_ticks == 199)
}

test "a pan isn't buried while a father is still on his way home from it" {
  corner = vec2(-690, 430)
  var desert = desert_with([corner])
  run(edit desert, 1000)
  parch(edit desert, 0)
  run_checked_until(edit desert, nightfall + 1)
  expect desert.ledger.fathers.any(father => father.is_visiting(0))
  expect desert.pools[0].at == corner and desert.pools[0].is_covered()

  run_checked_until(edit desert, 3 * ticks_per_day)
  expect desert.pools.all(pool => pool.at != corner)
}

test "a pan is buried even if some fathers get nothing from any other pool" {
  (corner, tended) = (vec2(-690, -430), [vec2(690, -430), vec2(690, -300), vec2(560, -430)])
  var desert = desert_with([corner])
  run(edit desert, ticks_per_day / 2)
  parch(edit desert, 0)
  for _ in 0..3 {
    for site in tended { _ = desert.send_free_shower(site) }
    run_checked_until(edit desert, desert.tick + ticks_per_day)
  }

  expect not desert.pools.any(pool => pool.at == corner)
}

test "a dry pan is gone in three nights, wherever the viewer keeps water" (
  pan: (i8, i8),
  oasis: (i8, i8),
) {
  set_time_limit(5m)
  var desert = desert_with([vec2(F32(pan.0), F32(pan.1)) * 8], 30)
  run(edit desert, ticks_per_day / 2)
  parch(edit desert, 0)

  // Three full pools are enough to keep the night from opening a nearer one.
  center = desert.land.confine(vec2(F32(oasis.0), F32(oasis.1)) * 8) * 0.9
  for _ in 0..3 {
    for k in 0..3 {
      _ = desert.send_free_shower(center + direction(F32(k) * tau / 3) * 80)
    }

    run(edit desert, ticks_per_day)
  }

  expect not desert.pools.any(pool => pool.is_dry())
}

// ## Night showers

test "a desert with no water at all gets a shower on its first night" {
  var desert = desert_with([], 12)
  for _ in 0..ticks_per_day { step_and_check(edit desert) }
  expect desert.flights.is_empty() and desert.pools.size == 1
  for _ in 0..ticks_per_day { step_and_check(edit desert) }
  expect desert.ledger.drunk > 0
}

test "with no room for another pool, the night's shower refills the lowest" {
  var desert = desert_with(row_of_sites(9, -400), 0)
  run(edit desert, nightfall - 1)
  for id in 0..max_pools {
    parch(edit desert, if id == 6 { 5000 } else { 20_000 }, pool: id)
  }

  run_checked_until(edit desert, ticks_per_day)
  expect desert.pools.filter(pool => pool.radius == full_radius).map(pool => pool.id) == [6]
}

test "a night shower is free, and comes even if the viewer has none" {
  var desert = desert_with([], 0)
  for site in [west, east] { _ = desert.spend_shower(site) }
  run(edit desert, nightfall + 1)
  expect desert.pools.size == 3 and (desert.showers.held, desert.showers.spent_today) == (0, 2)
}

test "the night doesn't refill the pool that the viewer is about to" {
  var desert = puddles_at_dusk(9)
  _ = desert.spend_shower(desert.pools[0].at)
  run_checked_until(edit desert, ticks_per_day)
  expect desert.pools.filter(pool => pool.radius == full_radius).map(pool => pool.id) == [0, 1]
}

test "a night shower never picks a place under the viewer's cloud, even in a crowded desert" {
  // Between them, these nine cover nearly all the ground that the night picks from.
  var desert = Desert(1, Land { size: vec2(760, 760) }, 0)
  for k in 0..8 {
    _ = desert.send_free_shower(vec2(F32(k / 3 - 1), F32(k % 3 - 1)) * 170)
  }

  expect desert.spend_shower(vec2(170, 170)) == :spent
  picked = List.filled_by(300, _ => desert.thirstiest_place())
  hit = Set.of(picked.filter_map(place => desert.site_near(place)?.pool))
  expect hit.size == 8 and not hit.has(8)
}
