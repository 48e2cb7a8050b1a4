fn Pool.run(edit self, edit ledger: Ledger, period: Period, ticks: Int) {
  for _ in 0..ticks { @step(edit ledger, period) }
}

test "a shower fills a pool to the brim, and a second one doesn't flood it" {
  var pool = Pool(3, Vec2.zero(), 1), ledger = Ledger(0)
  pool.run(edit ledger, :morning, shower_ticks)
  expect ledger.pools[3] == full_drops and pool.radius == 44

  pool.start_shower()
  pool.run(edit ledger, :morning, shower_ticks)
  expect ledger.supplied == full_drops
}

test "a pool keeps its water at night, and shrinks in the heat until sand covers it" {
  var pool = Pool(0, Vec2.zero(), 1), ledger = Ledger(0)
  pool.run(edit ledger, :night, 1000)
  expect ledger.evaporated == 0 and pool.places() == 159

  while ledger.pools[0] > full_drops / 4 { pool.step(edit ledger, :afternoon) }
  expect pool.places() == 80

  while not pool.is_dry() { pool.step(edit ledger, :afternoon) }
  expect ledger.evaporated == full_drops and pool.places() == 0 and not pool.is_covered()

  pool.run(edit ledger, :night, burial_ticks)
  expect pool.is_covered()
}

test "with no shower, a pool never rises, however low it is and whatever the time of day" {
  var pool = Pool(0, Vec2.zero(), 1), ledger = Ledger(0)
  pool.run(edit ledger, :night, shower_ticks)
  while not pool.is_covered() {
    for period in Period.all {
      before = ledger.pools[0]
      pool.step(edit ledger, period)
      expect ledger.pools[0] <= before and ledger.supplied == full_drops
    }
  }
}
