fn Ledger.totals(self) -> (Int, Int, Int, Int) {
  (@in_pools(), @in_feathers(), @drunk, @evaporated)
}

test "water goes from a pool to the feathers, and then to the air and the chicks" {
  var ledger = Ledger(1)
  ledger.fill(2, 1000)
  ledger.dry_pool(2, 100)
  ledger.set_out(0, 2)
  ledger.soak(0, 400)
  expect ledger.totals() == (500, 400, 0, 100)

  ledger.dry_feathers(0, 150)
  expect ledger.arrive(0) == 250
  expect ledger.totals() == (500, 0, 250, 250)
}

test "fathers who soak at the same time share the last of a pool" {
  var ledger = Ledger(3)
  ledger.fill(0, 130)
  ledger.fill(1, 9000)
  for father in 0..3 { ledger.set_out(father, 0) }
  for _ in 0..2 {
    for father in 0..3 { ledger.soak(father, 30) }
  }

  expect ledger.fathers.map(father => father.carried()) == [60, 40, 30]
  expect ledger.pools[..2] == [0, 9000]
}

test "a pool is forgotten only when it's dry and nobody is visiting it" {
  var ledger = Ledger(1)
  ledger.fill(4, 50)
  expect not ledger.bury(4)
  expect ledger.totals() == (50, 0, 0, 0)

  ledger.set_out(0, 4)
  ledger.soak(0, 50)
  expect not ledger.bury(4)

  expect ledger.arrive(0) == 50
  expect ledger.bury(4)
  expect ledger.fathers[0].memory.favorite() is none
}

// Sends a father for these drops, and leaves him on his way home.
fn Ledger.fetch(edit self, father: Size, drops: Load) {
  @set_out(father, 0)
  @soak(father, drops)
}

test "a delivery counts for his own brood, on the day that it arrives" {
  var ledger = Ledger(2)
  ledger.fill(0, 9000)
  for _ in 0..2 {
    ledger.fetch(1, 500)
    _ = ledger.arrive(1)
  }

  ledger.fetch(1, 300)
  expect ledger.season.broods.map(brood => brood.water) == [0, 1000]

  ledger.end_day(0)
  expect ledger.arrive(1) == 300
  expect ledger.season.broods.map(brood => (brood.stage, brood.water)) == [(0, 0), (0, 300)]
}

test "a father finishes the trip that he's on as his brood fledges, and starts no other" {
  var ledger = Ledger(1)
  ledger.fill(0, 9000)
  for day in 1..=4 {
    for _ in 0..3 {
      ledger.fetch(0, 400)
      _ = ledger.arrive(0)
    }

    if day == 4 { ledger.fetch(0, 20) }
    ledger.end_day(0)
  }

  expect ledger.arrive(0) == 20 and ledger.drunk == 4820 and ledger.season.broods[0].water == 20
  expect ledger.season.broods[0].is_fledged() and not ledger.season.broods[0].is_thirsty()
  ledger.set_out(0, each(none, some(1)))
  expect ledger.fathers[0].trip is none
}
