fn Father.scout(edit self, pool: PoolId, soaked: Load, lost: Load) -> Load {
  @set_out(pool)
  _ = @soak(soaked)
  _ = @dry(lost)
  @arrive()
}

test "he judges a pool by what reached the nest, and not by what he soaked up" {
  var father = Father()
  expect father.scout(0, 500, 400) == 100
  expect father.scout(1, 200, 50) == 150

  father.set_out(none)
  expect father.trip == Trip { pool: 1, is_scouting: false }
}

test "a trip to a worse pool is marked as scouting" {
  var father = Father()
  _ = father.scout(0, 500, 0)
  father.set_out(3)
  expect father.trip == Trip { pool: 3, is_scouting: true }
}

test "he stays home if he knows no pool and has none to scout" {
  var father = Father()
  father.set_out(none)
  expect father.trip is none
  expect father.soak(100) == 0
}

test "his feathers fill up, and dry no further than empty" {
  var father = Father()
  father.set_out(2)
  expect father.soak(450) == 450
  expect father.soak(450) == 50
  expect father.dry(480) == 480
  expect father.dry(480) == 20
  expect father.arrive() == 0
}
