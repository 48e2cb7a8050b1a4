fn remembering(deliveries: [(PoolId, Load)]) -> Memory {
  var memory = Memory()
  for (pool, drops) in deliveries { memory.record(pool, drops) }
  memory
}

test "a father who has tried no pool has no favorite" { expect Memory().favorite() is none }

test "the favorite is the pool that delivered most, wherever it is in the list" {
  expect remembering([(0, 120), (3, 410), (6, 300)]).favorite() == 3
  expect remembering([(6, 301), (0, 300)]).favorite() == 6
}

test "a bad trip replaces the memory of a good one" {
  expect remembering([(1, 400), (2, 250), (1, 30)]).favorite() == 2
}

test "a tie goes to the lower number" { expect remembering([(5, 200), (2, 200)]).favorite() == 2 }

test "a tie is settled among the best pools alone, even when they all gave nothing" {
  expect remembering([(0, 100), (8, 200), (3, 200), (5, 200)]).favorite() == 3
  expect remembering([(8, 0), (4, 0), (6, 0)]).favorite() == 4
}

test "a pool that gave nothing still beats one that he has never seen" {
  expect remembering([(4, 0)]).favorite() == 4
}
