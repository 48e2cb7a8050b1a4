import shading { vec2 }
import ./sim/land { Land }

expect liters(5_000_000) == "250.0 L" and liters(3200) == "0.2 L"
expect milliliters(500) == "25.0 ml"
expect percent(2, 3) == 67 and percent(0, 0) == 0

test "the only pool has every father, a long queue and many thirsty broods" {
  var desert = Desert(1, Land(1.6))
  _ = desert.rain_at(vec2(100, 0))
  for _ in 0..900 { desert.step() }
  _ = desert.rain_at(vec2(-400, 0))

  counted = Census.of(desert)
  expect counted.in_pools + counted.in_feathers + counted.drunk + counted.evaporated
    == desert.ledger.supplied
  expect counted.pools[0].share == 100 and counted.pools[0].waiting > 100 and counted.thirsty > 50
  expect counted.pools[1].summary() == "0% of nests"
}

test "a pool with a place for everyone never has a queue" {
  var desert = Desert(1, Land(1.6), 100)
  _ = desert.rain_at(vec2(100, 0))
  for _ in 0..60 { desert.step() }
  for _ in 0..600 {
    desert.step()
    expect desert.pools[0].places() > 100 and Census.of(desert).pools[0].waiting == 0
  }
}

test "a pool's summary mentions a queue, or else that it's dry" {
  pool = PoolCount { id: 0, at: Vec2.zero(), share: 40, waiting: 7, is_dry: false }
  expect pool.summary() == "40% of nests, 7 waiting"
  expect PoolCount { ..pool, is_dry: true }.summary() == "Dry"
}
