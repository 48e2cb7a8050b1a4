import shading { vec2 }
import ./sim/land { Land }
import ./story { Story }

expect percent(2, 3) == 67 and percent(0, 0) == 0

test "the only pool has every father, a long queue and many thirsty broods" {
  var desert = Desert(1, Land(1.6))
  _ = desert.send_free_shower(vec2(100, 0))
  for _ in 0..900 { desert.step() }
  _ = desert.send_free_shower(vec2(-400, 0))

  counted = Census.of(desert)
  expect counted.in_pools + counted.in_feathers + counted.drunk + counted.evaporated
    == desert.ledger.supplied
  expect counted.pools[0].share == 100 and counted.pools[0].waiting > 100 and counted.thirsty > 50
  expect counted.pools[1].summary() == "0% of nests"
}

test "a pool with a place for everyone never has a queue" {
  var desert = Desert(1, Land(1.6), 100)
  _ = desert.send_free_shower(vec2(100, 0))
  for _ in 0..60 { desert.step() }
  for _ in 0..600 {
    desert.step()
    expect desert.pools[0].places() > 100 and Census.of(desert).pools[0].waiting == 0
  }
}

test "the fathers who are said to be waiting are those who were just refused a place" (
  crowd: u8,
  site: (i8, i8),
) {
  set_time_limit(5m)
  var desert = Desert(1, Land(1.6), 4 * Int(crowd))
  for place in [Vec2.zero(), vec2(F32(site.0), F32(site.1)) * 5] {
    _ = desert.send_free_shower(place)
  }

  for _ in 0..40 {
    for _ in 0..4 { desert.step() }
    asked = desert.birds.map(bird => bird.activity is :waiting)
    desert.step()
    refused = desert.birds.filter(bird => asked[bird.id] and bird.activity is :waiting)
    for pool in Census.of(desert).pools {
      expect pool.waiting
        == refused.count(bird => desert.ledger.fathers[bird.id].is_visiting(pool.id))
    }

    told = desert.birds.filter(bird => Story.of(desert, bird.id).doing.starts_with("Waiting"))
    expect told.map(bird => bird.id) == refused.map(bird => bird.id)
  }
}

test "a pool's summary mentions a queue, or else that it's dry" {
  pool = PoolCount { id: 0, at: Vec2.zero(), drops: 900, share: 40, waiting: 7, is_dry: false }
  expect pool.summary() == "40% of nests, 7 waiting"
  expect PoolCount { ..pool, is_dry: true }.summary() == "Dry"
}

test "the thirsty figure and the pools' shares leave out the fledged" {
  var desert = Desert.opening_scene(Land(1.6))
  while desert.ledger.season.day() < 5 { desert.step() }
  for _ in 0..700 { desert.step() }

  unfledged = desert.birds.filter(bird => desert.ledger.season.broods[bird.id].stage < 4)
  thirsty = unfledged.count(
    bird => desert.ledger.season.broods[bird.id].last_drink is some(drops) and drops < 150
  )
  counted = Census.of(desert)
  expect 100 < unfledged.size < 1500 and thirsty > 20
  expect (F64(counted.thirsty) - 100.0 * F64(thirsty) / F64(unfledged.size)).abs() <= 0.5
  for pool in counted.pools {
    followers = unfledged.count(bird => desert.ledger.fathers[bird.id].memory.favorite() == pool.id)
    expect (F64(pool.share) - 100.0 * F64(followers) / F64(unfledged.size)).abs() <= 0.5
  }
}

test "both are 0% once every brood has fledged" {
  var desert = Desert(1, Land(1.6), 1)
  _ = desert.send_free_shower(desert.birds[0].route.nest * 0.9)
  while desert.ledger.season.day() < 4 { desert.step() }
  expect Census.of(desert).pools[0].share == 100

  while desert.ledger.season.day() < 5 { desert.step() }
  counted = Census.of(desert)
  expect counted.thirsty == 0 and counted.pools.all(pool => pool.share == 0)
}

test "the legend's four counts add up to 1,600, all through a season" {
  set_time_limit(5m)
  var desert = Desert.opening_scene(Land(1.6)), seen = Set<Standing>()
  while desert.ledger.season.number == 1 {
    for _ in 0..5 { desert.step() }
    standings = Census.of(desert).standings
    expect standings.sum(((_, count)) => count) == 1600
    for (standing, count) in standings {
      if count > 0 { seen.add(standing) }
    }
  }

  expect seen.size == 4
}
