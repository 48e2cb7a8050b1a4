import shading { vec2 }

test "no nest is left under a new pool" {
  var desert = desert_with([], 1600)
  expect desert.birds.any(bird => (bird.route.nest - east).length() < 44)
  _ = desert.send_free_shower(east)
  expect desert.birds.all(
    bird => (bird.route.nest - east).length() > 44 and bird.at == bird.route.nest
  )
}

test "a brood that a pool at the edge displaces stays in the desert" {
  desert = desert_with(row_of_sites(9, 410), 1600)
  expect desert.birds.count(bird => desert.land.confine(bird.route.nest) != bird.route.nest) == 0
}

test "every nest is on dry ground in the desert, wherever pools are opened" (
  showers: List<(i8, i8)>,
  shape: u8,
) {
  var desert = Desert(1, Land(F32(shape) / 100), 400)
  for (x, y) in showers { _ = desert.send_free_shower(vec2(F32(x), F32(y)) * 7) }
  for bird in desert.birds {
    nest = bird.route.nest
    expect nest.x.abs() <= desert.land.size.x / 2 and nest.y.abs() <= desert.land.size.y / 2
    expect desert.pools.all(pool => (nest - pool.at).length() > 43)
  }
}
