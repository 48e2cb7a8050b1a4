import shading { vec2 }

test "rain refills a pool that it falls beside, and can't open a tenth" {
  var desert = desert_with(row_of_sites(9, 0), 0)
  expect desert.send_free_shower(vec2(0, 300)) is none
  expect desert.send_free_shower(vec2(90, 30)) == 5
  expect desert.pools.size == 9
}

test "rain that's asked for beyond the desert falls at its edge" {
  desert = desert_with([vec2(9000, 0)], 0)
  expect desert.pools[0].at == vec2(desert.land.size.x / 2, 0)
}
