import shading { vec2 }

test "the falcon drives fathers to a distant pool, and they come back after she has gone" {
  // Without a third pool, the night's shower would open one that might draw them off.
  var desert = desert_with([west, east, vec2(650, -400)])
  run(edit desert, 400)
  desert.run_with_falcon(west, 900)
  expect desert.following(1, nest => -200 < nest.x < 0) > 66

  desert.run_with_falcon(far_away, ticks_per_day)
  expect desert.following(0, nest => nest.x < -100) > 66
}

test "left alone, the falcon raids the busiest pool" {
  var desert = desert_with([vec2(650, 400), west])
  run(edit desert, raid_starts_at + 60)
  expect (desert.falcon.at - west).length() < 50
  expect desert.birds.any(bird => bird.activity is :fleeing)
}
