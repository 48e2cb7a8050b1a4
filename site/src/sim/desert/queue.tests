test "nobody is given a place at a full shore, or ahead of one who landed earlier" {
  var desert = desert_with([west], 1000), longest_queue = 0
  for _ in 0..500 {
    desert.step()
    soaking = desert.birds.filter(bird => bird.activity is :soaking)
    waiting = desert.birds.filter(bird => bird.activity is :waiting)
    for newcomer in soaking.filter(bird => bird.ticks == 1) {
      expect soaking.size <= desert.pools[0].places()
      expect waiting.all(bird => bird.stay_ticks <= newcomer.stay_ticks)
    }

    longest_queue = max(longest_queue, waiting.size)
  }

  expect longest_queue > 50
}
