// The queue at each shore.
part of desert

// Each free place at a shore goes to whoever landed there first.
fn Desert.give_out_places(edit self) {
  claim @has_same_homecomers(old self)

  var free = List.filled(max_pools, 0), queue = List<(Size, PoolId)>()
  for pool in @pools { free[pool.id] = pool.places() }
  for bird in @birds {
    pool = @ledger.fathers[bird.id].trip?.pool else continue
    if bird.activity is :soaking { free[pool] -= 1 }
    if bird.activity is :waiting { queue.push((bird.id, pool)) }
  }

  queue.sort_by(((id, _)) => -@birds[id].stay_ticks)
  for (id, pool) in queue {
    if free[pool] <= 0 { continue }
    free[pool] -= 1
    @birds[id].take_place()
  }
}
