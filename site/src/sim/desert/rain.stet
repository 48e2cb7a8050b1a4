// Rain on the pools, whoever sent it. It opens a pool or refills one, and then runs down.
part of desert

// The night and the opening scene send these, which fall at once and cost the viewer nothing.
// Returns the pool that it falls on, or none if it would have opened one too many.
pub fn Desert.send_free_shower(edit self, place: Vec2) -> PoolId? {
  claim @ledger == old @ledger
  claim if result is some(id) {
    any pool in @pools { pool.id == id and pool.rain_ticks == shower_ticks }
  }

  claim @is_new_rain_full_length(old self) and @has_cut_no_rain_short(old self, 0)

  site = try @site_for(place)
  @open_or_refill_pool(site)
  site.pool
}

// Starts the rain of any shower, free or spent, once its site has been chosen.
fn Desert.open_or_refill_pool(edit self, site: Site) {
  if @has_pool(site.pool) { return @refill_pool(site.pool) }

  @pools.push(Pool(site.pool, site.at, F32(@rng.float()) * 100))
  @move_flooded_nests()
}

fn Desert.refill_pool(edit self, id: PoolId) {
  claim @ledger == old @ledger and @pools.size == old @pools.size
  claim every index, was in old @pools {
    @pools[index].id == was.id
      and @pools[index].rain_ticks == if was.id == id { shower_ticks } else { was.rain_ticks }
  }

  for edit pool in @pools {
    if pool.id == id { pool.start_shower() }
  }
}

// Sandgrouse chicks can walk from the day they hatch, so a brood wanders off to dry ground.
fn Desert.move_flooded_nests(edit self) {
  claim @has_same_homecomers(old self)

  for edit bird in @birds {
    while @pools.any(pool => pool.pan_covers(bird.route.nest)) {
      bird.move_nest(@land.confine(bird.route.nest + direction(F32(@rng.float()) * tau) * 40))
    }
  }
}

fn Desert.step_pools(edit self, period: Period) {
  claim if not old @is_raining_anywhere() { @ledger.supplied == old @ledger.supplied }
  claim every id in 0..max_pools {
    (old self).is_raining_on(id) or @ledger.pools[id] <= (old @ledger.pools)[id]
  }

  claim @pools.size == old @pools.size
  claim every index, was in old @pools {
    @pools[index].id == was.id and @pools[index].rain_ticks == max(was.rain_ticks - 1, 0)
  }

  for edit pool in @pools { pool.step(edit @ledger, period) }
}

// ## Words for claims about rain

spec fn Desert.is_raining_anywhere(self) -> Bool {
  any pool in @pools { pool.rain_ticks > 0 }
}

spec fn Desert.is_raining_on(self, id: PoolId) -> Bool {
  any pool in @pools { pool.id == id and pool.rain_ticks > 0 }
}

// Whether any rain that has begun since `before` has all of its time still to run. Such rain is
// still there to be seen after the tick that it starts in.
spec fn Desert.is_new_rain_full_length(self, before: Desert) -> Bool {
  every pool in @pools {
    pool.rain_ticks == 0 or pool.rain_ticks == shower_ticks or before.is_raining_on(pool.id)
  }
}

// Whether each pool that was under a shower is still there, and has as much of that left, less
// `ticks`.
spec fn Desert.has_cut_no_rain_short(self, before: Desert, ticks: Int) -> Bool {
  every was in before.pools {
    was.rain_ticks == 0 or any pool in @pools {
      pool.id == was.id and pool.rain_ticks >= was.rain_ticks - ticks
    }
  }
}

// Whether a whole shower has begun where there was a cloud, if there was one, and nowhere else.
spec fn Desert.has_turned_cloud_to_rain(self, before: Desert) -> Bool {
  if before.cloud is some(cloud) {
    @has_begun_rain_only_on(cloud.site.pool, before)
  } else {
    pool.have_same_rain_left(@pools, before.pools)
  }
}

// Whether a whole shower has begun on this pool, and every other has as much of its own left.
spec fn Desert.has_begun_rain_only_on(self, id: PoolId, before: Desert) -> Bool {
  (any pool in @pools { pool.id == id and pool.rain_ticks == shower_ticks })
    and every pool in @pools {
      pool.id == id
        or any was in before.pools { was.id == pool.id and was.rain_ticks == pool.rain_ticks }
    }
}

// ## What a tick does

// Water enters only by a shower, and only a pool that's under one rises.
spec fn Desert.has_gained_only_rain(self, before: Desert) -> Bool {
  has_rained = before.is_raining_anywhere() or @is_raining_anywhere()
  (has_rained or @ledger.supplied == before.ledger.supplied) and every id in 0..max_pools {
    if @ledger.pools[id] > before.ledger.pools[id] {
      before.is_raining_on(id) or @is_raining_on(id)
    }
  }
}

// Unless night is falling, all rain runs down, and none starts but from a cloud whose time is up.
spec fn Desert.has_run_rain_down(self, before: Desert) -> Bool {
  if Period.night.begins(before.tick) { return true }

  if before.cloud?.ticks_left == 1 {
    every pool in @pools {
      before.has_cloud_over(pool.id) or any was in before.pools {
        was.id == pool.id and pool.rain_ticks == max(was.rain_ticks - 1, 0)
      }
    }
  } else {
    @pools.size == before.pools.size and every index, was in before.pools {
      @pools[index].rain_ticks == max(was.rain_ticks - 1, 0)
    }
  }
}
