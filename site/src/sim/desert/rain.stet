// Rain on the pools, whoever sent it. It opens a pool or refills one, and then runs down.
part of desert

// Sends a free shower, which opens a pool or refills the one that's there. Returns none if it would
// have opened one too many.
pub fn Desert.rain_at(edit self, place: Vec2) -> PoolId? {
  claim @ledger == old @ledger
  claim if result is some(id) {
    any pool in @pools { pool.id == id and pool.rain_ticks == shower_ticks }
  }

  claim @has_started_only_whole_showers(old self) and @has_kept_showers(old self, 0)

  site = try @site_for(place)
  @rain_on(site)
  site.pool
}

fn Desert.rain_on(edit self, site: Site) {
  if @has_pool(site.pool) { return @refill(site.pool) }

  @pools.push(Pool(site.pool, site.at, F32(@rng.float()) * 100))
  @move_flooded_nests()
}

fn Desert.refill(edit self, id: PoolId) {
  claim @ledger == old @ledger and @pools.size == old @pools.size
  claim every index, was in old @pools {
    @pools[index].id == was.id
      and @pools[index].rain_ticks == if was.id == id { shower_ticks } else { was.rain_ticks }
  }

  for edit pool in @pools {
    if pool.id == id { pool.start_shower() }
  }
}

// Sandgrouse chicks can walk from the day they hatch, so a brood wanders off to dry ground.
fn Desert.move_flooded_nests(edit self) {
  claim @has_same_homecomers(old self)

  for edit bird in @birds {
    while @pools.any(pool => pool.pan_covers(bird.route.nest)) {
      bird.move_nest(@land.confine(bird.route.nest + direction(F32(@rng.float()) * tau) * 40))
    }
  }
}

fn Desert.step_pools(edit self, period: Period) {
  claim if not old @is_raining() { @ledger.supplied == old @ledger.supplied }
  claim every id in 0..max_pools {
    (old self).is_raining_on(id) or @ledger.pools[id] <= (old @ledger.pools)[id]
  }

  claim @pools.size == old @pools.size
  claim every index, was in old @pools {
    @pools[index].id == was.id and @pools[index].rain_ticks == max(was.rain_ticks - 1, 0)
  }

  for edit pool in @pools { pool.step(edit @ledger, period) }
}

// ## Words for claims about rain

spec fn Desert.is_raining(self) -> Bool {
  any pool in @pools { pool.rain_ticks > 0 }
}

spec fn Desert.is_raining_on(self, id: PoolId) -> Bool {
  any pool in @pools { pool.id == id and pool.rain_ticks > 0 }
}

// A whole shower is still there to be seen after the tick that it starts in.
spec fn Desert.has_started_only_whole_showers(self, before: Desert) -> Bool {
  every pool in @pools {
    pool.rain_ticks == 0 or pool.rain_ticks == shower_ticks or before.is_raining_on(pool.id)
  }
}

// Whether each pool that was under a shower is still there, and has as much of that left, less
// `ticks`.
spec fn Desert.has_kept_showers(self, before: Desert, ticks: Int) -> Bool {
  every was in before.pools {
    was.rain_ticks == 0 or any pool in @pools {
      pool.id == was.id and pool.rain_ticks >= was.rain_ticks - ticks
    }
  }
}

// Whether a whole shower has begun where there was a cloud, if there was one, and nowhere else.
spec fn Desert.has_started_only_its_cloud(self, before: Desert) -> Bool {
  if before.cloud is some(cloud) {
    @has_started_one_shower(cloud.site.pool, before)
  } else {
    pool.have_same_showers(@pools, before.pools)
  }
}

// Whether a whole shower has begun on this pool, and every other has as much of its own left.
spec fn Desert.has_started_one_shower(self, id: PoolId, before: Desert) -> Bool {
  (any pool in @pools { pool.id == id and pool.rain_ticks == shower_ticks })
    and every pool in @pools {
      pool.id == id
        or any was in before.pools { was.id == pool.id and was.rain_ticks == pool.rain_ticks }
    }
}
