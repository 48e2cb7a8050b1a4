// The fathers' turns. What each does with his own is in sim/bird.stet.
part of desert

fn Desert.wake_birds(edit self) {
  claim @has_same_homecomers(old self)

  for edit bird in @birds { bird.wake(edit @rng) }
}

fn Desert.step_birds(edit self, period: Period) {
  claim @ledger.has_gained_nothing(old @ledger) and pool.have_same_rain_left(@pools, old @pools)
  claim @birds.size == old @birds.size and every id, was in old @birds {
    has_goal = (old @ledger).fathers[id].memory.favorite() is not none
      and not (old @ledger).season.broods[id].is_fledged()
    @birds[id].has_moved_on(was, period, has_goal)
  }

  claim @ledger.season.has_same_record(old @ledger.season)
  claim every id, was in old @ledger.season.broods {
    brood = @ledger.season.broods[id]
    brood.stage == was.stage
      and brood.water == was.water + @birds[id].delivered_since((old @birds)[id])
  }

  for turn, edit bird in @birds {
    invariant every id in turn..@birds.size { @ledger.fathers[id] == (old @ledger).fathers[id] }

    bird.step(edit @ledger, edit @pools, period, edit @rng)
  }
}

// Whether the same birds are flying home.
spec fn Desert.has_same_homecomers(self, before: Desert) -> Bool {
  @birds.size == before.birds.size and every id, was in before.birds {
    (@birds[id].activity is :flying_home) == (was.activity is :flying_home)
  }
}
