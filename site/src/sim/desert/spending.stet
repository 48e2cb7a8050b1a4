// The viewer's showers. Each is spent, waits as a cloud, and then falls unless it's taken back.
part of desert

// What came of the viewer's asking for a shower.
pub type ShowerOutcome = spent | already_raining | none_left | no_room

// ## Spending one

// The viewer's shower, which waits as a cloud, and makes the one before it fall. If it's refused,
// nothing changes.
pub fn Desert.spend_shower(edit self, place: Vec2) -> ShowerOutcome {
  claim @ledger == old @ledger and @tick == old @tick
  claim if result is :spent {
    @showers.held == old @showers.held - 1
      and @showers.spent_today == old @showers.spent_today + 1
      and @cloud is some(cloud)
      and cloud.ticks_left == 5 * ticks_per_second
      and not (old self).has_cloud_or_rain_over(cloud.site.pool)
      and @has_turned_cloud_to_rain(old self)
  } else {
    identical(self, old self)
  }

  // It's only refused for a reason that's true.
  claim if result is :none_left { old @showers.held == 0 }
  claim if result is :no_room {
    every id in 0..max_pools { @has_pool(id) or @has_cloud_over(id) }
  }

  claim if result is :already_raining {
    (old self).site_near((old @land).confine(place)) is some(site)
      and (old self).has_cloud_or_rain_over(site.pool)
  }

  if @site_near(@land.confine(place)) is some(near) and @has_cloud_or_rain_over(near.pool) {
    return :already_raining
  }

  if @showers.held == 0 { return :none_left }
  site = @site_for(place) else return :no_room

  @burst_cloud()
  @showers.spend()
  @cloud = Cloud { site }
  :spent
}

fn Desert.has_cloud_or_rain_over(self, id: PoolId) -> Bool {
  claim result == (@is_raining_on(id) or (@cloud is some(cloud) and cloud.site.pool == id))

  @has_cloud_over(id) or @pools.any(pool => pool.id == id and pool.rain_ticks > 0)
}

// ## Undo

// Takes back the viewer's latest shower, if it's still waiting.
pub fn Desert.take_back_shower(edit self) {
  claim @cloud is none
  claim if old @cloud is none { identical(self, old self) }

  // The viewer has it again. It's the latest, so it comes off today's count if that has any, and
  // otherwise off yesterday's row.
  claim if old @cloud is not none {
    @showers.held == min(old @showers.held + 1, 3)
      and if old @showers.spent_today > 0 {
        @showers.spent_today == old @showers.spent_today - 1 and @ledger == old @ledger
      } else {
        @showers.spent_today == old @showers.spent_today
          and @ledger.season.has_struck_one_shower(old @ledger.season)
      }
  }

  // No water moves, no father is turned back, no pool or fan changes, and the clock stays as it is.
  claim identical(self, Desert { ..old self, cloud: none, showers: @showers, ledger: @ledger })
  claim @ledger.differs_only_in_season(old @ledger)

  if @cloud.take() is none { return }
  if @showers.spent_today == 0 { @ledger.strike_shower() }
  @showers.take_back()
}

// ## While it waits

pub fn Desert.has_cloud_over(self, id: PoolId) -> Bool { @cloud?.site.pool == id }

fn Desert.step_cloud(edit self) {
  claim @ledger == old @ledger and @has_same_homecomers(old self)
  claim @is_new_rain_full_length(old self) and @has_cut_no_rain_short(old self, 0)
  claim if old @cloud?.ticks_left == 1 {
    @has_turned_cloud_to_rain(old self)
  } else {
    pool.have_same_rain_left(@pools, old @pools)
  }

  cloud = @cloud else return
  if cloud.ticks_left == 1 { return @burst_cloud() }

  @cloud = Cloud { ..cloud, ticks_left: cloud.ticks_left - 1 }
}

fn Desert.burst_cloud(edit self) {
  cloud = @cloud.take() else return
  @open_or_refill_pool(cloud.site)
}

// ## What a tick does

// The viewer's cloud stays as it is until its time is up, and then its whole shower falls.
spec fn Desert.has_counted_cloud_down(self, before: Desert) -> Bool {
  was = before.cloud else return @cloud is none
  if was.ticks_left == 1 {
    @cloud is none and any pool in @pools {
      pool.id == was.site.pool and pool.rain_ticks == shower_ticks - 1
    }
  } else {
    @cloud is some(cloud)
      and identical(cloud.site, was.site)
      and cloud.ticks_left == was.ticks_left - 1
  }
}
