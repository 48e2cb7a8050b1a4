// A waterhole: where it is, the shape of its shore, and how it fills and dries.
import shading { Vec2, direction, mix, sin, sqrt }
import ../rules/drops { drops_per_liter }
import ../rules/ledger { Ledger }
import ../rules/memory { Load, PoolId, full_load, max_pools }
import ./day { Period, ticks_per_second }

pub const full_drops = 250 * drops_per_liter
pub const full_radius = 44.0
pub const pan_radius = full_radius + 7
pub const shower_ticks = 3 * ticks_per_second

// Sand covers a pan that has been dry for this long.
pub const burial_ticks = 10 * ticks_per_second

const places_per_radius = 3.6

type ShowerTicks = Size where it <= shower_ticks

// `seed` sets its shape. `radius` is the water's, which follows the ledger. `usual_load` is how
// wet fathers have lately been as they left, which others can see.
pub type Pool {
  pub readonly id: PoolId,
  pub readonly at: Vec2,
  pub readonly seed: F32,
  pub readonly radius: F32 = 0,
  pub readonly widest_radius: F32 = 0,
  pub readonly usual_load: F32 = F32(full_load),
  pub readonly rain_ticks: ShowerTicks = shower_ticks,
  pub readonly dry_ticks: Int = 0,
}

// A new pool is empty, with a shower over it.
pub fn Pool.new(id: PoolId, at: Vec2, seed: F32) -> Pool { Pool { id, at, seed } }

pub fn Pool.start_shower(edit self) { @rain_ticks = shower_ticks }

// Whether all of the ledger's water, trips and memories belong to these pools.
pub spec fn account_for(pools: [Pool], ledger: Ledger) -> Bool {
  every id in 0..max_pools {
    ledger.is_blank(id) or any pool in pools { pool.id == id }
  }
}

// Whether these are the same pools, and each has as much of its shower left.
pub spec fn have_same_rain_left(pools: [Pool], before: [Pool]) -> Bool {
  pools.size == before.size and every index, was in before {
    pools[index].id == was.id and pools[index].rain_ticks == was.rain_ticks
  }
}

pub fn Pool.is_dry(self) -> Bool { @radius == 0 and @rain_ticks == 0 }

pub fn Pool.is_covered(self) -> Bool { @is_dry() and @dry_ticks >= burial_ticks }

// How many birds can soak at once. The shore gets shorter as the pool shrinks.
pub fn Pool.places(self) -> Int { (@radius * places_per_radius).ceil().to_int_clamped() }

pub fn Pool.see_off(edit self, load: Load) { @usual_load = mix(@usual_load, F32(load), 0.012) }

pub fn Pool.step(edit self, edit ledger: Ledger, period: Period) {
  // It gains water only under a shower.
  claim if old @rain_ticks == 0 { ledger.has_gained_nothing(old ledger) }

  // A shower runs down, never floods it, and leaves it full.
  claim @rain_ticks == max(old @rain_ticks - 1, 0)
  claim if old ledger.pools[@id] <= full_drops { ledger.pools[@id] <= full_drops }
  claim if old @rain_ticks == 1 { ledger.pools[@id] == full_drops }

  claim @id == old @id and ledger.has_same_pools_except(@id, old ledger)
  claim ledger.fathers == old ledger.fathers and ledger.drunk == old ledger.drunk
  claim ledger.season == old ledger.season

  if @rain_ticks > 0 {
    // Each tick of a shower brings an even share of what's missing, so the last leaves it full.
    ledger.fill(@id, (full_drops - ledger.pools[@id]) / @rain_ticks)
    @rain_ticks -= 1
  } else {
    // A puddle has less surface than a full pool, but it's warmer, so it loses half as much.
    ledger.dry_pool(@id, period.heat * ((full_radius + @radius) * 0.7).to_int_clamped())
  }

  @radius = full_radius * sqrt(F32(ledger.pools[@id]) / F32(full_drops))
  @widest_radius = max(@widest_radius, @radius)
  @dry_ticks = if @is_dry() { @dry_ticks + 1 } else { 0 }

  // A bad name wears off, or a pool that everyone had left would never be tried again.
  @usual_load = mix(@usual_load, F32(full_load), 0.001)
}

// The angle at which a place lies from the pool's center.
pub fn Pool.bearing_of(self, place: Vec2) -> F32 { (place.y - @at.y).atan2(place.x - @at.x) }

// The place on this bearing that's `inland` from the water's edge.
pub fn Pool.shore(self, bearing: F32, inland: F32) -> Vec2 {
  @at + direction(bearing) * (@radius * outline(@seed, bearing) + inland)
}

pub fn Pool.pan_covers(self, place: Vec2) -> Bool {
  (place - @at).length() < (pan_radius + 8) * outline(@seed, @bearing_of(place))
}

// How far the shore is on this bearing, in radii. The birds and the shaders both use this, so a
// bird stands where the water's edge is drawn.
pub fn outline(seed: F32, bearing: F32) -> F32 {
  1
    + 0.14 * sin(2 * bearing + seed)
    + 0.08 * sin(3 * bearing + seed * 2.3)
    + 0.035 * sin(5 * bearing + seed * 4.1)
}
