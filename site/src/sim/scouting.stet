// When a father passes over his favorite pool to try another. The ledger marks whatever this
// proposes as a scouting trip.
import random { Rng }
import shading { Vec2 }
import ../rules/memory { Memory, PoolId }
import ./pool { Pool }
import ./route { drying_rate, flight_ticks }

// The chance that he tries a pool that he has no reason to try.
const whim = 0.002

// Returns the pool that he's to scout on this trip, if any.
pub fn propose(nest: Vec2, memory: Memory, pools: [Pool], edit rng: Rng) -> PoolId? {
  claim if result is some(id) { has_water(id, pools) and memory.favorite() != id }

  // While there's water anywhere, he's never left to go back to a dry pan that gave him nothing.
  claim if result is none and pools.any(pool => not pool.is_dry()) {
    memory.favorite() is some(id) and (memory.delivery(id) != 0 or has_water(id, pools))
  }

  wet = pools.filter(pool => not pool.is_dry()).sorted_by(pool => flight_ticks(nest, pool.at))
  favorite = memory.favorite() else return wet.first()?.id
  best = memory.delivery(favorite) else panic("a favorite is always remembered")

  for pool in wet {
    if pool.id == favorite { continue }
    gain = hope(nest, pool) - best
    if rng.chance(curiosity(gain, memory.delivery(pool.id) is none)) { return pool.id }
  }

  // A dry pan can't be buried while he's on a trip to it, so he has to give up on it.
  if best == 0 and wet.all(pool => pool.id != favorite) { return wet.first()?.id }
  none
}

spec fn has_water(id: PoolId, pools: [Pool]) -> Bool {
  any pool in pools { pool.id == id and not pool.is_dry() }
}

// What he might bring home from this pool, going by how wet the birds are that come from it.
fn hope(nest: Vec2, pool: Pool) -> Int {
  pool.usual_load.to_int_clamped() - drying_rate * flight_ticks(nest, pool.at)
}

// The chance that he tries a pool which might deliver `gain` more drops than his favorite.
fn curiosity(gain: Int, is_new: Bool) -> F64 {
  (F64(gain) / (if is_new { 60.0 } else { 250.0 })).clamp(whim, 0.8)
}
