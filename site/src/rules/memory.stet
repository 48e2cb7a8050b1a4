// What one father remembers of each pool, and which pool that makes his favorite.
import ./drops { drops_per_milliliter }

pub const max_pools = 9

// A sandgrouse's breast feathers hold about this much.
pub const full_load = 25 * drops_per_milliliter

pub type PoolId = Int where 0 <= it < max_pools
pub type Load = Int where 0 <= it <= full_load

// For each pool that he has tried, how many drops reached the nest the last time.
pub type Memory { deliveries: List<Load?> } where deliveries.size == max_pools

pub fn Memory.new() -> Memory {
  claim every pool: PoolId { result.delivery(pool) is none }

  Memory { deliveries: List.filled(max_pools, none) }
}

pub fn Memory.delivery(self, pool: PoolId) -> Load? { @deliveries[pool] }

// Whether he remembers this pool, and it beats every other that he remembers. Of pools that did
// equally well, the one with the lowest number wins.
pub spec fn Memory.is_best(self, pool: PoolId) -> Bool {
  drops = @delivery(pool) else return false
  every other in 0..max_pools {
    if @delivery(other) is some(rival) { rival < drops or (rival == drops and pool <= other) }
  }
}

pub fn Memory.favorite(self) -> PoolId? {
  claim if result is some(pool) { @is_best(pool) }
  claim (result is none) == (every pool in 0..max_pools { @delivery(pool) is none })

  var best: PoolId? = none, most = -1
  for pool in 0..max_pools {
    if @delivery(pool) is some(drops) and drops > most { (best, most) = (pool, drops) }
  }

  best
}

// Replaces what he remembers of one pool. With none, he forgets it.
pub fn Memory.record(edit self, pool: PoolId, drops: Load?) {
  claim @delivery(pool) == drops
  claim every other in 0..max_pools {
    other == pool or @delivery(other) == (old self).delivery(other)
  }

  @deliveries[pool] = drops
}
