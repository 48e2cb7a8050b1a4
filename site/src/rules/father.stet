// One father's choices, and the water in his feathers. Where he is and how he moves are in
// sim/bird.stet, which can't break the rules here.
import ./memory { Load, Memory, PoolId, full_load, max_pools }

// `soaked` is all that he has taken from the pool on this trip, and `carried` is what's left of it.
pub data Trip { pool: PoolId, is_scouting: Bool, soaked: Int = 0, carried: Load = 0 }

pub type Father { pub readonly memory: Memory, pub readonly trip: Trip? = none }
  // He never has more water than he soaked up.
  claim if @trip is some(trip) { trip.carried <= trip.soaked }
  // Unless his trip is marked as scouting, it's to the pool with his best remembered delivery.
  claim if @trip is some(trip) { trip.is_scouting or @memory.is_best(trip.pool) }

pub fn Father.new() -> Father { Father { memory: Memory() } }

// The rules are written in terms of these three, so each has a claim of its own.
pub fn Father.carried(self) -> Load {
  claim if @trip is some(trip) { result == trip.carried } else { result == 0 }

  @trip?.carried else 0
}

pub fn Father.soaked(self) -> Int {
  claim if @trip is some(trip) { result == trip.soaked } else { result == 0 }

  @trip?.soaked else 0
}

pub fn Father.is_visiting(self, pool: PoolId) -> Bool {
  claim result == (@trip is some(trip) and trip.pool == pool)

  @trip?.pool == pool
}

// Whether he's still at home, or still bound for the same pool with the same mark.
pub spec fn Father.has_same_errand(self, before: Father) -> Bool {
  @trip?.pool == before.trip?.pool and @trip?.is_scouting == before.trip?.is_scouting
}

// Starts a trip to the pool that he's to scout, or else to his favorite. With neither, he stays
// home. A father who is already out carries on as he was.
pub fn Father.set_out(edit self, scout: PoolId?) {
  claim @memory == old @memory
  claim if old @trip is not none {
    @trip == old @trip
  } else if scout is some(pool) {
    @trip == Trip { pool, is_scouting: true }
  } else if @memory.favorite() is some(pool) {
    @trip == Trip { pool, is_scouting: false }
  } else {
    @trip is none
  }

  if @trip is not none { return }
  if scout is some(pool) {
    @trip = Trip { pool, is_scouting: true }
  } else if @memory.favorite() is some(pool) {
    @trip = Trip { pool, is_scouting: false }
  }
}

// Soaks up as much of the offer as his feathers have room for, and returns how much that was.
pub fn Father.soak(edit self, offered: Load) -> Load {
  claim result == if @trip is none { 0 } else { min(offered, full_load - old @carried()) }
  claim @carried() == old @carried() + result and @soaked() == old @soaked() + result
  claim @has_same_errand(old self)
  claim @memory == old @memory

  trip = @trip else return 0
  drops = min(offered, full_load - trip.carried)
  @trip = Trip { ..trip, soaked: trip.soaked + drops, carried: trip.carried + drops }
  drops
}

// Loses up to `most` drops to the air, and returns how many that was.
pub fn Father.dry(edit self, most: Load) -> Load {
  claim result == min(most, old @carried())
  claim @carried() == old @carried() - result and @soaked() == old @soaked()
  claim @has_same_errand(old self)
  claim @memory == old @memory

  trip = @trip else return 0
  drops = min(most, trip.carried)
  @trip = Trip { ..trip, carried: trip.carried - drops }
  drops
}

// Ends his trip, and returns what the chicks get. That's what he remembers of the pool.
pub fn Father.arrive(edit self) -> Load {
  claim result == old @carried() and @trip is none
  claim result <= old @soaked()
  claim every pool in 0..max_pools {
    @memory.delivery(pool)
      == if (old self).is_visiting(pool) { some(result) } else { (old @memory).delivery(pool) }
  }

  trip = @trip.take() else return 0
  @memory.record(trip.pool, trip.carried)
  trip.carried
}

pub fn Father.forget(edit self, pool: PoolId) {
  proved require not @is_visiting(pool)
  claim @trip == old @trip
  claim every other in 0..max_pools {
    @memory.delivery(other) == if other == pool { none } else { (old @memory).delivery(other) }
  }

  @memory.record(pool, none)
}
