// Where every drop is. Other modules can only move water through these methods, so the rules here
// hold whatever the birds, the falcon and the viewer do.
import ./father { Father, Trip }
import ./memory { Load, PoolId, full_load, max_pools }
import ./season { Season }

// `supplied` is all the water that has ever been put in a pool, and `drunk_at_dawn` is what `drunk`
// was as today began.
pub type Ledger {
  pub readonly pools: List<Int>,
  pub readonly fathers: List<Father>,
  pub readonly season: Season,
  pub readonly drunk: Int = 0,
  pub readonly drunk_at_dawn: Int = 0,
  pub readonly evaporated: Int = 0,
  pub readonly supplied: Int = 0,
} where pools.size == max_pools
  // Every drop is in a pool, in feathers, drunk or evaporated.
  claim @pools.sum() + @fathers.sum(father => father.carried()) + @drunk + @evaporated == @supplied
  // The books can't be balanced by a debt.
  claim every drops in @pools { drops >= 0 }
  claim @drunk >= 0 and @evaporated >= 0
  // Each father has a brood, and what they've drunk today is just what `drunk` has risen by.
  claim @season.broods.size == @fathers.size
  claim @season.drunk_today() == @drunk - @drunk_at_dawn

pub fn Ledger.new(father_count: Size) -> Ledger {
  claim result.supplied == 0 and result.fathers.size == father_count
  claim every father in result.fathers {
    father.trip is none and every pool in 0..max_pools { father.memory.delivery(pool) is none }
  }

  Ledger {
    pools: List.filled(max_pools, 0),
    fathers: List.filled(father_count, Father()),
    season: Season(father_count),
  }
}

pub fn Ledger.in_pools(self) -> Int { @pools.sum() }

pub fn Ledger.in_feathers(self) -> Int {
  claim @in_pools() + result + @drunk + @evaporated == @supplied

  @fathers.sum(father => father.carried())
}

spec fn Ledger.remembers_as(self, before: Ledger) -> Bool {
  @fathers.size == before.fathers.size
    and every id in 0..@fathers.size { @fathers[id].memory == before.fathers[id].memory }
}

pub spec fn Ledger.has_same_pools_except(self, changed: PoolId, before: Ledger) -> Bool {
  every pool in 0..max_pools { pool == changed or @pools[pool] == before.pools[pool] }
}

pub spec fn Ledger.has_same_fathers_except(self, changed: Size, before: Ledger) -> Bool {
  @fathers.size == before.fathers.size
    and every id in 0..@fathers.size { id == changed or @fathers[id] == before.fathers[id] }
}

pub spec fn Ledger.differs_only_in_season(self, before: Ledger) -> Bool {
  self == Ledger { ..before, season: @season }
}

// Whether no water has entered the desert, and no pool has risen.
pub spec fn Ledger.has_gained_nothing(self, before: Ledger) -> Bool {
  @supplied == before.supplied and every pool in 0..max_pools { @pools[pool] <= before.pools[pool] }
}

// Whether this number is free for a new pool: it has no water, and nobody visits or remembers it.
pub spec fn Ledger.is_blank(self, pool: PoolId) -> Bool {
  @pools[pool] == 0 and every father in @fathers {
    not father.is_visiting(pool) and father.memory.delivery(pool) is none
  }
}

// ## Pools

// This is the only way that water enters the desert.
pub fn Ledger.fill(edit self, pool: PoolId, drops: Size) {
  claim @pools[pool] == old @pools[pool] + drops and @supplied == old @supplied + drops
  claim @has_same_pools_except(pool, old self)
  claim self == Ledger { ..old self, pools: @pools, supplied: @supplied }

  @pools[pool] += drops
  @supplied += drops
}

pub fn Ledger.dry_pool(edit self, pool: PoolId, most: Size) {
  claim @pools[pool] == max(old @pools[pool] - most, 0)
  claim @evaporated - old @evaporated == old @pools[pool] - @pools[pool]
  claim @has_same_pools_except(pool, old self)
  claim self == Ledger { ..old self, pools: @pools, evaporated: @evaporated }

  drops = min(most, @pools[pool])
  @pools[pool] -= drops
  @evaporated += drops
}

// Has everyone forget a pool, so that its number can be given to a new one. That's refused while
// it has any water, or any father is on a trip to it.
pub fn Ledger.bury(edit self, pool: PoolId) -> Bool {
  spec is_visited = (old @fathers).any(father => father.is_visiting(pool))
  claim result == (old @pools[pool] == 0 and not is_visited)
  claim if result { @is_blank(pool) }
  claim every other in 0..max_pools {
    if (old self).is_blank(other) { @is_blank(other) }
  }

  claim every id, was in old @fathers {
    every other in 0..max_pools {
      other == pool or @fathers[id].memory.delivery(other) == was.memory.delivery(other)
    }
  }

  claim if not result { @fathers == old @fathers }

  // A burial moves no water, and turns nobody back.
  claim self == Ledger { ..old self, fathers: @fathers } and @fathers.size == old @fathers.size
  claim every id, was in old @fathers { @fathers[id].trip == was.trip }

  if @pools[pool] > 0 or @fathers.any(father => father.is_visiting(pool)) { return false }
  for edit father in @fathers { father.forget(pool) }
  true
}

// ## Trips

// He sets out dry, for the pool that he's to scout, or else for the best that he remembers. He only
// stays home if he has neither, or his brood has fledged. A father who is already out carries on as
// he was.
pub fn Ledger.set_out(edit self, father: Size, scout: PoolId?) {
  require father < @fathers.size
  spec was = old @fathers[father]
  claim if was.trip is not none or @season.broods[father].is_fledged() {
    @fathers[father].trip == was.trip
  } else if scout is some(pool) {
    @fathers[father].trip == Trip { pool, is_scouting: true, soaked: 0, carried: 0 }
  } else if @fathers[father].trip is some(trip) {
    was.memory.is_best(trip.pool) and not trip.is_scouting and trip.soaked == 0
  } else {
    every pool in 0..max_pools { was.memory.delivery(pool) is none }
  }

  claim @has_same_fathers_except(father, old self) and @remembers_as(old self)
  claim self == Ledger { ..old self, fathers: @fathers }

  if @season.broods[father].is_fledged() { return }
  @fathers[father].set_out(scout)
}

// Moves up to `most` drops into his feathers, from the pool that he set out for.
pub fn Ledger.soak(edit self, father: Size, most: Load) {
  require father < @fathers.size

  // What he's said to have soaked up is just what his pool lost.
  claim if old @fathers[father].trip is some(trip) {
    lost = (old @pools)[trip.pool] - @pools[trip.pool]
    lost == min(most, min((old @pools)[trip.pool], full_load - trip.carried))
      and @fathers[father].soaked() == trip.soaked + lost
      and @fathers[father].carried() == trip.carried + lost
      and @has_same_pools_except(trip.pool, old self)
  } else {
    self == old self
  }

  claim @fathers[father].has_same_errand(old @fathers[father])
  claim @has_same_fathers_except(father, old self) and @remembers_as(old self)
  claim self == Ledger { ..old self, pools: @pools, fathers: @fathers }

  pool = @fathers[father].trip?.pool else return
  @pools[pool] -= @fathers[father].soak(min(most, @pools[pool]))
}

pub fn Ledger.dry_feathers(edit self, father: Size, most: Load) {
  require father < @fathers.size
  claim @fathers[father].carried() == max(old @fathers[father].carried() - most, 0)
  claim @fathers[father].soaked() == old @fathers[father].soaked()
  claim @fathers[father].has_same_errand(old @fathers[father])
  claim @has_same_fathers_except(father, old self) and @remembers_as(old self)
  claim self == Ledger { ..old self, fathers: @fathers, evaporated: @evaporated }

  @evaporated += @fathers[father].dry(most)
}

// His own chicks drink all that he has left, and this returns how much that was.
pub fn Ledger.arrive(edit self, father: Size) -> Load {
  require father < @fathers.size
  claim result == old @fathers[father].carried() and @drunk == old @drunk + result
  claim result <= old @fathers[father].soaked()
  claim @fathers[father].trip is none and @has_same_fathers_except(father, old self)
  claim @season.has_fed(father, result, old @season)
  claim self == Ledger { ..old self, fathers: @fathers, season: @season, drunk: @drunk }
  claim every id, was in old @fathers {
    every pool in 0..max_pools {
      @fathers[id].memory.delivery(pool)
        == if id == father and was.is_visiting(pool) {
          some(result)
        } else {
          was.memory.delivery(pool)
        }
    }
  }

  drops = @fathers[father].arrive()
  @season.feed(father, drops)
  @drunk += drops
  drops
}

// ## Days

pub fn Ledger.end_day(edit self, showers_spent: Int) {
  claim self == Ledger { ..old self, season: @season, drunk_at_dawn: @drunk }

  // The day's row has just what `drunk` rose by.
  claim @season.latest_day()?.drunk == some(@drunk - old @drunk_at_dawn)

  @season.end_day(showers_spent)
  @drunk_at_dawn = @drunk
}

pub fn Ledger.strike_shower(edit self) {
  proved require @season.latest_day() is some(row) and row.showers_spent > 0
  claim @differs_only_in_season(old self) and @season.has_struck_one_shower(old @season)

  @season.strike_shower()
}

// Makes this the first season's first dawn, so that no brood counts what has been drunk so far.
pub fn Ledger.begin_first_season(edit self) {
  claim self == Ledger { ..old self, season: Season(@fathers.size), drunk_at_dawn: @drunk }

  @season = Season(@fathers.size)
  @drunk_at_dawn = @drunk
}
