// The proofs are about the ledger. This checks, a tick at a time, that the birds and the pools act
// it out.
import shading { Vec2, vec2 }
import ../../rules/father { Trip }
import ../../rules/memory { max_pools }
import ../bird { Bird }
import ../day { ticks_per_day }
import ../desert { Desert, desert_with, parch, run, west }
import ../pool { Pool, shower_ticks }

pub fn step_and_check(edit desert: Desert) {
  trips = desert.ledger.fathers.map(father => father.trip)
  (pools, levels, drunk) = (copy desert.pools, copy desert.ledger.pools, desert.ledger.drunk)
  desert.step()

  var delivered = 0, soaked = List.filled(max_pools, 0)
  for bird in desert.birds {
    (was, now) = (trips[bird.id], desert.ledger.fathers[bird.id].trip)
    expect (now is none) == (bird.activity is :resting) and bird.at.is_finite()
    if now is some(trip) {
      if was is none { desert.check_departure(bird, trip) }
      desert.check_trip(bird, was else trip, trip)
      soaked[trip.pool] += trip.soaked - (was?.soaked else 0)
    } else if was is some(trip) {
      drops = bird.last_delivery else panic("he has just come home")
      desert.check_arrival(bird, trip, drops)
      delivered += drops
    }
  }

  expect desert.ledger.drunk == drunk + delivered
  desert.check_pools(pools, levels, soaked)
  desert.check_queues()
}

pub fn run_checked_until(edit desert: Desert, tick: Int) {
  while desert.tick < tick { step_and_check(edit desert) }
}

fn is_at_nest(bird: Bird) -> Bool { (bird.at - bird.route.nest).length() < 0.01 }

fn Desert.pool_of(self, trip: Trip) -> Pool {
  @pools.first_where(pool => pool.id == trip.pool) else panic("his pool has gone")
}

fn Desert.check_departure(self, bird: Bird, trip: Trip) {
  expect is_at_nest(bird) and trip.carried == 0
  memory = @ledger.fathers[bird.id].memory
  if trip.is_scouting {
    expect not @pool_of(trip).is_dry()
  } else {
    best = @pools.min_by(pool => (-(memory.delivery(pool.id) else -1), pool.id))
    expect trip.pool == best?.id
  }
}

fn Desert.check_trip(self, bird: Bird, was: Trip, trip: Trip) {
  pool = @pool_of(trip)
  expect (trip.pool, trip.is_scouting) == (was.pool, was.is_scouting)
  expect (bird.route.landing - pool.at).length() < 76
  if bird.activity is :waiting | :soaking { expect (bird.at - pool.at).length() < 76 }
  if trip.carried > was.carried or trip.soaked > was.soaked {
    expect bird.activity is :soaking
    expect (bird.at - pool.shore(pool.bearing_of(bird.at), 0)).length() < 7
  }
}

fn Desert.check_arrival(self, bird: Bird, trip: Trip, drops: Int) {
  expect is_at_nest(bird) and drops <= trip.soaked
  expect @ledger.fathers[bird.id].memory.delivery(trip.pool) == drops

  // If this tick ended the season, the brood that drank has gone.
  is_new_season = @tick % (5 * ticks_per_day) == 0
  expect @ledger.season.broods[bird.id].last_drink == if is_new_season { none } else { some(drops) }
}

// A pool's number may be given out again in the tick that it's buried, so this goes by its site.
fn is_among(pool: Pool, pools: [Pool]) -> Bool { pools.any(other => other.at == pool.at) }

// `levels` has each pool's drops before the step, and `soaked` has what fathers took from it.
fn Desert.check_pools(self, before: [Pool], levels: [Int], soaked: [Int]) {
  expect @pools.sum(pool => @ledger.pools[pool.id]) == @ledger.in_pools()
  for was in before {
    if not is_among(was, @pools) { expect levels[was.id] == 0 and was.dry_ticks >= 200 }
  }

  for pool in @pools {
    // The weather has its turn, and sets the shore, before the fathers soak.
    drops = @ledger.pools[pool.id] + soaked[pool.id]
    expect pool.radius == 44 * (F32(drops) / 5_000_000).sqrt()
    if drops > levels[pool.id] {
      expect pool.rain_ticks > 0 or before.any(was => was.id == pool.id and was.rain_ticks == 1)
    }

    if not is_among(pool, before) {
      expect @ledger.fathers.all(father => father.memory.delivery(pool.id) is none)
    }
  }
}

// One who has only just landed, or come back from a fright, wasn't there when places were given
// out.
fn Desert.check_queues(self) {
  for pool in @pools {
    var soaking = 0, longest_wait = 0, shortest_served: Int? = none
    for bird in @birds {
      if bird.activity is not :waiting | :soaking or bird.ticks == 0 { continue }
      if not @ledger.fathers[bird.id].is_visiting(pool.id) { continue }
      if bird.activity is :waiting {
        longest_wait = max(longest_wait, bird.stay_ticks)
      } else {
        soaking += 1
        if bird.ticks == 1 {
          shortest_served = min(shortest_served else bird.stay_ticks, bird.stay_ticks)
        }
      }
    }

    if shortest_served is some(wait) { expect soaking <= pool.places() and longest_wait <= wait }
  }
}

// ## Long runs, and random ones

test "left alone, pools dry up and others open, and everyone is home by dawn" {
  set_time_limit(5m)
  var desert = desert_with([west], 600)
  var longest_queue = 0, has_met_dry_pool = false, has_met_falcon = false
  for _ in 0..14 {
    drunk_before = desert.ledger.drunk
    for _ in 0..ticks_per_day {
      step_and_check(edit desert)
      waiting = desert.birds.filter(bird => bird.activity is :waiting)
      longest_queue = max(longest_queue, waiting.count(bird => bird.ticks > 0))
      if desert.birds.any(bird => bird.activity is :fleeing) { has_met_falcon = true }
      for trip in waiting.filter_map(bird => desert.ledger.fathers[bird.id].trip) {
        if desert.pool_of(trip).is_dry() { has_met_dry_pool = true }
      }
    }

    expect desert.ledger.drunk > drunk_before
    expect desert.birds.all(bird => bird.activity is :resting)
  }

  // The checks met the hard cases, including the first pool's burial and the reuse of its number.
  expect longest_queue > 30 and has_met_dry_pool and has_met_falcon
  expect desert.pools.all(pool => pool.at != west) and desert.pools.any(pool => pool.id == 0)
}

type Meddling =
  | free_shower(x: i8, y: i8)
  | tap(x: i8, y: i8)
  | undo
  | steer(x: i8, y: i8)
  | wait(ticks: u8)

// Showers and touches fall on a grid round `center`, whose points are `spacing` apart.
fn Desert.suffer(edit self, meddling: [Meddling], center: Vec2, spacing: F32) {
  for act in meddling {
    match act {
      :free_shower(x, y) => _ = @send_free_shower(center + vec2(F32(x), F32(y)) * spacing)
      :tap(x, y) => _ = @spend_shower(center + vec2(F32(x), F32(y)) * spacing)
      :undo => @take_back_shower()
      :steer(x, y) => @steer_falcon(center + vec2(F32(x), F32(y)) * spacing)
      :wait(ticks) => for _ in 0..ticks { step_and_check(edit self) }
    }
  }
}

test "fathers soak at the shore that they chose, and only deliver at their nests" (
  meddling: List<Meddling>,
) {
  set_time_limit(120s)
  var desert = desert_with([west], 12)
  run(edit desert, 200)
  desert.suffer(meddling, Vec2.zero(), 6)
  for _ in 0..300 { step_and_check(edit desert) }
}

test "they do so too when they queue for the last of a puddle" (meddling: List<Meddling>) {
  set_time_limit(5m)
  var desert = desert_with([west], 100)
  run(edit desert, shower_ticks)
  parch(edit desert, 20_000)
  run_checked_until(edit desert, 200)
  expect desert.birds.count(bird => bird.activity is :waiting and bird.ticks > 0) > 10

  desert.suffer(meddling, west, 1.5)
  for _ in 0..300 { step_and_check(edit desert) }
}
