// The whole simulation, a tick at a time. It knows nothing of the screen. This file has the
// desert's state and the order of a tick, and each of its parts has one subject.
import math { tau }
import random { Rng }
import shading { Vec2, direction }
import ../rules/brood { Stage, fledging_stage }
import ../rules/ledger { Ledger }
import ../rules/memory { PoolId, max_pools }
import ../rules/season { days_per_season }
import ../rules/showers { Showers }
import ./bird { Bird }
import ./cloud { Cloud, Site, cloud_ticks }
import ./day { Period, ticks_per_day, ticks_per_second }
import ./falcon { Falcon }
import ./land { Land }
import ./pool { Pool, full_radius, shower_ticks }
import ./route { Route }

part desert/siting, desert/rain, desert/spending, desert/hunting, desert/fathers, desert/queue
part desert/fans, desert/night, desert/dawn

pub const usual_nest_count = 1600

pub type Desert {
  pub readonly land: Land,
  pub readonly ledger: Ledger,
  pub readonly birds: List<Bird>,
  pub readonly pools: List<Pool> = [],
  pub readonly showers: Showers = Showers(),
  pub readonly cloud: Cloud? = none,
  pub readonly falcon: Falcon = Falcon(),
  pub readonly flights: List<Flight> = [],
  pub readonly departures: List<Departure> = [],
  pub readonly tick: Int = 0,
  rng: Rng,
}
  // No water lies in a pool that isn't on the map, and no father flies to one or remembers one. So
  // a new pool inherits nothing from a buried one that had its number.
  claim pool.account_for(@pools, @ledger)
  // Nor does it inherit a fan, since every flight that's drawn was to a pool that's on the map.
  claim every flight in @flights {
    any pool in @pools { pool.id == flight.pool }
  }
  // Each bird is the father with his number, and is out just when the ledger has him on a trip.
  claim @birds.size == @ledger.fathers.size
  claim every id, bird in @birds { bird.id == id and bird.matches(@ledger.fathers[id]) }
  // No crowd or falcon keeps a bird from his chicks.
  claim every bird in @birds { bird.is_on_time() }
  // No two pools share a number, and so the same water.
  claim every later in 0..@pools.size {
    every earlier in 0..later { @pools[earlier].id != @pools[later].id }
  }
  // A cloud is in today's count of showers, or else it was spent just before this dawn, and is in
  // yesterday's row.
  claim @showers.spent_today >= 0
  claim if @cloud is some(cloud) and @showers.spent_today == 0 {
    @tick.floor_mod(ticks_per_day) + cloud.ticks_left <= cloud_ticks
      and @ledger.season.latest_day() is some(row)
      and row.showers_spent > 0
  }

// A desert at its first dawn, with no water yet.
pub fn Desert.new(seed: Int, land: Land, nest_count: Size = usual_nest_count) -> Desert {
  var rng = random.new(seed)
  birds = List.filled_by(nest_count, id => Bird(id, land.nest_site(edit rng)))
  Desert { land, ledger: Ledger(nest_count), birds, rng }
}

// The first season's first morning, at three pools. The fathers have already flown for a day, so
// that there are fans to see at once.
pub fn Desert.opening_scene(land: Land) -> Desert {
  var desert = Desert(1, land)
  for site in land.first_pool_sites() { _ = desert.send_free_shower(site) }

  // The page waits for this, so it skips the first half of that day's morning.
  desert.tick = 30 * ticks_per_second
  desert.wake_birds()
  while desert.tick < ticks_per_day { desert.step() }

  desert.ledger.begin_first_season()
  desert.showers = Showers()
  while desert.tick < ticks_per_day + 16 * ticks_per_second { desert.step() }
  desert
}

// One tick. What it does to the rain, the cloud, the night and the dawn is spelled out at the end
// of each one's part.
pub fn Desert.step(edit self) {
  claim @has_gained_only_rain(old self)
  claim @has_run_rain_down(old self)
  claim @has_cut_no_rain_short(old self, 1)
  claim @has_counted_cloud_down(old self)
  claim @has_night_rain_if_needed(old self)
  claim @has_fed_and_grown_broods(old self)
  claim @has_turned_day_only_at_dawn(old self)

  // The clock goes on, every pool and bird has one turn, and the birds wake only at dawn.
  claim @tick == old @tick + 1
  claim Desert.step_pools.calls.size == 1 and Desert.step_birds.calls.size == 1
  claim if not Period.dawn.begins(old @tick) { Desert.wake_birds never called }

  period = day.period_at(@tick)
  if Period.night.begins(@tick) { @pass_night() }
  if Period.dawn.begins(@tick) { @wake_birds() }

  @step_cloud()
  @step_pools(period)
  @fly_falcon()
  @give_out_places()
  @step_birds(period)

  // A cloud from yesterday has counted this tick already, so it will be gone long before dawn.
  prove if @cloud is some(cloud) and @showers.spent_today == 0 {
    @tick.floor_mod(ticks_per_day) + cloud.ticks_left < cloud_ticks
  }

  prove (@tick + 1).floor_mod(ticks_per_day) <= @tick.floor_mod(ticks_per_day) + 1
  @tick += 1
  @record_flights()

  // The day turns as the clock reaches dawn, so the page never shows dawn on the day before.
  if Period.dawn.begins(@tick) { @end_day() }
}
