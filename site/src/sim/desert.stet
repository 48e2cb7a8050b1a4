// The whole simulation, a tick at a time. It knows nothing of the screen.
import math { tau }
import random { Rng }
import shading { Vec2, direction }
import ../rules/brood { Stage, fledging_stage }
import ../rules/ledger { Ledger }
import ../rules/memory { PoolId, max_pools }
import ../rules/season { days_per_season }
import ../rules/showers { Showers }
import ./bird { Bird }
import ./cloud { Cloud, Site, cloud_ticks }
import ./day { Period, ticks_per_day, ticks_per_second }
import ./falcon { Falcon }
import ./land { Land }
import ./pool { Pool, full_radius, shower_ticks }
import ./route { Route }

pub const usual_nest_count = 1600

// Rain that's asked for this near to a pool falls on that pool, so that no two overlap.
const pool_spacing = 2.7 * full_radius

// A shower comes on any night when the shores have places for fewer birds than this.
const fewest_places = 380

// The falcon stays this long where the viewer sends her. Left alone, she raids once each morning.
const steered_ticks = 25 * ticks_per_second
const raid_starts_at = 26 * ticks_per_second
const raid_ticks = 4 * ticks_per_second

// The fans are drawn from this many of the latest flights.
pub const kept_flights = 4000

pub data Flight { route: Route, pool: PoolId, is_scouting: Bool, started: Int }

// A brood that left this nest at the last dawn. It flew if it had fledged, and otherwise walked.
pub data Departure { nest: Vec2, stage: Stage }

// What came of the viewer's asking for a shower.
pub type ShowerOutcome = spent | already_raining | none_left | no_room

pub type Desert {
  pub readonly land: Land,
  pub readonly ledger: Ledger,
  pub readonly birds: List<Bird>,
  pub readonly pools: List<Pool> = [],
  pub readonly showers: Showers = Showers(),
  pub readonly cloud: Cloud? = none,
  pub readonly falcon: Falcon = Falcon(),
  pub readonly flights: List<Flight> = [],
  pub readonly departures: List<Departure> = [],
  pub readonly tick: Int = 0,
  rng: Rng,
}
  // No water lies in a pool that isn't on the map, and no father flies to one or remembers one. So
  // a new pool inherits nothing from a buried one that had its number.
  claim pool.account_for(@pools, @ledger)
  // Nor does it inherit a fan, since every flight that's drawn was to a pool that's on the map.
  claim every flight in @flights {
    any pool in @pools { pool.id == flight.pool }
  }
  // Each bird is the father with his number, and is out just when the ledger has him on a trip.
  claim @birds.size == @ledger.fathers.size
  claim every id, bird in @birds { bird.id == id and bird.matches(@ledger.fathers[id]) }
  // No crowd or falcon keeps a bird from his chicks.
  claim every bird in @birds { bird.is_on_time() }
  // No two pools share a number, and so the same water.
  claim every later in 0..@pools.size {
    every earlier in 0..later { @pools[earlier].id != @pools[later].id }
  }
  // A cloud is in today's count of showers, or else it was spent just before this dawn, and is in
  // yesterday's row.
  claim @showers.spent_today >= 0
  claim if @cloud is some(cloud) and @showers.spent_today == 0 {
    @tick.floor_mod(ticks_per_day) + cloud.ticks_left <= cloud_ticks
      and @ledger.season.latest_day() is some(row)
      and row.showers_spent > 0
  }

// A desert at its first dawn, with no water yet.
pub fn Desert.new(seed: Int, land: Land, nest_count: Size = usual_nest_count) -> Desert {
  var rng = random.new(seed)
  birds = List.filled_by(nest_count, id => Bird(id, land.nest_site(edit rng)))
  Desert { land, ledger: Ledger(nest_count), birds, rng }
}

// The first season's first morning, at three pools. The fathers have already flown for a day, so
// that there are fans to see at once.
pub fn Desert.opening_scene(land: Land) -> Desert {
  var desert = Desert(1, land)
  for site in land.first_pool_sites() { _ = desert.rain_at(site) }

  // The page waits for this, so it skips the first half of that day's morning.
  desert.tick = 30 * ticks_per_second
  desert.wake_birds()
  while desert.tick < ticks_per_day { desert.step() }

  desert.ledger.begin_first_season()
  desert.showers = Showers()
  while desert.tick < ticks_per_day + 16 * ticks_per_second { desert.step() }
  desert
}

// ## Opening pools

// The viewer's shower, which waits as a cloud, and makes the one before it fall. If it's refused,
// nothing changes.
pub fn Desert.spend_shower(edit self, place: Vec2) -> ShowerOutcome {
  claim @ledger == old @ledger and @tick == old @tick
  claim if result is :spent {
    @showers.held == old @showers.held - 1
      and @showers.spent_today == old @showers.spent_today + 1
      and @cloud is some(cloud)
      and cloud.ticks_left == 5 * ticks_per_second
      and not (old self).is_under_shower(cloud.site.pool)
      and @has_started_only_its_cloud(old self)
  } else {
    identical(self, old self)
  }

  // It's only refused for a reason that's true.
  claim if result is :none_left { old @showers.held == 0 }
  claim if result is :no_room {
    every id in 0..max_pools { @has_pool(id) or @has_cloud_over(id) }
  }

  claim if result is :already_raining {
    (old self).site_near((old @land).confine(place)) is some(site)
      and (old self).is_under_shower(site.pool)
  }

  if @site_near(@land.confine(place)) is some(near) and @is_under_shower(near.pool) {
    return :already_raining
  }

  if @showers.held == 0 { return :none_left }
  site = @site_for(place) else return :no_room

  @burst_cloud()
  @showers.spend()
  @cloud = Cloud { site }
  :spent
}

// Takes back the viewer's latest shower, if it's still waiting.
pub fn Desert.take_back_shower(edit self) {
  claim @cloud is none
  claim if old @cloud is none { identical(self, old self) }

  // The viewer has it again. It's the latest, so it comes off today's count if that has any, and
  // otherwise off yesterday's row.
  claim if old @cloud is not none {
    @showers.held == min(old @showers.held + 1, 3)
      and if old @showers.spent_today > 0 {
        @showers.spent_today == old @showers.spent_today - 1 and @ledger == old @ledger
      } else {
        @showers.spent_today == old @showers.spent_today
          and @ledger.season.has_struck_one_shower(old @ledger.season)
      }
  }

  // No water moves, no father is turned back, no pool or fan changes, and the clock stays as it is.
  claim identical(self, Desert { ..old self, cloud: none, showers: @showers, ledger: @ledger })
  claim @ledger.differs_only_in_season(old @ledger)

  if @cloud.take() is none { return }
  if @showers.spent_today == 0 { @ledger.strike_shower() }
  @showers.take_back()
}

fn Desert.has_pool(self, id: PoolId) -> Bool { @pools.any(pool => pool.id == id) }

pub fn Desert.has_cloud_over(self, id: PoolId) -> Bool { @cloud?.site.pool == id }

fn Desert.is_under_shower(self, id: PoolId) -> Bool {
  claim result == (@is_raining_on(id) or (@cloud is some(cloud) and cloud.site.pool == id))

  @has_cloud_over(id) or @pools.any(pool => pool.id == id and pool.rain_ticks > 0)
}

// Whether a whole shower has begun where there was a cloud, if there was one, and nowhere else.
spec fn Desert.has_started_only_its_cloud(self, before: Desert) -> Bool {
  if before.cloud is some(cloud) {
    @has_started_one_shower(cloud.site.pool, before)
  } else {
    pool.have_same_showers(@pools, before.pools)
  }
}

// Whether a whole shower has begun on this pool, and every other has as much of its own left.
spec fn Desert.has_started_one_shower(self, id: PoolId, before: Desert) -> Bool {
  (any pool in @pools { pool.id == id and pool.rain_ticks == shower_ticks })
    and every pool in @pools {
      pool.id == id
        or any was in before.pools { was.id == pool.id and was.rain_ticks == pool.rain_ticks }
    }
}

fn Desert.burst_cloud(edit self) {
  cloud = @cloud.take() else return
  @rain_on(cloud.site)
}

// Sends a free shower, which opens a pool or refills the one that's there. Returns none if it would
// have opened one too many.
pub fn Desert.rain_at(edit self, place: Vec2) -> PoolId? {
  claim @ledger == old @ledger
  claim if result is some(id) {
    any pool in @pools { pool.id == id and pool.rain_ticks == shower_ticks }
  }

  claim @has_started_only_whole_showers(old self) and @has_kept_showers(old self, 0)

  site = try @site_for(place)
  @rain_on(site)
  site.pool
}

fn Desert.rain_on(edit self, site: Site) {
  if @has_pool(site.pool) { return @refill(site.pool) }

  @pools.push(Pool(site.pool, site.at, F32(@rng.float()) * 100))
  @move_flooded_nests()
}

fn Desert.refill(edit self, id: PoolId) {
  claim @ledger == old @ledger and @pools.size == old @pools.size
  claim every index, was in old @pools {
    @pools[index].id == was.id
      and @pools[index].rain_ticks == if was.id == id { shower_ticks } else { was.rain_ticks }
  }

  for edit pool in @pools {
    if pool.id == id { pool.start_shower() }
  }
}

// Sandgrouse chicks can walk from the day they hatch, so a brood wanders off to dry ground.
fn Desert.move_flooded_nests(edit self) {
  claim @has_same_homecomers(old self)

  for edit bird in @birds {
    while @pools.any(pool => pool.pan_covers(bird.route.nest)) {
      bird.move_nest(@land.confine(bird.route.nest + direction(F32(@rng.float()) * tau) * 40))
    }
  }
}

// Where the pools are, including one that the viewer's cloud has yet to open.
pub fn Desert.sites(self) -> List<Site> {
  var sites = @pools.map(pool => Site { pool: pool.id, at: pool.at })
  if @cloud is some(cloud) and not @has_pool(cloud.site.pool) { sites.push(cloud.site) }
  sites
}

// Where rain that's asked for at this place would fall, or none if there's no room for it.
fn Desert.site_for(self, place: Vec2) -> Site? {
  at = @land.confine(place)
  @site_near(at) else Site { pool: try @unused_pool_id(), at }
}

fn Desert.site_near(self, place: Vec2) -> Site? {
  nearest = try @sites().min_by(site => (site.at - place).length().to_int_clamped())
  if (nearest.at - place).length() < pool_spacing { nearest } else { none }
}

fn Desert.unused_pool_id(self) -> PoolId? {
  for id in 0..max_pools {
    if not @has_pool(id) and not @has_cloud_over(id) { return id }
  }

  none
}

// ## The falcon

pub fn Desert.steer_falcon(edit self, place: Vec2) {
  claim @ledger == old @ledger

  @falcon.send(@land.confine(place), steered_ticks)
}

fn Desert.fly_falcon(edit self) {
  claim @has_same_homecomers(old self)

  is_raid_due = @tick % ticks_per_day == raid_starts_at and not @falcon.is_hunting()
  if is_raid_due and @busiest_pool() is some(pool) { @falcon.send(pool.at, raid_ticks) }

  @falcon.step()
  for edit bird in @birds {
    if @falcon.scares(bird.at) { bird.startle(@falcon.at, edit @rng) }
  }
}

fn Desert.busiest_pool(self) -> Pool? {
  @pools.max_by(pool => @ledger.fathers.count(father => father.is_visiting(pool.id)))
}

// ## Time

spec fn Desert.is_raining(self) -> Bool {
  any pool in @pools { pool.rain_ticks > 0 }
}

spec fn Desert.is_raining_on(self, id: PoolId) -> Bool {
  any pool in @pools { pool.id == id and pool.rain_ticks > 0 }
}

// A whole shower is still there to be seen after the tick that it starts in.
spec fn Desert.has_started_only_whole_showers(self, before: Desert) -> Bool {
  every pool in @pools {
    pool.rain_ticks == 0 or pool.rain_ticks == shower_ticks or before.is_raining_on(pool.id)
  }
}

// Whether each pool that was under a shower is still there, and has as much of that left, less
// `ticks`.
spec fn Desert.has_kept_showers(self, before: Desert, ticks: Int) -> Bool {
  every was in before.pools {
    was.rain_ticks == 0 or any pool in @pools {
      pool.id == was.id and pool.rain_ticks >= was.rain_ticks - ticks
    }
  }
}

// Whether the same birds are flying home.
spec fn Desert.has_same_homecomers(self, before: Desert) -> Bool {
  @birds.size == before.birds.size and every id, was in before.birds {
    (@birds[id].activity is :flying_home) == (was.activity is :flying_home)
  }
}

pub fn Desert.step(edit self) {
  // Water enters only by a shower, and only a pool that's under one rises.
  claim if @ledger.supplied != old @ledger.supplied { old @is_raining() or @is_raining() }
  claim every id in 0..max_pools {
    if @ledger.pools[id] > (old @ledger.pools)[id] {
      (old self).is_raining_on(id) or @is_raining_on(id)
    }
  }

  // The viewer's cloud stays as it is until its time is up, and then its whole shower falls.
  spec is_cloud_due = old @cloud?.ticks_left == 1
  claim if old @cloud is some(was) and not is_cloud_due {
    @cloud is some(cloud)
      and identical(cloud.site, was.site)
      and cloud.ticks_left == was.ticks_left - 1
  } else {
    @cloud is none
  }

  claim if old @cloud is some(was) and is_cloud_due {
    any pool in @pools {
      pool.id == was.site.pool and pool.rain_ticks == shower_ticks - 1
    }
  }

  // No other shower starts, unless night is falling. Each one runs down.
  claim if not Period.night.begins(old @tick) and is_cloud_due {
    every pool in @pools {
      (old self).has_cloud_over(pool.id) or any was in old @pools {
        was.id == pool.id and pool.rain_ticks == max(was.rain_ticks - 1, 0)
      }
    }
  }

  claim if not Period.night.begins(old @tick) and not is_cloud_due {
    @pools.size == old @pools.size
      and every index, was in old @pools { @pools[index].rain_ticks == max(was.rain_ticks - 1, 0) }
  }

  // It always rains as night falls on a desert that's short of water.
  claim if Period.night.begins(old @tick) and old @is_short_of_water() { @is_raining() }

  // No shower is cut short, even by a burial.
  claim @has_kept_showers(old self, 1)

  // A brood drinks just what its own father brings home. It grows only at dawn, by one stage if it
  // has had 60 ml that day and hasn't fledged. After the fifth day, a new one takes its place.
  claim @birds.size == old @birds.size and every id, was in old @ledger.season.broods {
    water = was.water + @birds[id].delivered_since((old @birds)[id])
    brood = @ledger.season.broods[id]
    if not Period.dawn.begins(@tick) {
      brood.stage == was.stage and brood.water == water
    } else if old @ledger.season.day() < 5 {
      brood.stage == min(was.stage + (if water >= 60 * 20 { 1 } else { 0 }), 4) and brood.water == 0
    } else {
      brood.stage == 0 and brood.water == 0
    }
  }

  // The day turns at each dawn and at no other time, and that's all that changes the viewer's
  // showers.
  claim if Period.dawn.begins(@tick) {
    @ledger.season.day() == (old @ledger.season.day()) % 5 + 1
      and @ledger.season.latest_day()?.showers_spent == some(old @showers.spent_today)
      and @showers.held == min(old @showers.held + 1, 3)
      and @showers.spent_today == 0
  } else {
    @ledger.season.has_same_record(old @ledger.season) and @showers == old @showers
  }

  // The clock goes on, every pool and bird has one turn, and the birds wake only at dawn.
  claim @tick == old @tick + 1
  claim Desert.step_pools.calls.size == 1 and Desert.step_birds.calls.size == 1
  claim if not Period.dawn.begins(old @tick) { Desert.wake_birds never called }

  period = day.period_at(@tick)
  if Period.night.begins(@tick) { @pass_night() }
  if Period.dawn.begins(@tick) { @wake_birds() }

  @step_cloud()
  @step_pools(period)
  @fly_falcon()
  @give_out_places()
  @step_birds(period)

  // A cloud from yesterday has counted this tick already, so it will be gone long before dawn.
  prove if @cloud is some(cloud) and @showers.spent_today == 0 {
    @tick.floor_mod(ticks_per_day) + cloud.ticks_left < cloud_ticks
  }

  prove (@tick + 1).floor_mod(ticks_per_day) <= @tick.floor_mod(ticks_per_day) + 1
  @tick += 1
  @record_flights()

  // The day turns as the clock reaches dawn, so the page never shows dawn on the day before.
  if Period.dawn.begins(@tick) { @end_day() }
}

fn Desert.end_day(edit self) {
  proved require @tick.floor_mod(ticks_per_day) == 0
  proved require @cloud is none or @showers.spent_today > 0
  claim every id, was in old @ledger.season.broods {
    brood = @ledger.season.broods[id]
    brood.water == 0
      and brood.stage == if old @ledger.season.day() < 5 { was.next_stage() } else { 0 }
  }

  @departures = @broods_due_to_leave()
  @ledger.end_day(@showers.spent_today)
  @showers.end_day()
}

fn Desert.broods_due_to_leave(self) -> List<Departure> {
  is_last_day = @ledger.season.day() == days_per_season
  @birds.filter_map(bird => {
    brood = @ledger.season.broods[bird.id]
    is_leaving = not brood.is_fledged() and (is_last_day or brood.next_stage() == fledging_stage)
    if is_leaving {
      Departure { nest: bird.route.nest, stage: brood.next_stage() }
    } else {
      none
    }
  })
}

fn Desert.step_cloud(edit self) {
  claim @ledger == old @ledger and @has_same_homecomers(old self)
  claim @has_started_only_whole_showers(old self) and @has_kept_showers(old self, 0)
  claim if old @cloud?.ticks_left == 1 {
    @has_started_only_its_cloud(old self)
  } else {
    pool.have_same_showers(@pools, old @pools)
  }

  cloud = @cloud else return
  if cloud.ticks_left == 1 { return @burst_cloud() }

  @cloud = Cloud { ..cloud, ticks_left: cloud.ticks_left - 1 }
}

fn Desert.step_pools(edit self, period: Period) {
  claim if not old @is_raining() { @ledger.supplied == old @ledger.supplied }
  claim every id in 0..max_pools {
    (old self).is_raining_on(id) or @ledger.pools[id] <= (old @ledger.pools)[id]
  }

  claim @pools.size == old @pools.size
  claim every index, was in old @pools {
    @pools[index].id == was.id and @pools[index].rain_ticks == max(was.rain_ticks - 1, 0)
  }

  for edit pool in @pools { pool.step(edit @ledger, period) }
}

fn Desert.step_birds(edit self, period: Period) {
  claim @ledger.has_gained_nothing(old @ledger) and pool.have_same_showers(@pools, old @pools)
  claim @birds.size == old @birds.size and every id, was in old @birds {
    has_goal = (old @ledger).fathers[id].memory.favorite() is not none
      and not (old @ledger).season.broods[id].is_fledged()
    @birds[id].has_moved_on(was, period, has_goal)
  }

  claim @ledger.season.has_same_record(old @ledger.season)
  claim every id, was in old @ledger.season.broods {
    brood = @ledger.season.broods[id]
    brood.stage == was.stage
      and brood.water == was.water + @birds[id].delivered_since((old @birds)[id])
  }

  for turn, edit bird in @birds {
    invariant every id in turn..@birds.size { @ledger.fathers[id] == (old @ledger).fathers[id] }

    bird.step(edit @ledger, edit @pools, period, edit @rng)
  }
}

fn Desert.wake_birds(edit self) {
  claim @has_same_homecomers(old self)

  for edit bird in @birds { bird.wake(edit @rng) }
}

fn Desert.record_flights(edit self) {
  for bird in @birds {
    if bird.has_just_set_out() and @ledger.fathers[bird.id].trip is some(trip) {
      @flights.push(Flight {
        route: bird.route,
        pool: trip.pool,
        is_scouting: trip.is_scouting,
        started: @tick,
      })
    }
  }

  @flights.remove_range(0, max(@flights.size - kept_flights, 0))
}

// Sand covers the old pans, and rain keeps a desert that nobody tends from drying out for good. It
// keeps clear of the viewer's cloud, whose shower would otherwise be wasted.
fn Desert.pass_night(edit self) {
  claim @ledger.has_gained_nothing(old @ledger)
  claim @has_started_only_whole_showers(old self) and @has_kept_showers(old self, 0)
  claim @has_same_homecomers(old self)
  claim if old @is_short_of_water() {
    any pool in @pools { pool.rain_ticks == shower_ticks }
  }

  needs_rain = @is_short_of_water()
  for index in reverse 0..@pools.size {
    if @pools[index].is_covered() { @bury_pan(index) }
  }

  if needs_rain and @rain_at(@thirstiest_place()) is none {
    lowest = @pools.min_by(pool => (@has_cloud_over(pool.id), @ledger.pools[pool.id]))
      else panic("the desert is full of pools")
    @refill(lowest.id)
  }
}

fn Desert.is_short_of_water(self) -> Bool { @pools.sum(pool => pool.places()) < fewest_places }

// The pan and its fan stay on the map unless the ledger lets it go.
fn Desert.bury_pan(edit self, index: Size) {
  claim @ledger.has_gained_nothing(old @ledger)
  claim every pool in @pools { pool.rain_ticks == 0 or (old self).is_raining_on(pool.id) }
  claim if old @pools[index].rain_ticks == 0 { @has_kept_showers(old self, 0) }

  id = @pools[index].id
  if not @ledger.bury(id) { return }
  _ = @pools.remove(index)
  @flights.retain(flight => flight.pool != id)
}

// Of a few places that are picked at random, the one that's farthest from any pool. If rain there
// would fall under the viewer's cloud, they're picked again.
fn Desert.thirstiest_place(edit self) -> Vec2 {
  sites = @sites()
  loop {
    places = List.filled_by(12, _ => @land.random_place(edit @rng) * 0.68)
    farthest = places.max_by(
      place => sites.map(site => (site.at - place).length().to_int_clamped()).min() else 0
    ) else panic("there are twelve places")
    near = @site_near(farthest) else return farthest
    if not @has_cloud_over(near.pool) { return farthest }
  }
}

// Each free place at a shore goes to whoever landed there first.
fn Desert.give_out_places(edit self) {
  claim @has_same_homecomers(old self)

  var free = List.filled(max_pools, 0), queue = List<(Size, PoolId)>()
  for pool in @pools { free[pool.id] = pool.places() }
  for bird in @birds {
    pool = @ledger.fathers[bird.id].trip?.pool else continue
    if bird.activity is :soaking { free[pool] -= 1 }
    if bird.activity is :waiting { queue.push((bird.id, pool)) }
  }

  queue.sort_by(((id, _)) => -@birds[id].stay_ticks)
  for (id, pool) in queue {
    if free[pool] <= 0 { continue }
    free[pool] -= 1
    @birds[id].take_place()
  }
}
