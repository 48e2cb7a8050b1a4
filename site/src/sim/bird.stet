// A father's commute: he flies out, waits for a place, soaks, and races home as he dries.
import math { pi }
import random { Rng }
import shading { Vec2, direction, mix, sin, smoothstep }
import ../rules/father { Father }
import ../rules/ledger { Ledger }
import ../rules/memory { Load, full_load }
import ./day { Period, ticks_per_second }
import ./pool { Pool }
import ./route { Route, drying_rate }
import ./scouting

// He starts home this long after he lands, however little he has soaked up, or if he's fleeing
// then, as soon as he's back. That's how a crowd costs him water.
pub const patience_ticks = 72

// His feathers take up this many drops in a tick.
const soaking_rate = 10

const walking_speed = 1.3
const fleeing_ticks = 28

pub type Activity = resting | flying_out | waiting | soaking | fleeing | flying_home

// `id` is his place in the ledger, which has his water, his memory and the pool that he chose.
// `ticks` is how long he has been at his activity, and `stay_ticks` how long ago he landed.
// `escape` reaches from where he took fright to the far end of the loop that he then flies.
//
// `last_delivery` is what he last brought home, and sizes the blue ring at his nest. His brood's
// `last_drink` is the same until a season ends, when the new brood has none. The ring has to
// outlast that and thirst mustn't, which is why there are two.
pub type Bird {
  pub readonly id: Size,
  pub readonly route: Route,
  pub readonly at: Vec2,
  pub readonly was_at: Vec2,
  pub readonly facing: Vec2,
  pub readonly activity: Activity = :resting,
  pub readonly ticks: Int = 0,
  pub readonly stay_ticks: Int = 0,
  pub readonly last_delivery: Load? = none,
  rest_ticks: Int = 0,
  escape: Vec2 = Vec2.zero(),
}

pub fn Bird.new(id: Size, nest: Vec2) -> Bird {
  route = Route { nest, via: nest, landing: nest }
  Bird { id, route, at: nest, was_at: nest, facing: direction(F32(id)) }
}

// Whether he's away from his nest just when the ledger has him on a trip.
pub spec fn Bird.matches(self, father: Father) -> Bool {
  (@activity is :resting) == (father.trip is none)
}

// Whether his rest is under eleven seconds, and he has been at a pool for less than five.
pub spec fn Bird.is_on_time(self) -> Bool {
  @rest_ticks < 11 * ticks_per_second and match @activity {
    :flying_out => @stay_ticks == 0
    :waiting | :soaking => @stay_ticks < 5 * ticks_per_second
    :fleeing => @ticks < fleeing_ticks and @stay_ticks - @ticks < patience_ticks
    :resting | :flying_home => true
  }
}

// Whether a tick has taken him further round his commute. `has_goal` is whether he has anywhere to
// go.
pub spec fn Bird.has_moved_on(self, before: Bird, period: Period, has_goal: Bool) -> Bool {
  has_arrived = before.ticks + 1 >= before.route.ticks()
  goes_on = @activity == before.activity and @ticks == before.ticks + 1
  match before.activity {
    :resting => if not period.is_commute {
      goes_on
    } else if before.rest_ticks > 1 {
      goes_on and @rest_ticks == before.rest_ticks - 1
    } else {
      @activity is :flying_out or (goes_on and not has_goal)
    }
    :flying_out => if has_arrived { @activity is :waiting } else { goes_on }
    :waiting | :soaking =>
      @activity is :flying_home or (goes_on and @stay_ticks == before.stay_ticks + 1)
    :fleeing => (goes_on or @activity is :waiting) and @stay_ticks == before.stay_ticks + 1
    :flying_home => if has_arrived { @activity is :resting } else { goes_on }
  }
}

// The drops that he has brought home, if he has landed at his nest since he was `before`.
pub spec fn Bird.delivered_since(self, before: Bird) -> Int {
  has_landed = before.activity is :flying_home and @activity is :resting
  if has_landed and @last_delivery is some(drops) { drops } else { 0 }
}

// Fathers wake at different times, or they'd all reach the water together.
pub fn Bird.wake(edit self, edit rng: Rng) { @rest_ticks = rng.below(11 * ticks_per_second) }

pub fn Bird.take_place(edit self) {
  require @activity is :waiting

  @begin(:soaking)
}

pub fn Bird.has_just_set_out(self) -> Bool { @activity is :flying_out and @ticks == 0 }

// One who has only just landed hasn't asked for a place yet.
pub fn Bird.is_kept_waiting(self) -> Bool { @activity is :waiting and @ticks > 0 }

fn Bird.begin(edit self, activity: Activity) { (@activity, @ticks) = (activity, 0) }

pub fn Bird.step(
  edit self,
  edit ledger: Ledger,
  edit pools: [Pool],
  period: Period,
  edit rng: Rng,
) {
  require @id < ledger.fathers.size

  // He brings no water into the desert, puts none back in a pool, and can't make it rain.
  claim ledger.has_gained_nothing(old ledger) and pool.have_same_rain_left(pools, old pools)
  claim if pool.account_for(old pools, old ledger) { pool.account_for(pools, ledger) }

  // He acts for himself alone, and soaks only when he has a place at the shore.
  spec was = old ledger.fathers[@id]
  claim @id == old @id and ledger.has_same_fathers_except(@id, old ledger)
  claim if ledger.fathers[@id].soaked() > was.soaked() { old @activity is :soaking }
  claim if @activity is :soaking { old @activity is :soaking }
  claim if (old self).matches(was) { @matches(ledger.fathers[@id]) }

  // He keeps to his commute. Until his brood fledges, and no longer, he sets out if he remembers a
  // pool or there's water to be found.
  spec has_chicks = not old ledger.season.broods[@id].is_fledged()
  spec has_goal = was.memory.favorite() is not none or (old pools).any(pool => not pool.is_dry())
  claim @has_moved_on(old self, period, has_chicks and has_goal)
  claim if was.trip is none and not has_chicks { ledger.fathers[@id].trip is none }
  claim if old @is_on_time() { @is_on_time() }

  // His chicks drink only as his flight home ends, and no more than he soaked up.
  claim if old @activity is :flying_home and @activity is :resting {
    @last_delivery is some(drops)
      and ledger.drunk == old ledger.drunk + drops
      and drops <= was.soaked()
  } else {
    ledger.drunk == old ledger.drunk and @last_delivery == old @last_delivery
  }

  // Only his own brood drinks, and no brood grows.
  claim ledger.season.has_fed(@id, @delivered_since(old self), old ledger.season)

  @was_at = @at
  @ticks += 1
  match @activity {
    :resting => if period.is_commute { @get_ready(edit ledger, pools, edit rng) }
    :flying_out => @fly_out()
    :waiting | :soaking => {
      index = @destination(ledger, pools)
      @visit(edit ledger, edit pools[index])
    }
    :fleeing => @flee(edit ledger)
    :flying_home => @fly_home(edit ledger, edit rng)
  }
}

// Where in `pools` the one is that the ledger sent him to.
fn Bird.destination(self, ledger: Ledger, pools: [Pool]) -> Size {
  pools.find_where(pool => ledger.fathers[@id].is_visiting(pool.id))
    else panic("a pool is never buried while a father is visiting it")
}

// ## At the nest

pub fn Bird.move_nest(edit self, site: Vec2) {
  @route.nest = site
  if @activity is :resting { @at = site }
}

fn Bird.get_ready(edit self, edit ledger: Ledger, pools: [Pool], edit rng: Rng) {
  @rest_ticks -= 1
  if @rest_ticks > 0 { return }

  ledger.set_out(@id, scouting.propose(@at, ledger.fathers[@id].memory, pools, edit rng))
  if ledger.fathers[@id].trip is none { return @wake(edit rng) }

  pool = pools[@destination(ledger, pools)]
  landing = pool.shore(pool.bearing_of(@at) + F32(rng.float()) * 0.3, mix(7, 19, F32(rng.float())))
  @route = Route(@route.nest, pool, landing)
  @stay_ticks = 0
  @begin(:flying_out)
}

// ## In the air

fn Bird.progress(self) -> F32 { @route.progress(F32(@ticks)) }

// Where he is when the clock is `between` the last tick and this one.
pub fn Bird.position(self, between: F32) -> Vec2 { @was_at.mix(@at, between) }

// The one who's drawn nearest to a place then.
pub fn nearest(birds: [Bird], place: Vec2, between: F32) -> Size? {
  claim (result is none) == birds.is_empty()
  claim if result is some(id) {
    any picked in birds {
      picked.id == id and every other in birds {
        not ((other.position(between) - place).length_squared()
          < (picked.position(between) - place).length_squared())
      }
    }
  }

  birds.min_by(bird => (bird.position(between) - place).length_squared())?.id
}

// How high he is then, from 0 to 1.
pub fn Bird.height(self, between: F32) -> F32 {
  if @activity is :resting | :waiting | :soaking { return 0 }
  flown = F32(@ticks - 1) + between
  duration = if @activity is :fleeing { fleeing_ticks } else { @route.ticks() }
  smoothstep(0, 7, min(flown, F32(duration - 1) - flown))
}

fn Bird.fly_out(edit self) {
  @fly_to(@route.point(@progress()))
  if @ticks >= @route.ticks() { @begin(:waiting) }
}

fn Bird.fly_home(edit self, edit ledger: Ledger, edit rng: Rng) {
  @fly_to(@route.point(1 - @progress()))
  ledger.dry_feathers(@id, drying_rate)
  if @ticks < @route.ticks() { return }

  @last_delivery = ledger.arrive(@id)
  @rest_ticks = 2 * ticks_per_second + rng.below(2 * ticks_per_second)
  @begin(:resting)
}

fn Bird.fly_to(edit self, place: Vec2) {
  @face(place)
  @at = place
}

fn Bird.face(edit self, place: Vec2) { @facing = (place - @at).normalize() else @facing }

// ## At the pool

fn Bird.visit(edit self, edit ledger: Ledger, edit pool: Pool) {
  @stay_ticks += 1
  is_full = ledger.fathers[@id].carried() == full_load
  if is_full or pool.is_dry() or @stay_ticks > patience_ticks {
    pool.see_off(ledger.fathers[@id].carried())
    @route.landing = @at
    @begin(:flying_home)
  } else if @activity is :waiting {
    _ = @walk(pool, mix(7, 19, shading.random(@id)))
  } else if @walk(pool, -0.14 * pool.radius * shading.random(@id)) {
    ledger.soak(@id, soaking_rate)
  }
}

// Steps toward the place that's `inland` from the water's edge, and returns whether he's there.
fn Bird.walk(edit self, pool: Pool, inland: F32) -> Bool {
  way = pool.shore(pool.bearing_of(@at), inland) - @at
  @at += way.normalize_or_zero() * min(way.length(), walking_speed)
  @face(pool.at)
  way.length() <= walking_speed
}

// ## Under the falcon

// If he's on a shore, he gives up his place and bursts away from the threat. One whose time is up
// is about to leave anyway, so the falcon can't keep him from his chicks.
pub fn Bird.startle(edit self, threat: Vec2, edit rng: Rng) {
  claim @id == old @id and @stay_ticks == old @stay_ticks
  claim if old @activity is :waiting | :soaking and @stay_ticks < patience_ticks {
    @activity is :fleeing and @ticks == 0
  } else {
    identical(self, old self)
  }

  if @activity is not :waiting | :soaking or @stay_ticks >= patience_ticks { return }

  (swerve, alarm) = rng.float32_pair()
  away = (@at - threat).normalize() else @facing
  @escape = away.rotate(direction(swerve * 1.6 - 0.8)) * mix(25, 75, alarm)
  @route.landing = @at
  @begin(:fleeing)
}

// He flies a loop, which uses up his time and dries his feathers, and then has to queue again.
fn Bird.flee(edit self, edit ledger: Ledger) {
  turn = F32(@ticks) / F32(fleeing_ticks) * pi
  sideways = @escape.perpendicular() * (if @id % 2 == 0 { 0.25 } else { -0.25 })
  @fly_to(@route.landing + @escape * sin(turn) + sideways * sin(2 * turn))
  ledger.dry_feathers(@id, drying_rate)
  @stay_ticks += 1
  if @ticks >= fleeing_ticks { @begin(:waiting) }
}
