import shading { vec2 }
import ./desert { Desert }
import ./land { Land }
import ./pool { shower_ticks }

// One father, whose nest is `distance` from the center of a full pool.
type Commute { bird: Bird, pools: List<Pool>, ledger: Ledger, rng: Rng }

fn Commute.new(distance: F32) -> Commute {
  var pool = Pool(2, Vec2.zero(), 0), ledger = Ledger(1)
  for _ in 0..shower_ticks { pool.step(edit ledger, :night) }
  Commute { bird: Bird(0, vec2(distance, 0)), pools: [pool], ledger, rng: random.new(1) }
}

fn Commute.step(edit self, period: Period = :morning) {
  @bird.step(edit @ledger, edit @pools, period, edit @rng)
}

fn Commute.run_until(edit self, activity: Activity) {
  while @bird.activity != activity { @step() }
}

// The ledger after one trip, on which he's kept from the water for `wait` ticks.
fn after_trip(distance: F32, wait: Int) -> Ledger {
  var commute = Commute(distance)
  commute.run_until(:waiting)
  for _ in 0..wait { commute.step() }
  if commute.bird.activity is :waiting { commute.bird.take_place() }
  commute.run_until(:resting)
  expect commute.bird.at == vec2(distance, 0)
  commute.ledger
}

test "he fills his feathers, and loses two drops for each tick of the way home" {
  // He soaks about 47 from the center and flies 4.5 in a tick, so these take 19 and 99 ticks.
  (near, far) = (after_trip(130, 0), after_trip(490, 0))
  expect (near.drunk, near.evaporated) == (462, 38)
  expect (far.drunk, far.evaporated) == (302, 198)
  expect far.fathers[0].memory.delivery(2) == 302
}

test "nothing is left from a pool that's too far away" {
  ledger = after_trip(1500, 0)
  expect (ledger.drunk, ledger.evaporated) == (0, 500)
}

test "a long wait cuts his soak short, and he goes home dry if he never gets a place" {
  expect 100 < after_trip(130, 40).drunk < 250
  expect after_trip(130, patience_ticks + 1).fathers[0].memory.delivery(2) == 0
}

test "he only sets out in the morning" {
  var commute = Commute(200)
  for period in [Period.afternoon, :dusk, :night] { commute.step(period) }
  expect commute.bird.activity is :resting

  commute.step(:dawn)
  expect commute.bird.activity is :flying_out
}

test "a brood is thirsty after a trip that brought too little, until a better one" {
  var commute = Commute(130)
  commute.run_until(:waiting)
  commute.run_until(:resting)
  expect commute.ledger.season.broods[0].is_thirsty()

  commute.run_until(:waiting)
  commute.bird.take_place()
  commute.run_until(:resting)
  expect not commute.ledger.season.broods[0].is_thirsty()
}

test "his last delivery is his brood's last drink, until a new season brings a new brood" {
  var commute = Commute(130)
  expect commute.bird.last_delivery is none and commute.ledger.season.broods[0].last_drink is none

  commute.run_until(:waiting)
  commute.bird.take_place()
  commute.run_until(:resting)
  expect commute.bird.last_delivery == 462 and commute.ledger.season.broods[0].last_drink == 462

  for _ in 0..5 { commute.ledger.end_day(0) }
  expect commute.bird.last_delivery == 462 and commute.ledger.season.broods[0].last_drink is none
}

test "a fright takes him off the water, dries him, and sends him back to the queue" {
  var commute = Commute(130)
  commute.run_until(:waiting)
  commute.bird.take_place()
  while commute.ledger.in_feathers() < 200 { commute.step() }

  commute.bird.startle(commute.bird.at, edit commute.rng)
  commute.run_until(:waiting)
  expect commute.ledger.in_feathers() == 200 - 2 * 28
}

test "he gets home even if he's frightened at every tick" {
  var commute = Commute(130)
  commute.run_until(:waiting)
  for _ in 0..130 {
    commute.bird.startle(Vec2.zero(), edit commute.rng)
    commute.step(:afternoon)
  }

  expect commute.bird.activity is :resting
}

test "whenever the pause comes, a tap on the very middle of a father picks him" {
  set_time_limit(2m)
  var desert = Desert.opening_scene(Land(1.6))
  for between in [F32(0), 0.33, 0.5, 0.99] {
    for tapped in desert.birds {
      middle = tapped.position(between)
      picked = nearest(desert.birds, middle, between) else panic("there are fathers")
      expect desert.birds[picked].position(between) == middle
    }

    // The last of these is in the falcon's raid, when some are fleeing.
    for _ in 0..80 { desert.step() }
  }
}
