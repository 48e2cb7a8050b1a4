import shading { vec2 }

// Pool 0 is 450 from the nest, so it could deliver about 300 drops, and pool 1 about 460.
fn two_pools() -> List<Pool> { [Pool(0, vec2(450, 0), 0), Pool(1, vec2(0, 90), 0)] }

// How many of a thousand trips he would spend scouting this pool.
fn times_scouted(pool: PoolId, deliveries: [(PoolId, memory.Load)]) -> Int {
  var known = Memory(), rng = random.new(1)
  for (id, drops) in deliveries { known.record(id, drops) }
  List
    .filled_by(1000, _ => propose(Vec2.zero(), known, two_pools(), edit rng))
    .count(scout => scout == pool)
}

test "a father who knows nothing scouts the nearest pool" { expect times_scouted(1, []) == 1000 }

test "with no water in sight there's nothing to scout" {
  var rng = random.new(1)
  expect propose(Vec2.zero(), Memory(), [], edit rng) is none
}

test "he soon tries a new pool that's nearer, and seldom one that's farther" {
  expect 750 < times_scouted(1, [(0, 300)]) < 850
  expect times_scouted(0, [(1, 460)]) < 10
}

test "the less he brings home, the more often he goes back to a pool that let him down" {
  expect times_scouted(1, [(0, 100), (1, 20)]) > times_scouted(1, [(0, 300), (1, 20)]) > 100
}

test "a trip to his favorite is never proposed as scouting" {
  expect times_scouted(1, [(0, 5), (1, 20)]) == 0
}

test "he doesn't bother with a pool that others are leaving dry" {
  var pools = two_pools(), known = Memory(), rng = random.new(1)
  known.record(0, 300)
  for _ in 0..200 { pools[1].see_off(0) }
  scouts = List.filled_by(1000, _ => propose(Vec2.zero(), known, pools, edit rng))
  expect scouts.count(scout => scout == 1) < 10
}
