// The scenes that the tests in desert/ share. Each part of the desert has its own tests there.
import shading { vec2 }

pub const west = vec2(-300, 0)
const east = vec2(300, 0)
const far_away = vec2(0, 400)

pub const nightfall = 1376

pub fn desert_with(sites: [Vec2], nest_count: Size = 200) -> Desert {
  var desert = Desert(1, Land(1.6), nest_count)
  for site in sites { _ = desert.send_free_shower(site) }
  desert
}

// Sites from west to east, far enough apart that each gets a pool of its own.
fn row_of_sites(count: Size, y: F32) -> List<Vec2> {
  List.filled_by(count, k => vec2(F32(k) * 150 - 600, y))
}

// Puddles along the north edge, on the last tick before a night that will bring a shower. The
// lower a puddle's number, the less it has.
fn puddles_at_dusk(count: Size) -> Desert {
  var desert = desert_with(row_of_sites(count, -400), 0)
  run(edit desert, nightfall - 1)
  for id in 0..count { parch(edit desert, 5000 + 1000 * id, pool: id) }
  desert.step()
  desert
}

pub fn run(edit desert: Desert, ticks: Int) {
  for _ in 0..ticks { desert.step() }
}

// The falcon's own raids would muddle what a test measures, so this keeps her in one place.
fn Desert.run_with_falcon(edit self, place: Vec2, ticks: Int) {
  for _ in 0..ticks {
    @steer_falcon(place)
    @step()
  }
}

// Evaporates all but a few drops of a pool, which would otherwise take days.
pub fn parch(edit desert: Desert, left: Size, pool: PoolId = 0) {
  desert.ledger.dry_pool(pool, desert.ledger.pools[pool] - left)
}

// Of the fathers whose nests are in a region, the percentage who favor this pool.
fn Desert.following(self, pool: PoolId, is_in_region: fn(Vec2) -> Bool) -> Int {
  locals = @birds.filter(bird => is_in_region(bird.route.nest))
  100 * locals.count(bird => @ledger.fathers[bird.id].memory.favorite() == pool) / locals.size
}

test "the opening scene is on the first day, and no brood counts the day before" {
  desert = Desert.opening_scene(Land(1.6))
  season = desert.ledger.season
  expect (season.number, season.day()) == (1, 1)
  expect season.broods.all(brood => brood.stage == 0 and brood.water <= 1000)
  expect 0 < season.broods.sum(brood => brood.water) < desert.ledger.drunk / 2
}
