// The figures that the page shows about the whole desert.
import shading { Vec2 }
import ./rules/memory { PoolId }
import ./rules/season { Standing }
import ./sim/cloud { Site }
import ./sim/day { Period }
import ./sim/desert { Desert }

// `share` is the percentage of the unfledged broods whose fathers favor it.
pub data PoolCount { key id: PoolId, at: Vec2, drops: Int, share: Int, waiting: Int, is_dry: Bool }

// The water is counted in drops, and `thirsty` is a percentage of the unfledged broods.
// `standings` has how many broods have each standing.
pub data Census {
  season: Int,
  day: Int,
  period: Period,
  in_pools: Int,
  in_feathers: Int,
  drunk: Int,
  evaporated: Int,
  thirsty: Int,
  standings: List<(Standing, Int)>,
  showers: Int,
  pools: List<PoolCount>,
}

pub fn Census.of(desert: Desert) -> Census {
  broods = desert.ledger.season.broods
  unfledged = broods.count(brood => not brood.is_fledged())
  Census {
    season: desert.ledger.season.number,
    day: desert.ledger.season.day(),
    period: day.period_at(desert.tick),
    in_pools: desert.ledger.in_pools(),
    in_feathers: desert.ledger.in_feathers(),
    drunk: desert.ledger.drunk,
    evaporated: desert.ledger.evaporated,
    thirsty: percent(broods.count(brood => brood.is_thirsty()), unfledged),
    standings: Standing.all.map(
      kind => (kind, broods.count(brood => desert.ledger.season.standing(brood) == kind))
    ),
    showers: desert.showers.held,
    pools: desert.sites().map(site => count_pool(site, desert, unfledged)),
  }
}

fn count_pool(site: Site, desert: Desert, unfledged: Int) -> PoolCount {
  (fathers, broods) = (desert.ledger.fathers, desert.ledger.season.broods)
  followers = desert.birds.count(
    bird => not broods[bird.id].is_fledged() and fathers[bird.id].memory.favorite() == site.pool
  )

  PoolCount {
    id: site.pool,
    at: site.at,
    drops: desert.ledger.pools[site.pool],
    share: percent(followers, unfledged),
    waiting: desert.birds.count(
      bird => bird.is_kept_waiting() and fathers[bird.id].is_visiting(site.pool)
    ),
    is_dry: not desert.has_cloud_over(site.pool)
      and desert.pools.any(pool => pool.id == site.pool and pool.is_dry()),
  }
}

fn percent(part: Int, whole: Int) -> Int { (100 * part + whole / 2) / max(whole, 1) }

pub fn PoolCount.summary(self) -> Text {
  if @is_dry { return "Dry" }
  if @waiting == 0 { "{@share}% of nests" } else { "{@share}% of nests, {@waiting} waiting" }
}
