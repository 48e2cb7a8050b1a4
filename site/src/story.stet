// One father's story, in the words and figures that the page shows while he's followed.
import ./rules/father { Trip }
import ./rules/memory { Load, PoolId, max_pools }
import ./sim/bird { Bird }
import ./sim/desert { Desert }
import ./waterholes { Waterhole }

pub data Recollection { key pool: PoolId, drops: Load }

// `memories` begins with his best.
pub data Story {
  doing: Text,
  reason: Text,
  carried: Load,
  soaked: Int,
  memories: List<Recollection>,
}

pub fn Story.of(desert: Desert, id: Size) -> Story {
  (bird, father) = (desert.birds[id], desert.ledger.fathers[id])
  var memories = List<Recollection>()
  for pool in 0..max_pools {
    if father.memory.delivery(pool) is some(drops) { memories.push(Recollection { pool, drops }) }
  }

  Story {
    doing: describe(bird, father.trip.map(trip => Waterhole.of(trip.pool).label) else ""),
    reason: explain(father.trip, bird.has_thirsty_brood()),
    carried: father.carried(),
    soaked: father.soaked(),
    memories: memories.sorted_by(recollection => -recollection.drops),
  }
}

fn describe(bird: Bird, pool: Str) -> Text {
  match bird.activity {
    :resting => "At the nest"
    :flying_out => "Flying to {pool}"
    :waiting if bird.is_kept_waiting() => "Waiting at {pool}"
    :waiting => "Landing at {pool}"
    :soaking => "Soaking at {pool}"
    :fleeing => "Fleeing the falcon"
    :flying_home => "Racing home from {pool}"
  }
}

fn explain(trip: Trip?, is_thirsty: Bool) -> Text {
  match trip?.is_scouting {
    some(true) => "This is a scouting trip."
    some(false) => "He remembers no better pool."
    none => if is_thirsty { "His chicks are still thirsty." } else { "His chicks have drunk well." }
  }
}
