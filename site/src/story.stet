// One father's story, in the words and figures that the page shows while he's followed.
import ./rules/brood { Brood, fledging_stage }
import ./rules/drops { milliliters_rounded_down }
import ./rules/father { Trip }
import ./rules/memory { Load, PoolId, max_pools }
import ./sim/bird { Bird }
import ./sim/desert { Desert }
import ./waterholes { Waterhole }

pub data Recollection { key pool: PoolId, drops: Load }

// `memories` begins with his best.
pub data Story {
  doing: Text,
  reason: Text,
  brood: Text,
  carried: Load,
  soaked: Int,
  memories: List<Recollection>,
}

pub fn Story.of(desert: Desert, id: Size) -> Story {
  (bird, father) = (desert.birds[id], desert.ledger.fathers[id])
  brood = desert.ledger.season.broods[id]
  var memories = List<Recollection>()
  for pool in 0..max_pools {
    if father.memory.delivery(pool) is some(drops) { memories.push(Recollection { pool, drops }) }
  }

  Story {
    doing: describe(bird, father.trip.map(trip => Waterhole.of(trip.pool).label) else ""),
    reason: explain(father.trip, brood),
    brood: describe_brood(brood),
    carried: father.carried(),
    soaked: father.soaked(),
    memories: memories.sorted_by(recollection => -recollection.drops),
  }
}

fn describe(bird: Bird, pool: Str) -> Text {
  match bird.activity {
    :resting => "At the nest"
    :flying_out => "Flying to {pool}"
    :waiting if bird.is_kept_waiting() => "Waiting at {pool}"
    :waiting => "Landing at {pool}"
    :soaking => "Soaking at {pool}"
    :fleeing => "Fleeing the falcon"
    :flying_home => "Racing home from {pool}"
  }
}

fn explain(trip: Trip?, brood: Brood) -> Text {
  match trip?.is_scouting {
    some(true) => "This is a scouting trip."
    some(false) => "He remembers no better pool."
    none if brood.is_fledged() => "His chicks have flown."
    none if brood.last_drink is none => "His new chicks haven't drunk yet."
    none if brood.is_thirsty() => "His chicks are still thirsty."
    none if brood.will_grow() => "His chicks have drunk well."
    none => "His chicks need more today."
  }
}

fn describe_brood(brood: Brood) -> Text {
  // A brood that's one drop short mustn't seem to have had its 60 ml.
  water = milliliters_rounded_down(brood.water)
  stage = "stage {brood.stage} of {fledging_stage}"
  if brood.is_fledged() {
    "Fledged at {stage} · {water} today"
  } else {
    "Brood at {stage} · {water} today"
  }
}
