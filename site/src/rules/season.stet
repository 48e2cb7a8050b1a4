// The breeding season: which day it is, and how each nest's brood is doing.
import ./brood { Brood }
import ./memory { Load }

pub const days_per_season = 5

pub type DayNumber = Int where 1 <= it <= days_per_season

// Each brood has the same number as its father.
pub type Season {
  pub readonly broods: List<Brood>,
  pub readonly number: Int = 1,
  pub readonly day: DayNumber = 1,
}

pub fn Season.new(nest_count: Size) -> Season {
  claim result.number == 1 and result.day == 1 and result.broods.size == nest_count
  claim every brood in result.broods { brood == Brood() }

  Season { broods: List.filled(nest_count, Brood()) }
}

pub fn Season.drunk_today(self) -> Int { @broods.sum(brood => brood.water) }

// Whether one brood has drunk these drops, and nothing else has changed.
pub spec fn Season.has_fed(self, nest: Size, drops: Int, before: Season) -> Bool {
  self == Season { ..before, broods: @broods }
    and @broods.size == before.broods.size
    and every id, was in before.broods {
      if id == nest {
        @broods[id].water == was.water + drops and @broods[id].stage == was.stage
      } else {
        @broods[id] == was
      }
    }
}

pub fn Season.feed(edit self, nest: Size, drops: Load) {
  require nest < @broods.size
  claim @has_fed(nest, drops, old self)

  @broods[nest].drink(drops)
}

pub fn Season.end_day(edit self) {
  claim @drunk_today() == 0 and @broods.size == old @broods.size
  claim if old @day < 5 {
    @number == old @number and @day == old @day + 1 and every id, was in old @broods {
      @broods[id].stage == was.stage + (if was.will_grow() { 1 } else { 0 })
    }
  } else {
    @number == old @number + 1 and @day == 1 and every brood in @broods { brood == Brood() }
  }

  for edit brood in @broods { brood.end_day() }
  if @day < days_per_season {
    @day += 1
  } else {
    (@number, @day) = (@number + 1, 1)
    @broods.fill(Brood())
  }
}
