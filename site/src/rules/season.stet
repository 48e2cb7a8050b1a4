// The breeding season: how each nest's brood is doing, and the record of its days.
import fields
import ./brood { Brood, daily_need, fledging_stage }
import ./memory { Load }

pub const days_per_season = 5

// A finished day. `drunk` is in drops, and `grew` counts the broods that grew on them. `fledged`
// counts all that the season has fledged, up to the dawn that ended the day.
pub data Day { number: Int, drunk: Int, grew: Int, fledged: Int, showers_spent: Int }

pub Day is fields.Fields

pub type Standing = fledged | too_far_behind | watered | short

// Each brood has the same number as its father. `last_days` are the last season's, and
// `most_fledged` is the most that any season has fledged.
pub type Season {
  pub readonly broods: List<Brood>,
  pub readonly number: Int = 1,
  pub readonly days: List<Day> = [],
  pub readonly last_days: List<Day> = [],
  pub readonly most_fledged: Int = 0,
}
  claim @days.size < days_per_season

pub fn Season.new(nest_count: Size) -> Season {
  claim result.number == 1 and result.broods.size == nest_count
  claim result.days.is_empty() and result.last_days.is_empty() and result.most_fledged == 0
  claim every brood in result.broods { brood == Brood() }

  Season { broods: List.filled(nest_count, Brood()) }
}

// A season's first day is number 1.
pub fn Season.day(self) -> Int { @days.size + 1 }

pub spec fn Season.latest_day(self) -> Day? {
  if @days.is_empty() { @last_days.last() } else { @days.last() }
}

pub spec fn Season.drunk_today(self) -> Int { @broods.sum(brood => brood.water) }

// How one of its broods is doing, which is the first of the four that fits.
pub fn Season.standing(self, brood: Brood) -> Standing {
  // It's too far behind just when it has missed two days, since it has only one to spare.
  spec missed = @day() - 1 - brood.stage
  claim (result is :fledged) == (brood.stage == 4)
  claim (result is :too_far_behind) == (brood.stage < 4 and missed >= 2)
  claim (result is :watered) == (brood.will_grow() and missed < 2)

  days_left = days_per_season - @days.size
  if brood.is_fledged() { return :fledged }
  if brood.stage + days_left < fledging_stage { return :too_far_behind }
  if brood.water >= daily_need { :watered } else { :short }
}

// Whether it's the same day of the same season, with the same record and as many broods.
pub spec fn Season.has_same_record(self, before: Season) -> Bool {
  self == Season { ..before, broods: @broods } and @broods.size == before.broods.size
}

// Whether one brood has drunk these drops, and nothing else has changed.
pub spec fn Season.has_fed(self, nest: Size, drops: Int, before: Season) -> Bool {
  @has_same_record(before) and every id, was in before.broods {
    if id == nest {
      @broods[id].water == was.water + drops and @broods[id].stage == was.stage
    } else {
      @broods[id] == was
    }
  }
}

pub fn Season.feed(edit self, nest: Size, drops: Load) {
  require nest < @broods.size
  claim @has_fed(nest, drops, old self) and @drunk_today() == old @drunk_today() + drops

  @broods[nest].drink(drops)
}

// Whether the latest row has one shower fewer, and nothing else has changed.
pub spec fn Season.has_struck_one_shower(self, before: Season) -> Bool {
  if before.days.is_empty() {
    self == Season { ..before, last_days: @last_days }
      and ends_one_shower_short(@last_days, before.last_days)
  } else {
    self == Season { ..before, days: @days } and ends_one_shower_short(@days, before.days)
  }
}

spec fn ends_one_shower_short(rows: [Day], before: [Day]) -> Bool {
  rows.size == before.size and every index, was in before {
    rows[index] == Day { ..was, showers_spent: rows[index].showers_spent }
      and rows[index].showers_spent
        == was.showers_spent - (if index == before.size - 1 { 1 } else { 0 })
  }
}

// Takes a shower off yesterday's row, which may be the last season's.
pub fn Season.strike_shower(edit self) {
  proved require @latest_day() is some(row) and row.showers_spent > 0
  claim @has_struck_one_shower(old self)

  edit rows = if @days.is_empty() { @last_days } else { @days }
  rows[rows.size - 1].showers_spent -= 1
}

// Grows the broods, and writes the day's row. After the fifth, every nest has a new brood.
pub fn Season.end_day(edit self, showers_spent: Int) {
  claim @latest_day() is some(row)
    and row.number == old @day()
    and row.drunk == old @drunk_today()
    and row.grew == (old @broods).count(brood => brood.will_grow())
    and row.fledged == (old @broods).count(brood => brood.next_stage() == 4)
    and row.showers_spent == showers_spent
    and @most_fledged == max(old @most_fledged, row.fledged)

  claim @broods.size == old @broods.size and every brood in @broods { brood.water == 0 }
  claim if old @day() < 5 {
    @number == old @number
      and @day() == old @day() + 1
      and @days[..@days.size - 1] == old @days
      and @last_days == old @last_days
      and every id, was in old @broods { @broods[id].stage == was.next_stage() }
  } else {
    @number == old @number + 1
      and @days.is_empty()
      and @last_days.size == 5
      and @last_days[..4] == old @days
      and every brood in @broods { brood == Brood() }
  }

  // The map never gives up on a brood that goes on to fledge.
  claim every id, was in old @broods {
    if (old self).standing(was) is :too_far_behind {
      was.next_stage() < 4 and (@day() == 1 or @standing(@broods[id]) is :too_far_behind)
    }
  }

  day = Day {
    number: @day(),
    drunk: @broods.sum(brood => brood.water),
    grew: @broods.count(brood => brood.will_grow()),
    fledged: @broods.count(brood => brood.next_stage() == fledging_stage),
    showers_spent,
  }

  @days.push(day)
  @most_fledged = max(@most_fledged, day.fledged)
  if day.number < days_per_season {
    for edit brood in @broods { brood.end_day() }
  } else {
    @number += 1
    @last_days = replace(edit @days, [])
    @broods.fill(Brood())
  }
}
