import ./memory { full_load }

// Brings a nest this many drops, in as few loads as it takes.
fn Season.bring(edit self, nest: Size, drops: Int) {
  for _ in 0..drops / full_load { @feed(nest, full_load) }
  @feed(nest, drops % full_load)
}

// A season of one nest, after a whole day for each of these amounts.
fn after_days(drops: [Int]) -> Season {
  var season = Season(1)
  for day_drops in drops {
    season.bring(0, day_drops)
    season.end_day(0)
  }

  season
}

test "20, 20 and 20 ml make a brood grow at dawn, and 20, 20 and 19.95 don't" {
  var season = Season(2)
  for drops in [400, 400, 400] { season.feed(0, drops) }
  for drops in [400, 400, 399] { season.feed(1, drops) }
  expect season.broods.map(brood => brood.stage) == [0, 0]

  season.end_day(0)
  expect season.broods.map(brood => (brood.stage, brood.water)) == [(1, 0), (0, 0)]
}

test "150 ml is worth one stage, and doesn't make up for 59.95 on the next day" {
  season = after_days([3000, 1199])
  expect season.day() == 3 and season.broods[0].stage == 1
}

test "four good days fledge a brood, and the next season has a new one" {
  expect not after_days([1200, 1200, 1200]).broods[0].is_fledged()
  fifth_day = after_days([1200, 1200, 1200, 1200])
  expect (fifth_day.number, fifth_day.day()) == (1, 5) and fifth_day.broods[0].is_fledged()

  next = after_days([1200, 1200, 1200, 1200, 1200])
  expect (next.number, next.day()) == (2, 1) and next.broods == [Brood()]
}

test "a brood stays thirsty overnight, but the next season's isn't" {
  expect after_days([10, 10]).broods[0].is_thirsty()
  expect not after_days([10, 10, 10, 10, 10]).broods[0].is_thirsty()
}

// Each nest's water for one day, in milliliters.
fn Season.pass_day(edit self, milliliters: [Int], showers_spent: Int = 0) {
  for nest, amount in milliliters { @bring(nest, amount * 20) }
  @end_day(showers_spent)
}

test "the record has a row for each day, and the fifth day's growth counts for its season" {
  var season = Season(3)
  season.pass_day([60, 60, 0], showers_spent: 2)
  season.pass_day([60, 0, 0])
  season.pass_day([60, 60, 60], showers_spent: 3)
  season.pass_day([70, 60, 60])
  expect season.days.size == 4 and season.last_days.is_empty() and season.most_fledged == 1

  // The first brood has fledged, so its water is drunk but grows nothing.
  season.pass_day([60, 60, 60], showers_spent: 1)
  expect season.days.is_empty() and season.most_fledged == 2
  expect season.last_days == [
    Day { number: 1, drunk: 2400, grew: 2, fledged: 0, showers_spent: 2 },
    Day { number: 2, drunk: 1200, grew: 1, fledged: 0, showers_spent: 0 },
    Day { number: 3, drunk: 3600, grew: 3, fledged: 0, showers_spent: 3 },
    Day { number: 4, drunk: 3800, grew: 3, fledged: 1, showers_spent: 0 },
    Day { number: 5, drunk: 3600, grew: 2, fledged: 2, showers_spent: 1 },
  ]

  for _ in 0..5 { season.pass_day([0, 60, 0]) }
  expect season.last_days.map(day => day.fledged) == [0, 0, 0, 1, 1] and season.most_fledged == 2
}

// A brood's standing at the start and the end of each day, and the season that follows them.
fn standings(milliliters: [Int]) -> (List<(Standing, Standing)>, Season) {
  var season = Season(1), seen = List<(Standing, Standing)>()
  for amount in milliliters {
    at_dawn = season.standing(season.broods[0])
    season.bring(0, amount * 20)
    seen.push((at_dawn, season.standing(season.broods[0])))
    season.end_day(0)
  }

  (seen, season)
}

test "a brood that misses one day is never too far behind, and fledges as the season ends" {
  (seen, season) = standings([60, 0, 60, 60, 60])
  good = (Standing.short, Standing.watered)
  expect seen == [good, (:short, :short), good, good, good]
  expect season.last_days.map(day => day.fledged) == [0, 0, 0, 0, 1]
}

test "one that misses two is too far behind from the next dawn, though it still grows" {
  (seen, season) = standings([0, 0, 60, 60, 60])
  missed = (Standing.short, Standing.short)
  behind = (Standing.too_far_behind, Standing.too_far_behind)
  expect seen == [missed, missed, behind, behind, behind]
  expect season.last_days.map(day => (day.grew, day.fledged))
    == [(0, 0), (0, 0), (1, 0), (1, 0), (1, 0)]
}

test "a fledged brood is marked as that, whatever it drinks" {
  expect standings([60, 60, 60, 60, 60]).0[4] == (:fledged, :fledged)
}
