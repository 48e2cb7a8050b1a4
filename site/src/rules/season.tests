import ./memory { full_load }

// Brings a nest this many drops, in as few loads as it takes.
fn Season.bring(edit self, nest: Size, drops: Int) {
  for _ in 0..drops / full_load { @feed(nest, full_load) }
  @feed(nest, drops % full_load)
}

// A season of one nest, after a whole day for each of these amounts.
fn after_days(drops: [Int]) -> Season {
  var season = Season(1)
  for day_drops in drops {
    season.bring(0, day_drops)
    season.end_day()
  }

  season
}

test "20, 20 and 20 ml make a brood grow at dawn, and 20, 20 and 19.95 don't" {
  var season = Season(2)
  for drops in [400, 400, 400] { season.feed(0, drops) }
  for drops in [400, 400, 399] { season.feed(1, drops) }
  expect season.broods.map(brood => brood.stage) == [0, 0]

  season.end_day()
  expect season.broods.map(brood => (brood.stage, brood.water)) == [(1, 0), (0, 0)]
}

test "150 ml is worth one stage, and doesn't make up for 59.95 on the next day" {
  season = after_days([3000, 1199])
  expect season.day == 3 and season.broods[0].stage == 1
}

test "four good days fledge a brood, and the next season has a new one" {
  expect not after_days([1200, 1200, 1200]).broods[0].is_fledged()
  fifth_day = after_days([1200, 1200, 1200, 1200])
  expect (fifth_day.number, fifth_day.day) == (1, 5) and fifth_day.broods[0].is_fledged()

  next = after_days([1200, 1200, 1200, 1200, 1200])
  expect (next.number, next.day) == (2, 1) and next.broods == [Brood()]
}

test "a brood stays thirsty overnight, but the next season's isn't" {
  expect after_days([10, 10]).broods[0].is_thirsty()
  expect not after_days([10, 10, 10, 10, 10]).broods[0].is_thirsty()
}
