// The desert against a plain model, which works out the rules of seasons, showers and Undo from
// nothing but the birds' landings and what came of each tap.
import shading { Vec2, vec2 }
import ../../rules/season
import ../cloud { cloud_ticks }
import ../day { ticks_per_day }
import ../desert { Desert, desert_with, nightfall, west }
import ../land { Land }

// `latest` is the viewer's latest shower, until it's taken back.
data Model {
  stages: List<Int>,
  water: List<Int>,
  rows: List<season.Day> = [],
  best: Int = 0,
  held: Int = 2,
  spent: Int = 0,
  drunk_at_dawn: Int = 0,
  latest: Spending? = none,
}

// `held_without` is how many showers the viewer would have now, if it had never been spent.
data Spending { tick: Int, held_without: Int }

fn Model.new(nests: Size) -> Model {
  Model { stages: List.filled(nests, 0), water: List.filled(nests, 0) }
}

// The showers that are falling, or waiting to.
fn Desert.showers_in_sight(self) -> Int {
  @pools.count(pool => pool.rain_ticks > 0) + (if @cloud is none { 0 } else { 1 })
}

fn Model.tap(edit self, edit desert: Desert, place: Vec2) {
  in_sight = desert.showers_in_sight()
  is_spent = desert.spend_shower(place) is :spent
  expect desert.showers_in_sight() == in_sight + (if is_spent { 1 } else { 0 })
  if is_spent {
    @latest = Spending { tick: desert.tick, held_without: @held }
    (@held, @spent) = (@held - 1, @spent + 1)
  }

  expect desert.showers.held == @held
}

fn Model.undo(edit self, edit desert: Desert) {
  var in_sight = desert.showers_in_sight()
  desert.take_back_shower()
  if @latest.take() is some(latest) and desert.tick < latest.tick + 100 {
    (@held, in_sight) = (latest.held_without, in_sight - 1)
    day = latest.tick / 1600
    if day < @rows.size { @rows[day].showers_spent -= 1 } else { @spent -= 1 }
  }

  expect desert.showers.held == @held and desert.showers_in_sight() == in_sight
}

fn Model.step(edit self, edit desert: Desert) {
  was_out = desert.birds.map(bird => bird.activity is not :resting)
  desert.step()
  for id, bird in desert.birds {
    if was_out[id] and bird.activity is :resting {
      @water[id] += bird.last_delivery else panic("he has just come home")
    }

    if bird.has_just_set_out() { expect @stages[id] < 4 }
  }

  if desert.tick % 1600 == 0 { @pass_dawn(desert.ledger.drunk) }
  now = desert.ledger.season
  expect now.broods.all(brood => brood.stage < 4 or not brood.is_thirsty())
  for id, brood in now.broods {
    expect (brood.stage, brood.water) == (@stages[id], @water[id])
  }

  expect now.last_days + now.days == @rows[max(@rows.size / 5 - 1, 0) * 5..]
  expect (now.number, now.most_fledged, desert.showers.held) == (@rows.size / 5 + 1, @best, @held)
}

fn Model.pass_dawn(edit self, drunk: Int) {
  expect @water.sum() == drunk - @drunk_at_dawn
  var grew = 0
  for id, edit stage in @stages {
    if stage < 4 and @water[id] >= 1200 { (stage, grew) = (stage + 1, grew + 1) }
  }

  fledged = @stages.count(stage => stage == 4)
  @rows.push(season.Day {
    number: @rows.size % 5 + 1,
    drunk: @water.sum(),
    grew,
    fledged,
    showers_spent: @spent,
  })

  (@best, @held, @spent, @drunk_at_dawn) = (max(@best, fledged), min(@held + 1, 3), 0, drunk)
  if edit @latest is some(latest) { latest.held_without = min(latest.held_without + 1, 3) }
  @water.fill(0)
  if @rows.size % 5 == 0 { @stages.fill(0) }
}

// The model is mostly about showers, so two of these five spend them.
type ViewerAct =
  | tap(x: i8, y: i8)
  | two_taps(sites: [(i8, i8); 2])
  | undo
  | steer(x: i8, y: i8)
  | wait(ticks: u8)

test "the broods, the record and the showers agree with the model, whatever the viewer does" (
  acts: List<ViewerAct>,
) {
  set_time_limit(5m)
  var desert = desert_with([west], 12), model = Model(12)
  for act in acts {
    match act {
      :tap(x, y) => model.tap(edit desert, vec2(F32(x), F32(y)) * 6)
      :two_taps(sites) => for (x, y) in sites { model.tap(edit desert, vec2(F32(x), F32(y)) * 6) }
      :steer(x, y) => desert.steer_falcon(vec2(F32(x), F32(y)) * 6)
      :undo => model.undo(edit desert)
      :wait(ticks) => for _ in 0..4 * Int(ticks) { model.step(edit desert) }
    }
  }

  while model.rows.size < 6 { model.step(edit desert) }
}

// Each day, the viewer taps shortly before nightfall or dawn, and presses Undo a little later.
data Regret { is_at_dawn: Bool, lead: u8, delay: u8, sites: [(i8, i8); 2] }

test "they agree when showers are taken back across nightfall and dawn, and no pools overlap" (
  regrets: [Regret; 6],
) {
  set_time_limit(5m)
  var desert = desert_with([west], 3), model = Model(3)
  for day, regret in regrets {
    turn = day * ticks_per_day + (if regret.is_at_dawn { ticks_per_day } else { nightfall })
    while desert.tick < turn - Int(regret.lead) / 2 { model.step(edit desert) }
    for (x, y) in regret.sites { model.tap(edit desert, vec2(F32(x), F32(y)) * 6) }
    for _ in 0..regret.delay / 2 { model.step(edit desert) }
    model.undo(edit desert)
    model.step(edit desert)
    for later, pool in desert.pools {
      expect desert.pools[..later].all(other => (other.at - pool.at).length() > 118)
    }
  }
}

test "they agree too when fathers are still flying home at dawn, through three seasons" {
  set_time_limit(5m)
  var desert = Desert(1, Land(2.4), 300), model = Model(300), late_deliveries = 0
  while model.rows.size < 15 {
    // The first pool opens in a corner as the morning ends, so the farthest fathers are out all
    // night.
    if desert.tick % 1600 == 1000 - cloud_ticks { model.tap(edit desert, vec2(-840, -350)) }
    model.step(edit desert)

    // Nobody who set out today could be home yet.
    if desert.tick % 1600 == 50 { late_deliveries += model.water.count(drops => drops > 0) }
  }

  expect late_deliveries > 0
}
