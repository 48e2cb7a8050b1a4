// Whether a viewer who tends the desert does any good.
import shading { Vec2 }
import ../day { ticks_per_day }
import ../desert { Desert, run }
import ../land { Land }

// Where a shower would reach the most broods that can still fledge, and are far from water or fell
// short yesterday.
fn Desert.neediest_place(self, fell_short: [Bool]) -> Vec2 {
  wet = @sites().filter(
    site => @has_cloud_over(site.pool)
      or @pools.any(pool => pool.id == site.pool and (pool.rain_ticks > 0 or pool.radius > 30))
  )
  needy = @birds
    .filter(bird => {
      distance =
        wet.map(site => (site.at - bird.route.nest).length().to_int_clamped()).min() else 999
      @ledger.season.standing(@ledger.season.broods[bird.id]) is :short
        and distance > (if fell_short[bird.id] { 150 } else { 250 })
    })
    .map(bird => bird.route.nest)
  needy.max_by(place => needy.count(nest => (nest - place).length() < 200)) else Vec2.zero()
}

// How many fledge in the first season.
fn fledged_from(land: Land, is_tended: Bool) -> Int {
  var desert = Desert.opening_scene(land), fell_short = List.filled(1600, false)
  while desert.ledger.season.number == 1 {
    while is_tended and desert.showers.held > 0 {
      if desert.spend_shower(desert.neediest_place(fell_short)) is not :spent { break }
    }

    run(edit desert, ticks_per_day - 1 - desert.tick % ticks_per_day)
    fell_short = desert.ledger.season.broods.map(brood => brood.water < 1200)
    desert.step()
  }

  desert.ledger.season.last_days[4].fledged
}

test "many more fledge if each shower is spent among the broods that need it" {
  set_time_limit(5m)
  land = Land(each(F32(1.6), 0.46))
  expect fledged_from(land, true) > fledged_from(land, false) + 400
}
