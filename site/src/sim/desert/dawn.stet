// What happens as the day turns: broods grow or leave, and the viewer gains a shower.
part of desert

// A brood that left this nest at the last dawn. It flew if it had fledged, and otherwise walked.
pub data Departure { nest: Vec2, stage: Stage }

fn Desert.end_day(edit self) {
  proved require @tick.floor_mod(ticks_per_day) == 0
  proved require @cloud is none or @showers.spent_today > 0
  claim every id, was in old @ledger.season.broods {
    brood = @ledger.season.broods[id]
    brood.water == 0
      and brood.stage == if old @ledger.season.day() < 5 { was.next_stage() } else { 0 }
  }

  @departures = @broods_due_to_leave()
  @ledger.end_day(@showers.spent_today)
  @showers.end_day()
}

fn Desert.broods_due_to_leave(self) -> List<Departure> {
  is_last_day = @ledger.season.day() == days_per_season
  @birds.filter_map(bird => {
    brood = @ledger.season.broods[bird.id]
    is_leaving = not brood.is_fledged() and (is_last_day or brood.next_stage() == fledging_stage)
    if is_leaving {
      Departure { nest: bird.route.nest, stage: brood.next_stage() }
    } else {
      none
    }
  })
}

// ## What a tick does

// A brood drinks just what its own father brings home. It grows only at dawn, by one stage if it
// has had 60 ml that day and hasn't fledged. After the fifth day, a new one takes its place.
spec fn Desert.has_fed_and_grown_broods(self, before: Desert) -> Bool {
  @birds.size == before.birds.size and every id, was in before.ledger.season.broods {
    water = was.water + @birds[id].delivered_since(before.birds[id])
    brood = @ledger.season.broods[id]
    if not Period.dawn.begins(@tick) {
      brood.stage == was.stage and brood.water == water
    } else if before.ledger.season.day() < 5 {
      brood.stage == min(was.stage + (if water >= 60 * 20 { 1 } else { 0 }), 4) and brood.water == 0
    } else {
      brood.stage == 0 and brood.water == 0
    }
  }
}

// The day turns at each dawn and at no other time, and that's all that changes the viewer's
// showers.
spec fn Desert.has_turned_day_only_at_dawn(self, before: Desert) -> Bool {
  if Period.dawn.begins(@tick) {
    @ledger.season.day() == before.ledger.season.day() % 5 + 1
      and @ledger.season.latest_day()?.showers_spent == some(before.showers.spent_today)
      and @showers.held == min(before.showers.held + 1, 3)
      and @showers.spent_today == 0
  } else {
    @ledger.season.has_same_record(before.ledger.season) and @showers == before.showers
  }
}
