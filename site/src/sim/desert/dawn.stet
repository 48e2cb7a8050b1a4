// What happens as the day turns: broods grow or leave, and the viewer gains a shower.
part of desert

// A brood that left this nest at the last dawn. It flew if it had fledged, and otherwise walked.
pub data Departure { nest: Vec2, stage: Stage }

fn Desert.end_day(edit self) {
  proved require @tick.floor_mod(ticks_per_day) == 0
  proved require @cloud is none or @showers.spent_today > 0
  claim every id, was in old @ledger.season.broods {
    brood = @ledger.season.broods[id]
    brood.water == 0
      and brood.stage == if old @ledger.season.day() < 5 { was.next_stage() } else { 0 }
  }

  @departures = @broods_due_to_leave()
  @ledger.end_day(@showers.spent_today)
  @showers.end_day()
}

fn Desert.broods_due_to_leave(self) -> List<Departure> {
  is_last_day = @ledger.season.day() == days_per_season
  @birds.filter_map(bird => {
    brood = @ledger.season.broods[bird.id]
    is_leaving = not brood.is_fledged() and (is_last_day or brood.next_stage() == fledging_stage)
    if is_leaving {
      Departure { nest: bird.route.nest, stage: brood.next_stage() }
    } else {
      none
    }
  })
}
