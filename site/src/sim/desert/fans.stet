// The latest flights, which the page draws as fans.
part of desert

// The fans are drawn from this many of the latest flights.
pub const kept_flights = 4000

pub data Flight { route: Route, pool: PoolId, is_scouting: Bool, started: Int }

fn Desert.record_flights(edit self) {
  for bird in @birds {
    if bird.has_just_set_out() and @ledger.fathers[bird.id].trip is some(trip) {
      @flights.push(Flight {
        route: bird.route,
        pool: trip.pool,
        is_scouting: trip.is_scouting,
        started: @tick,
      })
    }
  }

  @flights.remove_range(0, max(@flights.size - kept_flights, 0))
}
