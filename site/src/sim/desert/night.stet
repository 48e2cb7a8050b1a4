// What happens as night falls: sand buries dry pans, and it rains if water is scarce.
part of desert

// A shower comes on any night when the shores have places for fewer birds than this.
const fewest_places = 380

// Sand covers the old pans, and rain keeps a desert that nobody tends from drying out for good. It
// keeps clear of the viewer's cloud, whose shower would otherwise be wasted.
fn Desert.pass_night(edit self) {
  claim @ledger.has_gained_nothing(old @ledger)
  claim @is_new_rain_full_length(old self) and @has_cut_no_rain_short(old self, 0)
  claim @has_same_homecomers(old self)
  claim if old @is_short_of_water() {
    any pool in @pools { pool.rain_ticks == shower_ticks }
  }

  needs_rain = @is_short_of_water()
  for index in reverse 0..@pools.size {
    if @pools[index].is_covered() { @bury_pan(index) }
  }

  if needs_rain and @send_free_shower(@thirstiest_place()) is none {
    lowest = @pools.min_by(pool => (@has_cloud_over(pool.id), @ledger.pools[pool.id]))
      else panic("the desert is full of pools")
    @refill_pool(lowest.id)
  }
}

fn Desert.is_short_of_water(self) -> Bool { @pools.sum(pool => pool.places()) < fewest_places }

// The pan and its fan stay on the map unless the ledger lets it go.
fn Desert.bury_pan(edit self, index: Size) {
  claim @ledger.has_gained_nothing(old @ledger)
  claim every pool in @pools { pool.rain_ticks == 0 or (old self).is_raining_on(pool.id) }
  claim if old @pools[index].rain_ticks == 0 { @has_cut_no_rain_short(old self, 0) }

  id = @pools[index].id
  if not @ledger.bury(id) { return }
  _ = @pools.remove(index)
  @flights.retain(flight => flight.pool != id)
}

// Of a few places that are picked at random, the one that's farthest from any pool. If rain there
// would fall under the viewer's cloud, they're picked again.
fn Desert.thirstiest_place(edit self) -> Vec2 {
  sites = @sites()
  loop {
    places = List.filled_by(12, _ => @land.random_place(edit @rng) * 0.68)
    farthest = places.max_by(
      place => sites.map(site => (site.at - place).length().to_int_clamped()).min() else 0
    ) else panic("there are twelve places")
    near = @site_near(farthest) else return farthest
    if not @has_cloud_over(near.pool) { return farthest }
  }
}

// ## What a tick does

// It always rains as night falls on a desert that's short of water.
spec fn Desert.has_night_rain_if_needed(self, before: Desert) -> Bool {
  needs_rain = Period.night.begins(before.tick) and before.is_short_of_water()
  not needs_rain or @is_raining_anywhere()
}
