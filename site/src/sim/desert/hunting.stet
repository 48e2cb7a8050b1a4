// Where the falcon is sent, and whom she frightens. How she flies is in sim/falcon.stet.
part of desert

// The falcon stays this long where the viewer sends her. Left alone, she raids once each morning.
const steered_ticks = 25 * ticks_per_second
const raid_starts_at = 26 * ticks_per_second
const raid_ticks = 4 * ticks_per_second

pub fn Desert.steer_falcon(edit self, place: Vec2) {
  claim @ledger == old @ledger

  @falcon.send(@land.confine(place), steered_ticks)
}

fn Desert.fly_falcon(edit self) {
  claim @has_same_homecomers(old self)

  is_raid_due = @tick % ticks_per_day == raid_starts_at and not @falcon.is_hunting()
  if is_raid_due and @busiest_pool() is some(pool) { @falcon.send(pool.at, raid_ticks) }

  @falcon.step()
  for edit bird in @birds {
    if @falcon.scares(bird.at) { bird.startle(@falcon.at, edit @rng) }
  }
}

fn Desert.busiest_pool(self) -> Pool? {
  @pools.max_by(pool => @ledger.fathers.count(father => father.is_visiting(pool.id)))
}
