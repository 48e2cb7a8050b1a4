// Where a shower falls: on the pool that's near, or else at a new site, while there's room.
part of desert

// Rain that's asked for this near to a pool falls on that pool, so that no two overlap.
const pool_spacing = 2.7 * full_radius

fn Desert.has_pool(self, id: PoolId) -> Bool { @pools.any(pool => pool.id == id) }

// Where the pools are, including one that the viewer's cloud has yet to open.
pub fn Desert.sites(self) -> List<Site> {
  var sites = @pools.map(pool => Site { pool: pool.id, at: pool.at })
  if @cloud is some(cloud) and not @has_pool(cloud.site.pool) { sites.push(cloud.site) }
  sites
}

// Where rain that's asked for at this place would fall, or none if there's no room for it.
fn Desert.site_for(self, place: Vec2) -> Site? {
  at = @land.confine(place)
  @site_near(at) else Site { pool: try @unused_pool_id(), at }
}

fn Desert.site_near(self, place: Vec2) -> Site? {
  nearest = try @sites().min_by(site => (site.at - place).length().to_int_clamped())
  if (nearest.at - place).length() < pool_spacing { nearest } else { none }
}

fn Desert.unused_pool_id(self) -> PoolId? {
  for id in 0..max_pools {
    if not @has_pool(id) and not @has_cloud_over(id) { return id }
  }

  none
}
