// The title, the tally of water, and a label under each pool.
import shading { vec2 }
import ../census { liters }
import ../rules/memory { PoolId }
import ../sim/pool { pan_radius }
import ../waterholes { Waterhole }
import ../world

pub view Heading() {
  <header class="heading">
    <hgroup>
      <h1>"Water Carried in Feathers"</h1>
      <p>
        <span class="clock">"{world.figures.period.label} of day {world.figures.day}"</span>
        " · "
        <span class="thirst">"{world.figures.thirsty}% of broods thirsty"</span>
      </p>
    </hgroup>
    <dl class="tally glass" aria-label="Where every drop is">
      <div><dt>"In pools"</dt><dd>{liters(world.figures.in_pools)}</dd></div>
      <div><dt>"In feathers"</dt><dd class="wet">{liters(world.figures.in_feathers)}</dd></div>
      <div><dt>"Drunk"</dt><dd>{liters(world.figures.drunk)}</dd></div>
      <div><dt>"Evaporated"</dt><dd>{liters(world.figures.evaporated)}</dd></div>
    </dl>
  </header>
}

pub view PoolLabels() {
  <ul class="pool-labels" aria-label="Pools">
    for pool in world.figures.pools {
      point = world.camera.point_over(pool.at + vec2(0, pan_radius + 10))
      <li class="glass" style.left="{F64(point.x).round()}px" style.top="{F64(point.y).round()}px">
        <PoolName pool={pool.id}/>
        <small>{pool.summary()}</small>
      </li>
    }
  </ul>
}

// A pool's name, in the color of its fan.
pub view PoolName(pool: PoolId) {
  hex = Waterhole.of(pool).hex

  <b style.color="rgb({hex >> 16} {(hex >> 8) & 255} {hex & 255})">{Waterhole.of(pool).label}</b>
}
