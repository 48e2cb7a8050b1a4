// The title, the tally of water, and each pool's label.
import shading { Vec2 }
import ../camera { Camera }
import ../labels { Disk, Leader, Sheet }
import ../rules/drops { liters }
import ../rules/memory { PoolId }
import ../sim/pool { pan_radius }
import ../waterholes { Waterhole }
import ../world
import ./broods { Legend }
import ./css_color { css_color }

pub view Heading() {
  <header class="heading">
    <hgroup>
      <h1>"Water Carried in Feathers"</h1>
      <p>
        <span class="season">"Season {world.figures.season}"</span>
        " · "
        <span class="clock">"{world.figures.period.label} of day {world.figures.day}"</span>
        " · "
        <span class="thirst">"{world.figures.thirsty}% of broods thirsty"</span>
      </p>
    </hgroup>
    <dl class="tally glass" aria-label="Where every drop is">
      <div><dt>"In pools"</dt><dd>{liters(world.figures.in_pools)}</dd></div>
      <div><dt>"In feathers"</dt><dd class="wet">{liters(world.figures.in_feathers)}</dd></div>
      <div><dt>"Drunk"</dt><dd>{liters(world.figures.drunk)}</dd></div>
      <div><dt>"Evaporated"</dt><dd>{liters(world.figures.evaporated)}</dd></div>
    </dl>
    if world.marks_broods { <Legend/> }
  </header>
}

pub view PoolLabels(sheet: Sheet) {
  live disks = world.figures.pools.map(pool => disk_of(world.camera, pool.at))
  live labels = sheet.lay_out(@disks)

  <ul class="pool-labels" aria-label="Pools">
    for index, pool in world.figures.pools {
      label = @labels[index] else continue
      <li
        class="glass"
        style.left="{label.left}px"
        style.top="{label.top}px"
        style.width="{sheet.label_width}px"
        style.height="{sheet.label_height}px"
      >
        <span><PoolName pool={pool.id}/>" {liters(pool.drops)}"</span>
        <small>{pool.summary()}</small>
      </li>
    }
  </ul>

  // A line goes over any label that it crosses, or it would seem to come from that one.
  <svg class="leaders" aria-hidden="true">
    for index, pool in world.figures.pools {
      label = @labels[index] else continue
      if not label.overlaps(sheet.window) { continue }
      Leader { from, to } = @disks[index].leader_from(label)
      <g style.color="{css_color(Waterhole.of(pool.id).hex)}">
        <line x1={from.0} y1={from.1} x2={to.0} y2={to.1}/>
        <circle cx={to.0} cy={to.1} r="2.5"/>
      </g>
    }
  </svg>
}

fn disk_of(camera: Camera, pool: Vec2) -> Disk {
  point = camera.point_over(pool)
  Disk {
    x: point.x.round().to_int_clamped(),
    y: point.y.round().to_int_clamped(),
    radius: ((pan_radius + 10) / camera.pixel()).round().to_int_clamped(),
  }
}

// A pool's name, in the color of its fan.
pub view PoolName(pool: PoolId) {
  waterhole = Waterhole.of(pool)

  <b style.color="{css_color(waterhole.hex)}">{waterhole.label}</b>
}
