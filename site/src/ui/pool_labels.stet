// Each pool's label, and the line that joins the two. labels.stet decides where they go.
import shading { Vec2 }
import ../area { Area }
import ../camera { Camera }
import ../census { PoolCount }
import ../labels { Disk, Leader, Sheet }
import ../rules/drops { liters }
import ../rules/memory { PoolId }
import ../sim/pool { pan_radius }
import ../waterholes { Waterhole }
import ../world
import ./css_color { css_color }

// A label that's outside the window has no leader.
data Label { pool: PoolCount, area: Area, leader: Leader? }

pub view PoolLabels(sheet: Sheet) {
  // Laying out is the costly step, so it hangs on the disks alone, and not on the figures.
  live disks = world.census.pools.map(pool => disk_of(world.camera, pool.at))
  live areas = sheet.lay_out(@disks)
  live labels = labels_of(world.census.pools, @disks, @areas, sheet.window)

  <ul class="pool-labels" aria-label="Pools">
    for label in @labels key label.pool.id { <LabelBox label={label}/> }
  </ul>

  // The lines are a second layer, since one that went under a label would seem to come from it.
  <svg class="leaders" aria-hidden="true">
    for label in @labels key label.pool.id {
      if label.leader is some(leader) { <LeaderLine pool={label.pool.id} leader={leader}/> }
    }
  </svg>
}

// A pool that there was no room for is left out.
fn labels_of(pools: [PoolCount], disks: [Disk], areas: [Area?], window: Area) -> List<Label> {
  var labels = List<Label>()
  for index, pool in pools {
    area = areas[index] else continue
    leader = if area.overlaps(window) { some(disks[index].leader_from(area)) } else { none }
    labels.push(Label { pool, area, leader })
  }

  labels
}

fn disk_of(camera: Camera, pool: Vec2) -> Disk {
  point = camera.point_over(pool)
  Disk {
    x: point.x.round().to_int_clamped(),
    y: point.y.round().to_int_clamped(),
    radius: ((pan_radius + 10) / camera.pixel()).round().to_int_clamped(),
  }
}

view LabelBox(label: Label) {
  Label { pool, area, .. } = label

  <li
    class="glass"
    style.left="{area.left}px"
    style.top="{area.top}px"
    style.width="{area.right - area.left}px"
    style.height="{area.bottom - area.top}px"
  >
    <span><PoolName pool={pool.id}/>" {liters(pool.drops)}"</span>
    <small>{pool.summary()}</small>
  </li>
}

view LeaderLine(pool: PoolId, leader: Leader) {
  Leader { from, to } = leader

  <g style.color="{css_color(Waterhole.of(pool).hex)}">
    <line x1={from.0} y1={from.1} x2={to.0} y2={to.1}/>
    <circle cx={to.0} cy={to.1} r="2.5"/>
  </g>
}

// A pool's name, in the color of its fan.
pub view PoolName(pool: PoolId) {
  waterhole = Waterhole.of(pool)

  <b style.color="{css_color(waterhole.hex)}">{waterhole.label}</b>
}
