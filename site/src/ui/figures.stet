// The title, the tally of water, and a label under each pool.
import shading { Vec2, vec2 }
import ../camera { Camera }
import ../census { liters }
import ../rules/memory { PoolId }
import ../sim/pool { pan_radius }
import ../waterholes { Waterhole }
import ../world
import ./broods { Legend }

// The middle of a label's top edge stays this far from the window's top left and bottom right
// corners. That leaves room for the label, the heading and the toolbar, as style.css sizes them.
const top_left_margin = vec2(80, 116)
const bottom_right_margin = vec2(80, 126)

// The legend makes the heading this much taller.
const legend_height = 50.0

// Undo makes the controls this much taller.
const undo_height = 26.0

const label_height = 33.0

pub view Heading() {
  <header class="heading">
    <hgroup>
      <h1>"Water Carried in Feathers"</h1>
      <p>
        <span class="season">"Season {world.figures.season}"</span>
        " · "
        <span class="clock">"{world.figures.period.label} of day {world.figures.day}"</span>
        " · "
        <span class="thirst">"{world.figures.thirsty}% of broods thirsty"</span>
      </p>
    </hgroup>
    <dl class="tally glass" aria-label="Where every drop is">
      <div><dt>"In pools"</dt><dd>{liters(world.figures.in_pools)}</dd></div>
      <div><dt>"In feathers"</dt><dd class="wet">{liters(world.figures.in_feathers)}</dd></div>
      <div><dt>"Drunk"</dt><dd>{liters(world.figures.drunk)}</dd></div>
      <div><dt>"Evaporated"</dt><dd>{liters(world.figures.evaporated)}</dd></div>
    </dl>
    if world.marks_broods { <Legend/> }
  </header>
}

pub view PoolLabels() {
  <ul class="pool-labels" aria-label="Pools">
    for pool in world.figures.pools {
      point = label_point(
        world.camera,
        pool.at,
        has_legend: world.marks_broods,
        has_undo: world.can_take_back,
      )
      <li class="glass" style.left="{F64(point.x).round()}px" style.top="{F64(point.y).round()}px">
        <span><PoolName pool={pool.id}/>" {liters(pool.drops)}"</span>
        <small>{pool.summary()}</small>
      </li>
    }
  </ul>
}

// A label goes under its pool, or else over it, and stays in sight for as long as the pool does.
fn label_point(
  camera: Camera,
  pool: Vec2,
  has_legend: Bool = false,
  has_undo: Bool = false,
) -> Vec2 {
  reach: F32 = pan_radius + 10
  (first, last) = (camera.point_over(pool - reach), camera.point_over(pool + reach))
  under = vec2(camera.point_over(pool).x, last.y)
  is_in_sight =
    last.x > 0 and last.y > 0 and first.x < camera.window.x and first.y < camera.window.y
  if not is_in_sight { return under }

  limit = camera.window - bottom_right_margin
  wanted = if under.y <= limit.y { under } else { vec2(under.x, first.y - label_height) }
  wanted.min(limit - vec2(0, if has_undo { undo_height } else { 0 }))
    .max(top_left_margin + vec2(0, if has_legend { legend_height } else { 0 }))
}

// A pool's name, in the color of its fan.
pub view PoolName(pool: PoolId) {
  hex = Waterhole.of(pool).hex

  <b style.color="rgb({hex >> 16} {(hex >> 8) & 255} {hex & 255})">{Waterhole.of(pool).label}</b>
}
