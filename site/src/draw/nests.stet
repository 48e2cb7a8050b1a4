// The nests. Until it fledges, each brood is three chicks, who run to their father when he lands. A
// thirsty brood calls, which shows as a dark ring. At night, a nest glows in the color of its
// father's favorite pool.
import gpu
import graphics { RenderPass }
import math { tau }
import shading {
  Quad, Rgb, Rgba, Vec2, abs, direction, fract, mix, sin, smoothstep, srgb, transparent,
}
import ../rules/brood { Brood, Stage }
import ../rules/father { Father }
import ../rules/memory { full_load }
import ../sim/bird { Bird }
import ../sim/day { ticks_per_second }
import ../sim/desert { Desert }
import ../waterholes
import ./grouse { water_color }
import ./light { Light }
import ./shapes { circle }

const scrape_color = srgb(0x481a14)
pub const chick_color = srgb(0xdca860)
const call_color = srgb(0x140408)

const reach = 11.0
const scrape_radius = 2.7

// `huddle` goes to 1 as the chicks gather round their father. `drink` is the share of a full load
// that he brought, `seconds_home` ago.
data Nest {
  at: Vec2,
  tint: Rgb,
  phase: F32,
  huddle: F32,
  drink: F32,
  seconds_home: F32,
  chick_size: F32,
  is_empty: Bool,
  is_thirsty: Bool,
}

pub fn draw(edit pass: RenderPass, desert: Desert, between: F32, light: Light) {
  (fathers, broods) = (desert.ledger.fathers, desert.ledger.season.broods)
  pass.draw_quads(
    gpu.Buffer.of(
      desert.birds.map(bird => Nest.of(bird, fathers[bird.id], broods[bird.id], between))
    ),
    :premultiplied,
    nest => Quad.square(nest.at, reach),
    (pixel, nest) => nest.color_at(pixel.position_2d() - nest.at, light),
  )
}

fn Nest.of(bird: Bird, father: Father, brood: Brood, between: F32) -> Nest {
  seconds = (F32(bird.ticks) + between) / F32(ticks_per_second)
  brought = if bird.activity is :resting and bird.last_delivery is some(drops) { drops } else { 0 }
  Nest {
    at: bird.route.nest,
    tint: father.memory.favorite().map(pool => waterholes.tints[pool]) else scrape_color,
    phase: shading.random(bird.id),
    huddle: match bird.activity {
      :resting => smoothstep(0, 0.4, seconds)
      :flying_out => smoothstep(0.6, 0, seconds)
      else => 0
    },
    drink: F32(brought) / F32(full_load),
    seconds_home: seconds,
    chick_size: chick_size(brood.stage),
    is_empty: brood.is_fledged(),
    is_thirsty: brood.is_thirsty(),
  }
}

// How many times as long as a hatchling a chick is.
pub fn chick_size(stage: Stage) -> F32 { 1 + 0.45 * F32(stage) }

// A nest is hard to see by day, as a real one is, so that the fans and the fathers stand out.
fn Nest.color_at(self, point: Vec2, light: Light) -> Rgba {
  distance = point.length()
  chicks = if @is_empty { 0 } else { light.cover(@chicks(point, light.seconds)) }
  @rings(distance, light)
    .mix(light.shade(scrape_color).opaque(), 0.45 * smoothstep(scrape_radius + 1, 1.5, distance))
    .mix(@tint.opaque(), 0.7 * light.night * smoothstep(5, 0, distance).powi(2))
    .mix(light.shade(chick_color).opaque(), chicks)
}

// A blue ring spreads as they drink, and goes farther the more there is.
fn Nest.rings(self, distance: F32, light: Light) -> Rgba {
  call = fract(light.seconds * 0.5 + @phase)
  calling = if @is_thirsty { ring(distance, call, 1, light) } else { 0 }
  drinking = ring(distance, min(@seconds_home / 0.8, 1), @drink, light) * @drink * 0.3
  transparent.mix(call_color.opaque(), calling).mix(water_color.opaque(), drinking)
}

// How strong a ring is at this distance. It fades as its `age` goes to 1.
fn ring(distance: F32, age: F32, size: F32, light: Light) -> F32 {
  light.cover(abs(distance - scrape_radius - 7 * age * size) - mix(1, 0.6, age))
    * smoothstep(1, 0.6, age)
}

// How far the point is from the nearest chick.
fn Nest.chicks(self, point: Vec2, seconds: F32) -> F32 {
  var nearest: F32 = reach
  for k in 0..3 {
    turn = @phase * tau + F32(k) * (0.9 + fract(@phase * 17) * 0.7)
    side = direction(turn + 0.25 * sin(seconds * 1.3 + turn * 5))
    body = side * (mix(1.5 + 0.7 * sin(turn * 9), 2.5, @huddle) + @chick_size - 1)
    facing = direction(turn * 7 + sin(seconds * 2 + turn)).mix(side * -1, @huddle)
    nearest = min(nearest, chick(point - body, facing, @chick_size))
  }

  nearest
}

// How far a point is outside a chick, whose body is at the origin.
pub fn chick(point: Vec2, facing: Vec2, size: F32) -> F32 {
  min(circle(point, Vec2.zero(), 0.52 * size), circle(point, facing * (0.6 * size), 0.3 * size))
}
