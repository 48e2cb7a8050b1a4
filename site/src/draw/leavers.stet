// The broods that leave at dawn. Those that have fledged fly off, and the rest walk away.
import gpu
import graphics { RenderPass }
import shading { Quad, Rgba, Vec2, abs, direction, saturate, sin, smoothstep, srgb, vec2 }
import ../rules/brood { fledging_stage }
import ../sim/desert { Departure, Desert }
import ../sim/pool { Pool }
import ./light { Light }
import ./nests { chick, chick_color, chick_size }
import ./shapes { taper }

const fledgling_color = srgb(0xffe8a0)

// They've all gone this long after dawn, by when it has been light for a while.
const leaving_seconds = 12.0

const flight_length = 260.0
const walk_length = 30.0

// A chick's shape is measured in its `size`. Its quad reaches this far.
const reach = 2.2

// `wingspan` is 0 for one that walks.
data Leaver { at: Vec2, facing: Vec2, size: F32, wingspan: F32, opacity: F32 }

pub fn draw(edit pass: RenderPass, desert: Desert, light: Light) {
  count = if light.seconds < leaving_seconds { 3 * desert.departures.size } else { 0 }
  pass.draw_quads(
    gpu.Buffer.of(
      List.filled_by(
        count,
        k => Leaver.of(desert.departures[k / 3], k, desert.pools, light.seconds),
      )
    ),
    :alpha,
    leaver => Quad.square(leaver.at, leaver.size * reach),
    (pixel, leaver) => leaver.color_at(pixel.position_2d(), light),
  )
}

// A brood keeps together. It flies toward the sunrise, or walks away from the nearest water.
// `number` counts all the chicks that are leaving, three to a brood.
fn Leaver.of(departure: Departure, number: Size, pools: [Pool], seconds: F32) -> Leaver {
  gone = saturate(seconds / leaving_seconds)
  start = departure.nest + direction(F32(number) * 2.1) * 3
  (size, opacity) = (chick_size(departure.stage), smoothstep(1, 0.75, gone))
  if departure.stage < fledging_stage {
    nearest = pools.min_by(pool => (pool.at - departure.nest).length().to_int_clamped())
    facing = direction(nearest.map(pool => pool.bearing_of(departure.nest)) else 0)
    waddle = facing.perpendicular() * (0.3 * sin(seconds * 8 + F32(number)))
    return Leaver {
      at: start + facing * (walk_length * gone) + waddle,
      facing,
      size,
      wingspan: 0,
      opacity,
    }
  }

  facing = direction(shading.random(number / 3) * 1.4 - 0.7 + F32(number % 3 - 1) * 0.04)
  wingspan = smoothstep(0, 0.1, gone) * (1.5 + 0.35 * sin(seconds * 24 + F32(number)))
  Leaver { at: start + facing * (flight_length * gone * gone), facing, size, wingspan, opacity }
}

// One that flies catches the sun before the ground does.
fn Leaver.color_at(self, at: Vec2, light: Light) -> Rgba {
  point = at - @at
  folded = vec2(point.dot(@facing), abs(point.dot(@facing.perpendicular()))) / @size
  wings = taper(folded, vec2(0.15, 0), 0.36, vec2(-0.4, @wingspan), 0.06) * @size
  color = light.shade(chick_color).mix(fledgling_color, saturate(@wingspan))
  color.with_alpha(light.cover(min(chick(point, @facing, @size), wings)) * @opacity)
}
