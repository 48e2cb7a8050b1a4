// The shower that fills a pool: a cloud's shadow, and rings where the drops land. While the
// viewer's waits to fall, it has a dial in place of the rings.
import gpu
import graphics { RenderPass }
import math { pi, tau }
import shading { Quad, Rgba, Vec2, abs, fract, noise, smoothstep, srgb, step }
import ../sim/cloud { Cloud, cloud_ticks }
import ../sim/pool { Pool, shower_ticks }
import ./light { Light }
import ./shapes { Cell }

const gloom_color = srgb(0x141c38)
const splash_color = srgb(0xd8f4ff)

const reach = 110.0
const drop_spacing = 11.0
const dial_radius = 54.0

// `strength` swells from 0 to 1, and dies away again.
data Shower { at: Vec2, strength: F32 }

// `left` is how much of the wait is still to come, from 1 to 0.
data Dial { at: Vec2, left: F32 }

pub fn draw(edit pass: RenderPass, pools: [Pool], light: Light) {
  pass.draw_quads(
    gpu.Buffer.of(pools.filter(pool => pool.rain_ticks > 0).map(shower_over)),
    :premultiplied,
    shower => Quad.square(shower.at, reach),
    (pixel, shower) => shower.color_at(pixel.position_2d(), light),
  )
}

pub fn draw_cloud(edit pass: RenderPass, cloud: Cloud, between: F32, light: Light) {
  left = (F32(cloud.ticks_left) - between) / F32(cloud_ticks)
  pass.draw_quads(
    gpu.Buffer.of([Dial { at: cloud.site.at, left }]),
    :premultiplied,
    dial => Quad.square(dial.at, reach),
    (pixel, dial) => dial.color_at(pixel.position_2d(), light),
  )
}

// It shows from the very first tick, so a tap is answered even while the desert is paused.
fn shower_over(pool: Pool) -> Shower {
  left = F32(pool.rain_ticks) / F32(shower_ticks)
  Shower { at: pool.at, strength: smoothstep(1.2, 0.85, left) * smoothstep(0, 0.35, left) }
}

fn Shower.color_at(self, at: Vec2, light: Light) -> Rgba {
  distance = ragged_distance(@at, at, light)
  drop = Cell.around(at / drop_spacing)
  age = fract(light.seconds * 1.8 + drop.chance * 7)
  ring = light.cover(abs(drop.distance - age * 0.5) * drop_spacing - 0.15) * (1 - age)
  gloom(distance).mix(splash_color.opaque(), ring * smoothstep(90, 50, distance)) * @strength
}

// The dial empties clockwise from the top. The shadow swells, and ends as the shower's begins.
fn Dial.color_at(self, at: Vec2, light: Light) -> Rgba {
  offset = at - @at
  to_go = (offset.x.atan2(offset.y) + pi) / tau
  arc = light.cover(abs(offset.length() - dial_radius) - 1.2 * light.pixel) * step(to_go, @left)
  strength = 0.6 + 0.4 * smoothstep(1, 0.85, @left) * smoothstep(0, 0.15, @left)
  (gloom(ragged_distance(@at, at, light)) * strength).mix(splash_color.opaque(), arc)
}

fn ragged_distance(center: Vec2, at: Vec2, light: Light) -> F32 {
  (at - center).length() + 25 * noise(at / 30 + light.seconds * 0.6)
}

fn gloom(distance: F32) -> Rgba {
  gloom_color.opaque() * (0.7 * smoothstep(reach, 35, distance))
}
