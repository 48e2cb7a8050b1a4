// The shower that fills a pool: a cloud's shadow, and rings where the drops land.
import gpu
import graphics { RenderPass }
import shading { Quad, Rgba, Vec2, abs, fract, noise, smoothstep, srgb }
import ../sim/pool { Pool, shower_ticks }
import ./light { Light }
import ./shapes { Cell }

const gloom_color = srgb(0x141c38)
const splash_color = srgb(0xd8f4ff)

const reach = 110.0
const drop_spacing = 11.0

// `strength` swells from 0 to 1, and dies away again.
data Shower { at: Vec2, strength: F32 }

pub fn draw(edit pass: RenderPass, pools: [Pool], light: Light) {
  pass.draw_quads(
    gpu.Buffer.of(pools.filter(pool => pool.rain_ticks > 0).map(shower_over)),
    :premultiplied,
    shower => Quad.square(shower.at, reach),
    (pixel, shower) => shower.color_at(pixel.position_2d(), light),
  )
}

// It shows from the very first tick, so a tap is answered even while the desert is paused.
fn shower_over(pool: Pool) -> Shower {
  left = F32(pool.rain_ticks) / F32(shower_ticks)
  Shower { at: pool.at, strength: smoothstep(1.2, 0.85, left) * smoothstep(0, 0.35, left) }
}

fn Shower.color_at(self, at: Vec2, light: Light) -> Rgba {
  distance = (at - @at).length() + 25 * noise(at / 30 + light.seconds * 0.6)
  drop = Cell.around(at / drop_spacing)
  age = fract(light.seconds * 1.8 + drop.chance * 7)
  ring = light.cover(abs(drop.distance - age * 0.5) * drop_spacing - 0.15) * (1 - age)
  gloom = gloom_color.opaque() * (0.7 * smoothstep(reach, 35, distance))
  gloom.mix(splash_color.opaque(), ring * smoothstep(90, 50, distance)) * @strength
}
