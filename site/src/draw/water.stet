// Pools, each in a pan of cracked clay that shows how large it once was.
import gpu
import graphics { RenderPass }
import shading { Quad, Rgb, Rgba, Vec2, abs, noise, sin, smoothstep, srgb, vec2, white }
import ../sim/pool { Pool, burial_ticks, outline, pan_radius }
import ./light { Light }

const clay_color = srgb(0xb98460)
const salt_color = srgb(0xdcbb9a)
const mud_color = srgb(0x4a2a20)
const grass_color = srgb(0x5f7433)
const shallow_color = srgb(0x55b5a2)
const deep_color = srgb(0x0b5670)

// `presence` fades from 1 to 0 as sand covers the pan.
data Pan { at: Vec2, seed: F32, radius: F32, presence: F32 }

pub fn draw(edit pass: RenderPass, pools: [Pool], light: Light) {
  pass.draw_quads(
    gpu.Buffer.of(pools.map(pan_of)),
    :alpha,
    pan => Quad.square(pan.at, pan_radius * 1.6),
    (pixel, pan) => pan.color_at(pixel.position_2d(), light),
  )
}

fn pan_of(pool: Pool) -> Pan {
  presence = 1 - 0.8 * smoothstep(0, F32(burial_ticks), F32(pool.dry_ticks))
  Pan { at: pool.at, seed: pool.seed, radius: pool.radius, presence }
}

fn Pan.color_at(self, at: Vec2, light: Light) -> Rgba {
  offset = at - @at
  reach = offset.length() / outline(@seed, offset.y.atan2(offset.x))
  ragged = reach + (noise(at / 6) - 0.5) * 3.5
  wet = light.cover(reach - @radius) * smoothstep(0, 1, @radius)
  color = light.shade(@bed_color(at, ragged)).mix(@water_color(at, @radius - reach, light), wet)
  color.with_alpha(smoothstep(pan_radius + 9, pan_radius - 3, ragged) * @presence)
}

// Dark mud at the water's edge dries to clay, with a ring of salt wherever the shore has been.
fn Pan.bed_color(self, at: Vec2, reach: F32) -> Rgb {
  rings = smoothstep(0.2, 1, sin(reach * 0.9 + @seed))
  crazing = min(abs(noise(at / 4.5) - 0.5), abs(noise(at.perpendicular() / 5.5 + 17) - 0.5))
  clay = clay_color.mix(salt_color, rings * 0.5) * (0.6 + 0.4 * smoothstep(0, 0.05, crazing))
  damp = smoothstep(@radius + 10, @radius + 1, reach) * smoothstep(0, 6, @radius)
  grass = smoothstep(pan_radius - 5, pan_radius + 1, reach) * smoothstep(10, 36, @radius)
    * smoothstep(0.2, 0.4, noise(at * 0.8) * noise(at / 14 + 3))
  clay.mix(mud_color, damp).mix(grass_color, grass)
}

fn Pan.water_color(self, at: Vec2, depth: F32, light: Light) -> Rgb {
  drift = vec2(0.5, 0.3) * light.seconds
  waves = noise(at * vec2(0.16, 0.34) + drift) * noise(at * vec2(0.5, 0.8) - drift * 1.7)
  lapping =
    smoothstep(0.5, 1, sin(depth * 1.5 - light.seconds * 3 + waves * 4)) * smoothstep(11, 0, depth)
  body = light.shade(shallow_color.mix(deep_color, smoothstep(-4, 22, depth)))
  glints = light.shade(white) * smoothstep(0.62, 0.85, waves)
  body + light.sky * (0.04 + waves * 0.1 + lapping * 0.13) + glints * 0.6
}
