// Pools, each in a pan of cracked clay that shows how large it once was.
import gpu
import graphics { RenderPass }
import shading { Quad, Rgb, Rgba, Vec2, noise, sin, smoothstep, srgb, vec2, white }
import ../sim/pool { Pool, burial_ticks, full_radius, outline, pan_radius }
import ./light { Light }
import ./shapes { Cell }

const clay_color = srgb(0xa06c4c)
const salt_color = srgb(0xd0aa88)
const mud_color = srgb(0x4a2a20)
const grass_color = srgb(0x5f7433)
const shallow_color = srgb(0x55b5a2)
const deep_color = srgb(0x0b5670)

// `presence` rises to 1 as the first shower washes the pan clear, and falls as sand drifts over it.
data Pan { at: Vec2, seed: F32, radius: F32, presence: F32 }

pub fn draw(edit pass: RenderPass, pools: [Pool], light: Light) {
  pass.draw_quads(
    gpu.Buffer.of(pools.map(pan_of)),
    :alpha,
    pan => Quad.square(pan.at, pan_radius * 1.6),
    (pixel, pan) => pan.color_at(pixel.position_2d(), light),
  )
}

fn pan_of(pool: Pool) -> Pan {
  sand = 0.6 * smoothstep(0, F32(burial_ticks), F32(pool.dry_ticks))
  presence = smoothstep(0, full_radius, pool.widest_radius) - sand
  Pan { at: pool.at, seed: pool.seed, radius: pool.radius, presence }
}

fn Pan.color_at(self, at: Vec2, light: Light) -> Rgba {
  offset = at - @at
  reach = offset.length() / outline(@seed, offset.y.atan2(offset.x))
  ragged = reach + (noise(at / 6) - 0.5) * 3.5
  wet = light.cover(reach - @radius) * smoothstep(0, 1, @radius)
  color =
    light.shade(@bed_color(at, ragged, light)).mix(@water_color(at, @radius - reach, light), wet)
  color.with_alpha(smoothstep(pan_radius + 9, pan_radius - 3, ragged) * @presence)
}

// Dark mud at the water's edge dries to clay, with a ring of salt wherever the shore has been.
fn Pan.bed_color(self, at: Vec2, reach: F32, light: Light) -> Rgb {
  rings = smoothstep(0.2, 1, sin(reach * 0.9 + @seed))
  plate = Cell.around(at / 4.5)
  uncracked = 1 - light.cover(plate.margin * 2.2 - 0.14)
  clay = clay_color.mix(salt_color, rings * 0.4 + plate.chance * 0.25) * (0.45 + 0.55 * uncracked)
  damp = smoothstep(@radius + 10, @radius + 1, reach) * smoothstep(0, 6, @radius)
  grass = smoothstep(pan_radius - 5, pan_radius + 1, reach) * smoothstep(10, 36, @radius)
    * smoothstep(-0.15, 0.15, noise(at / 12 + 3) * 0.8 + noise(at * 2.3) * 0.3 - plate.distance)
  clay.mix(mud_color, damp).mix(grass_color * (1.3 - plate.distance), grass)
}

fn Pan.water_color(self, at: Vec2, depth: F32, light: Light) -> Rgb {
  drift = vec2(0.5, 0.3) * light.seconds
  waves = noise(at * vec2(0.16, 0.34) + drift) * noise(at * vec2(0.5, 0.8) - drift * 1.7)
  lapping =
    smoothstep(0.5, 1, sin(depth * 1.5 - light.seconds * 3 + waves * 4)) * smoothstep(11, 0, depth)
  body = light.shade(shallow_color.mix(deep_color, smoothstep(-4, 22, depth)))
  glints = light.shade(white) * smoothstep(0.62, 0.85, waves)
  body + light.sky * (0.04 + waves * 0.1 + lapping * 0.13) + glints * 0.6
}
