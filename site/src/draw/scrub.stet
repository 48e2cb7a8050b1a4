// Thorn trees and tufts of dry grass. They're only scenery, but their shadows tell the time.
import gpu
import graphics { RenderPass }
import shading { Quad, Rgba, Vec2, mix, noise, random, sin, smoothstep, srgb, vec2 }
import ../sim/falcon { perch }
import ../sim/pool { Pool }
import ./light { Light }
import ./shapes { Cell }

const leaf_color = srgb(0x6c7a3c)
const straw_color = srgb(0xa8803e)

// Plants grow well beyond the nests, since a window may show more than those.
const spread = vec2(2000, 1800)

// Anything larger than this is a tree.
const tuft_radius = 5.0

data Plant { at: Vec2, radius: F32 }

const plants: List<Plant> =
  List.filled_by(1700, scatter).filter(plant => noise(plant.at / 150 + 80) > 0.5)

const falcons_tree = Plant { at: perch + vec2(-7, 4), radius: 19 }

fn scatter(number: Int) -> Plant {
  size = random(3 * number)
  Plant {
    at: (vec2(random(3 * number + 1), random(3 * number + 2)) - 0.5) * spread,
    radius: if number % 14 == 0 { mix(6, 13, size) } else { mix(2, tuft_radius, size) },
  }
}

// A new pool drowns the plants under it, apart from the falcon's tree.
pub fn draw(edit pass: RenderPass, pools: [Pool], light: Light) {
  standing = plants.filter(
    plant => pools.all(pool => (plant.at - pool.at).length() > pool.widest_radius * 1.3)
  )
  shown = gpu.Buffer.of(standing + [falcons_tree])
  pass.draw_quads(
    shown,
    :multiply,
    plant => plant.shadow_quad(light),
    (pixel, plant) => light.shadow_tint(plant.color_at(pixel.uv * 2 - 1, light).a),
  )
  pass.draw_quads(
    shown,
    :alpha,
    plant => Quad.square(plant.at, plant.radius),
    (pixel, plant) => plant.color_at(pixel.uv * 2 - 1, light),
  )
}

fn Plant.shadow_quad(self, light: Light) -> Quad {
  away = light.shadow.normalize_or_zero() * @radius
  cast = light.shadow * (@radius * (if @radius > tuft_radius { 0.7 } else { 0.25 }))
  Quad { center: @at + cast, across: away + cast * 0.4, down: away.perpendicular() }
}

// `point` is measured from the plant's center, in radii.
fn Plant.color_at(self, point: Vec2, light: Light) -> Rgba {
  if @radius > tuft_radius { @crown_at(point, light) } else { @tuft_at(point, light) }
}

fn Plant.crown_at(self, point: Vec2, light: Light) -> Rgba {
  clump = Cell.around(point * 3.4 + @at)
  leaves = noise(point * 17 + @at)
  edge = point.length() - 0.98 + clump.distance * 0.35 + leaves * 0.14
  sun = 1.1 - clump.distance - 0.3 * point.dot(light.shadow) + leaves * 0.4
  light.shade(leaf_color * mix(0.6, 1, clump.chance), max(sun, 0))
    .with_alpha(light.cover(edge * @radius))
}

fn Plant.tuft_at(self, point: Vec2, light: Light) -> Rgba {
  angle = point.y.atan2(point.x + 0.0001)
  blades = sin(angle * 15 + 3 * sin(angle * 4 + @at.x)) * 0.3 + sin(angle * 5 + @at.y) * 0.1
  color = straw_color * mix(0.25, 1, smoothstep(0, 0.7, point.length()))
  light.shade(color).with_alpha(0.8 * light.cover((point.length() - 0.55 - blades) * @radius))
}
