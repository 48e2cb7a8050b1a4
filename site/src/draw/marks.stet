// The map of who needs help: a mark on each nest, whose shape and color give its brood's standing.
// The marks take no light from the sun, so they look the same at night.
import gpu
import graphics { RenderPass }
import shading { Quad, Rgb, Rgba, Vec2, abs, sqrt, srgb, vec2 }
import ../rules/season { Standing }
import ../sim/desert { Desert }
import ./light { Light }
import ./shapes { taper }

// The legend draws the same shapes in the same colors.
pub table hex_of(standing: Standing) -> u32 {
  :fledged        => 0xffffff
  :too_far_behind => 0xff7ab8
  :watered        => 0x48d8ff
  :short          => 0xffd428
}

const edge_color = srgb(0x140408)

// A mark's shape is measured in radii. Its dark edge is this wide, and its quad reaches this far.
const edge_width = 0.28
const reach = 1.6

data Mark { at: Vec2, standing: Standing, color: Rgb }

// `css_pixel` is the width of one CSS pixel, in the desert's units.
pub fn draw(edit pass: RenderPass, desert: Desert, css_pixel: F32, light: Light) {
  season = desert.ledger.season
  colors = Standing.all.map(standing => srgb(hex_of(standing)))
  marks = desert.birds.map(bird => {
    standing = season.standing(season.broods[bird.id])
    Mark { at: bird.route.nest, standing, color: colors[Int(standing)] }
  })

  // They shrink more slowly than the desert does, so that they keep their shapes on a phone.
  radius = 5.2 * sqrt(css_pixel)
  pass.draw_quads(
    gpu.Buffer.of(marks),
    :alpha,
    mark => Quad.square(mark.at, radius * reach),
    (pixel, mark) => mark.color_at(pixel.position_2d(), radius, light),
  )
}

fn Mark.color_at(self, at: Vec2, radius: F32, light: Light) -> Rgba {
  distance = outline(@standing, (at - @at) / radius) * radius
  edge_color.mix(@color, light.cover(distance))
    .with_alpha(light.cover(distance - edge_width * radius))
}

// How far a point is outside a pair of wings, a cross, a dot or a triangle.
fn outline(standing: Standing, point: Vec2) -> F32 {
  folded = vec2(abs(point.x), point.y)
  match standing {
    :fledged => taper(folded, vec2(0, 0.45), 0.3, vec2(0.9, -0.45), 0.2)
    :too_far_behind => taper(point.map(abs), Vec2.zero(), 0.22, vec2(0.68, 0.68), 0.22)
    :watered => point.length() - 0.62
    :short => max(folded.dot(vec2(0.866, -0.5)), point.y) - 0.54
  }
}
