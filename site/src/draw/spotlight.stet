// Picks out the father who's being followed, with a disk under him and dots along his route.
import gpu
import graphics { RenderPass }
import shading { Quad, Rgba, Vec2, mix, srgb }
import ../sim/bird { Bird }
import ./light { Light }

const rim_color = srgb(0xffffff)
const disk_color = srgb(0x200810)
const rim_width = 1.0

// A mark that's no wider than its rim is a plain dot.
data Mark { at: Vec2, radius: F32 }

pub fn draw(edit pass: RenderPass, bird: Bird, between: F32, light: Light) {
  dots = if bird.activity is :resting { 0 } else { bird.route.ticks() }
  var marks =
    List.filled_by(dots, k => Mark { at: bird.route.point(F32(k) / F32(dots)), radius: 0.8 })
  marks.push(Mark { at: bird.route.nest, radius: 6 })
  marks.push(Mark { at: bird.position(between), radius: 12 })
  pass.draw_quads(
    gpu.Buffer.of(marks),
    :alpha,
    mark => Quad.square(mark.at, mark.radius + light.pixel),
    (pixel, mark) => mark.color_at(pixel.position_2d(), light),
  )
}

fn Mark.color_at(self, at: Vec2, light: Light) -> Rgba {
  edge = (at - @at).length() - @radius
  inside = light.cover(edge + rim_width)
  rim_color.mix(disk_color, inside).with_alpha(light.cover(edge) * mix(1, 0.55, inside))
}
