// The falcon, seen from above, and the circle in which she scares birds.
import gpu
import graphics { RenderPass }
import shading { Quad, Rgb, Rgba, Vec2, abs, mix, sin, smoothstep, srgb, vec2 }
import ../sim/falcon { Falcon, scare_radius }
import ./light { Light }
import ./shapes { taper }

const slate_color = srgb(0x56647c)
const dark_color = srgb(0x141620)
const crown_color = srgb(0xd08848)
const rim_color = srgb(0xfff0dc)

// Her shape is measured in half-lengths, with x toward her beak. Her quad reaches this far.
const reach = 2.3

// `stoop` runs from 0 as she circles to 1 as she dives, with her wings swept back.
data Pose { at: Vec2, facing: Vec2, height: F32, stoop: F32, wingbeat: F32 }

pub fn draw(edit pass: RenderPass, falcon: Falcon, between: F32, light: Light) {
  poses = gpu.Buffer.of([Pose.of(falcon, between, light.seconds)])
  pass.draw_quads(
    poses,
    :alpha,
    pose => Quad.square(pose.at, scare_radius + 3),
    (pixel, pose) => pose.menace_at(pixel.position_2d(), light),
  )
  pass.draw_quads(
    poses,
    :multiply,
    pose => pose.quad(light.shadow * (2 + 14 * pose.height)),
    (pixel, pose) => light.shadow_tint(light.cover(pose.outline(point_at(pixel.uv)))),
  )
  pass.draw_quads(
    poses,
    :alpha,
    pose => pose.quad(Vec2.zero()),
    (pixel, pose) => pose.color_at(point_at(pixel.uv), light),
  )
}

fn Pose.of(falcon: Falcon, between: F32, seconds: F32) -> Pose {
  Pose {
    at: falcon.was_at.mix(falcon.at, between),
    facing: falcon.facing,
    height: falcon.height,
    stoop: smoothstep(6, 14, (falcon.at - falcon.was_at).length()),
    // She beats her wings in bursts, and glides between them.
    wingbeat: sin(seconds * 17) * smoothstep(-0.2, 0.4, sin(seconds * 2.2)),
  }
}

// She's the same on both sides, so y is never negative.
fn point_at(uv: Vec2) -> Vec2 { vec2(uv.x * 2 - 1, abs(uv.y * 2 - 1)) * reach }

fn Pose.half_length(self) -> F32 { mix(10, 16, @height) }

fn Pose.quad(self, offset: Vec2) -> Quad {
  across = @facing * (@half_length() * reach)
  Quad { center: @at + offset, across, down: across.perpendicular() }
}

// How far the point is outside her, in the desert's units.
fn Pose.outline(self, point: Vec2) -> F32 {
  body = taper(point, vec2(0.3, 0), 0.26, vec2(-0.5, 0), 0.12)
  head = taper(point, vec2(0.66, 0), 0.19, vec2(0.92, 0), 0.03)
  tail = taper(point, vec2(-0.4, 0), 0.1, vec2(-1.05, 0.1 * @height * (1 - @stoop)), 0.14)

  spread = @height * (1 - 0.45 * @stoop)
  wrist = vec2(0.15, 0.14).mix(vec2(0.36, 0.8 + 0.1 * @wingbeat), spread)
  tip = vec2(-1, 0.16).mix(vec2(-0.32 + 0.15 * @wingbeat, 1.85 + 0.25 * @wingbeat), spread)
  wing = min(taper(point, vec2(0.08, 0), 0.32, wrist, 0.25), taper(point, wrist, 0.25, tip, 0.02))
  min(min(body, head), min(tail, wing)) * @half_length()
}

// A pale rim makes her stand out, by day or by night.
fn Pose.color_at(self, point: Vec2, light: Light) -> Rgba {
  edge = @outline(point)
  light.shade(rim_color.mix(plumage(point), light.cover(edge))).with_alpha(light.cover(edge - 0.4))
}

fn plumage(point: Vec2) -> Rgb {
  quills = sin(point.y * 30 + point.x * point.y * 16) * smoothstep(0.22, 0.32, point.y)
  tail_bars = sin(point.x * 36) * smoothstep(-0.4, -0.5, point.x)
  slate_color
    .mix(dark_color, 0.3 + 0.25 * (quills + tail_bars))
    .mix(dark_color, smoothstep(0.8, 1.6, point.y))
    .mix(crown_color, smoothstep(0.17, 0.11, (point - vec2(0.64, 0)).length()))
}

fn Pose.menace_at(self, at: Vec2, light: Light) -> Rgba {
  distance = (at - @at).length()
  gloom = (0.12 + 0.4 * smoothstep(scare_radius - 14, scare_radius + 4, distance))
    * light.cover(distance - scare_radius)
  dark_color.with_alpha(gloom * smoothstep(0.4, 0.9, @height))
}
