// The fathers, seen from above. A wet one has a bright breast, and a scout has a ring round him.
import gpu
import graphics { RenderPass }
import shading {
  Quad, Rgb, Rgba, Vec2, abs, exp, mix, noise, sin, smoothstep, sqrt, srgb, vec2, white,
}
import ../rules/father { Father }
import ../rules/memory { full_load }
import ../sim/bird { Bird }
import ../sim/desert { Desert }
import ./light { Light }
import ./shapes { taper }

const back_color = srgb(0xf2d7a4)
const head_color = srgb(0xffd98a)
const quill_color = srgb(0x2e1c16)
pub const water_color = srgb(0x5cf0ff)

// A bird's shape is measured in half-lengths, with x toward his beak. His quad reaches this far.
const reach = 2.2

// `height` and `wetness` run from 0 to 1, and `wingbeat` from -1 to 1.
data Grouse { at: Vec2, facing: Vec2, height: F32, wingbeat: F32, wetness: F32, is_scout: Bool }

// Those on the ground come first, so that the others fly over them.
fn flock(desert: Desert, between: F32, light: Light) -> gpu.Buffer<Grouse> {
  var grounded = List<Grouse>(), flying = List<Grouse>()
  for bird in desert.birds {
    grouse = Grouse.of(bird, desert.ledger.fathers[bird.id], between, light)
    if grouse.height > 0 { flying.push(grouse) } else { grounded.push(grouse) }
  }

  gpu.Buffer.of(grounded + flying)
}

fn Grouse.of(bird: Bird, father: Father, between: F32, light: Light) -> Grouse {
  // A soaking father rocks from side to side, to work the water into his feathers.
  rocking = if bird.activity is :soaking { 0.2 * sin(light.seconds * 9 + F32(bird.id)) } else { 0 }
  Grouse {
    at: bird.position(between),
    facing: bird.facing + bird.facing.perpendicular() * rocking,
    height: bird.height(between),
    wingbeat: sin(light.seconds * 30 + F32(bird.id)),
    wetness: F32(father.carried()) / F32(full_load),
    is_scout: father.trip?.is_scouting == true,
  }
}

pub fn draw(edit pass: RenderPass, desert: Desert, between: F32, light: Light) {
  birds = flock(desert, between, light)
  pass.draw_quads(
    birds,
    :multiply,
    bird => bird.quad(light.shadow * (0.7 + 6 * bird.height)),
    (pixel, bird) => {
      darkness = bird.cover(bird.outline(point_at(pixel.uv)), light) * (1 - 0.3 * bird.height)
      light.shadow_tint(darkness)
    },
  )
  pass.draw_quads(
    birds,
    :premultiplied,
    bird => bird.quad(Vec2.zero()),
    (pixel, bird) => bird.color_at(point_at(pixel.uv), light),
  )
}

// He's the same on both sides, so y is never negative.
fn point_at(uv: Vec2) -> Vec2 { vec2(uv.x * 2 - 1, abs(uv.y * 2 - 1)) * reach }

fn Grouse.half_length(self) -> F32 { mix(2.7, 3.9, @height) }

fn Grouse.quad(self, offset: Vec2) -> Quad {
  across = @facing * (@half_length() * reach)
  Quad { center: @at + offset, across, down: across.perpendicular() }
}

fn Grouse.cover(self, distance: F32, light: Light) -> F32 { light.cover(distance * @half_length()) }

fn Grouse.outline(self, point: Vec2) -> F32 {
  body = taper(point, vec2(0.2, 0), mix(0.42, 0.32, @height), vec2(-0.6, 0), 0.14)
  head = taper(point, vec2(0.72, 0), 0.2, vec2(1, 0), 0.03)
  tail = taper(point, vec2(-0.6, 0), 0.13, vec2(-1.3, 0), 0.02)

  // His wings fold along his back as he lands.
  spread = smoothstep(0, 0.15, @height)
  wrist = vec2(0, 0.2).mix(vec2(0.3, 0.55 + 0.12 * @wingbeat), spread)
  tip = vec2(-0.85, 0.14).mix(vec2(-0.35 + 0.2 * @wingbeat, 1.45 + 0.4 * @wingbeat), spread)
  wing = min(taper(point, vec2(0.1, 0), 0.3, wrist, 0.24), taper(point, wrist, 0.24, tip, 0.02))
  min(min(body, head), min(tail, wing))
}

fn Grouse.plumage(self, point: Vec2) -> Rgb {
  mottled = back_color * (0.55 + 0.6 * noise(point * vec2(7, 9)))
  quills = smoothstep(0.85, 1.35, point.y) + smoothstep(-0.6, -1.1, point.x)
  collar = smoothstep(0.08, 0.03, abs(point.x - 0.5)) * smoothstep(0.4, 0.3, point.y)
  mottled
    .mix(head_color, smoothstep(0.45, 0.6, point.x))
    .mix(quill_color, min(quills + collar, 0.92))
}

fn Grouse.color_at(self, point: Vec2, light: Light) -> Rgba {
  from_breast = (point - vec2(0.05, 0)).length()
  soaked = @cover(from_breast - 0.46 * sqrt(@wetness), light) * smoothstep(0, 0.1, @wetness)
  edge = @outline(point)
  feathers =
    light.shade(@plumage(point) * mix(0.45, 1, smoothstep(0, -0.12, edge))).mix(water_color, soaked)
  glow = water_color.opaque() * (0.4 * @wetness * exp(-2.2 * from_breast * from_breast))
  ring = if @is_scout { 0.36 * @cover(abs(from_breast - 1.85) - 0.02, light) } else { 0 }
  (glow + white.opaque() * ring).mix(feathers.opaque(), @cover(edge, light))
}
