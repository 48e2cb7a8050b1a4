// Red sand, in long dunes with ripples on them and stony flats between.
import shading { Rgb, Vec2, clamp, fract, mix, noise, sin, smoothstep, srgb, vec2 }
import ./light { Light }

const flat_color = srgb(0x7c2a1c)
const dune_color = srgb(0x9c3d20)
const stone_color = srgb(0x5a221c)

// The dunes lie across this direction.
const wind = vec2(-0.85, -0.53)
const dune_spacing = 125.0

// The crest comes this far along each dune, after a long, gentle climb.
const crest = 0.74

pub fn color_at(at: Vec2, light: Light) -> Rgb {
  meander = noise(at / 330 + 7.3) * 1.9 + noise(at / 105) * 0.42 + noise(at / 31) * 0.05
  across = at.dot(wind) / dune_spacing + meander
  size = smoothstep(0.2, 0.75, noise(at / 210 + 40))
  (height, slope) = dune_profile(fract(across), light.pixel / dune_spacing + 0.004)

  // Ripples and grains fade away before they get smaller than a pixel.
  patches = noise(at / 13)
  ripples = sin(across * 190 + patches * 7) * smoothstep(1.5, 0.3, light.pixel) * (0.25 + size)
  grain = (noise(at * 0.7) - 0.5) * 0.13
    + (noise(at * 3.1) - 0.5) * 0.16 * smoothstep(0.6, 0.15, light.pixel)
  stones =
    smoothstep(0.4, 0, size) * smoothstep(0.55, 0.95, noise(at * 0.4 + 9) * (0.6 + patches * 0.6))

  sand = flat_color.mix(dune_color, height * size).mix(stone_color, stones * 0.7) * (1 + grain)
  tilt = (slope * size * 0.17 + ripples * 0.04) * wind.dot(light.shadow)
  light.shade(sand, clamp(1 + tilt, 0.12, 1.5))
}

// The height and the slope at a point that's from 0 to 1 of the way across a dune. The crest is
// softened over `blur`.
fn dune_profile(across: F32, blur: F32) -> (F32, F32) {
  (climb, fall) = (across / crest, (1 - across) / (1 - crest))
  lee = smoothstep(crest - blur, crest + blur, across)
  (min(climb, fall).powi(2), mix(climb, fall * -2.4, lee))
}
