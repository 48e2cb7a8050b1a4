// The sun and the moon, which color everything else.
import math { pi }
import shading { Rgb, Rgba, Vec2, direction, gray, mix, rgb, saturate, sin, smoothstep }
import ../sim/day { ticks_per_day, ticks_per_second }

// `shadow` is where the top of something 1 high casts its shadow, and `night` runs from 0 to 1.
// `seconds` is for ripples and wingbeats, and starts again each day so that an F32 can hold it.
// `pixel` is the width of one of the screen's pixels, in the desert's units.
pub data Light {
  direct: Rgb,
  ambient: Rgb,
  sky: Rgb,
  shadow: Vec2,
  night: F32,
  seconds: F32,
  pixel: F32,
}

// `between` is how far the clock has gone toward the next tick, from 0 to 1.
pub fn Light.new(tick: Int, between: F32, pixel: F32) -> Light {
  ticks_today = F32(tick % ticks_per_day) + between
  phase = ticks_today / F32(ticks_per_day)
  high = smoothstep(0.05, 0.36, phase) * smoothstep(0.82, 0.72, phase)
  night = max(smoothstep(0.81, 0.89, phase), smoothstep(0.055, 0, phase))

  // The sun lingers in the east for the long morning. The moon takes the shadows back again.
  arc = mix(phase * 0.48, 1, smoothstep(0.62, 0.84, phase)) * smoothstep(1, 0.87, phase)
  length = mix(2.4, 0.9, saturate(sin(arc * pi)))
  Light {
    direct: rgb(0.85, 0.5, 0.3).mix(rgb(0.82, 0.8, 0.66), high).mix(rgb(0.09, 0.13, 0.33), night),
    ambient: rgb(0.2, 0.2, 0.46).mix(rgb(0.3, 0.29, 0.42), high).mix(rgb(0.04, 0.05, 0.2), night),
    sky: rgb(0.9, 0.42, 0.36).mix(rgb(0.3, 0.62, 0.85), high).mix(rgb(0.1, 0.35, 0.9), night),
    shadow: direction(mix(0.3, pi - 0.3, arc)) * -length,
    night,
    seconds: ticks_today / F32(ticks_per_second),
    pixel,
  }
}

// How a surface looks when it gets `sun` times as much direct light as level ground does.
pub fn Light.shade(self, color: Rgb, sun: F32 = 1) -> Rgb {
  // Moonlight washes colors out. Without that, red sand would have no blue to give back.
  color.mix(gray((color.r + color.g + color.b) / 3), @night * 0.75) * (@ambient + @direct * sun)
}

// What a shadow multiplies level ground by. `darkness` runs from 0 to 1.
pub fn Light.shadow_tint(self, darkness: F32) -> Rgba {
  ((@ambient + @direct * (1 - 0.8 * darkness)) / (@ambient + @direct)).opaque()
}

// How much of a pixel a shape covers, when the pixel is `distance` outside its edge.
pub fn Light.cover(self, distance: F32) -> F32 { saturate(0.5 - distance / @pixel) }

test "shadows point west in the morning and east at dusk" {
  expect Light(200, 0, 1).shadow.x < -1 and Light(1300, 0, 1).shadow.x > 1
}

test "the light never jumps, even from one day to the next" {
  for tick in 0..ticks_per_day {
    (now, next) = (Light(tick, 0, 1), Light(tick + 1, 0, 1))
    expect (now.direct.r - next.direct.r).abs() < 0.02 and (now.shadow - next.shadow).length() < 0.1
  }
}
