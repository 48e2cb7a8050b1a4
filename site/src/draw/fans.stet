// The fans: a thread for each recent flight, in its pool's color. A scout's thread is dashed.
// They're drawn afresh on each frame, so they stay sharp however near the camera is.
import gpu
import graphics { Frame, RenderPass, Texture }
import shading {
  Camera2d, Rgb, Rgba, Vec2, abs, exp, fract, mix, smoothstep, sqrt, step, transparent, white,
}
import ../sim/desert { Desert, kept_flights }
import ../sim/route { Route }
import ../waterholes
import ./light { Light }

const segments = 14

// Only the part of the route from the nest to `flown` is drawn.
data Thread { route: Route, flown: F32, tint: Rgb, strength: F32, is_dashed: Bool }

// `across` runs from -1 to 1 over a thread's width, and `dashes` counts them from the nest.
data Corner { across: F32, dashes: F32, color: Rgba }

// Adds up the threads. Each pixel's alpha is how much thread lies over it.
pub fn trace(
  edit frame: Frame,
  desert: Desert,
  between: F32,
  view: Camera2d,
  light: Light,
) -> Texture {
  threads = gpu.Buffer.of(threads_of(desert, between))
  half_width = max(light.pixel, 0.8 * sqrt(light.pixel))
  frame.render_to_texture(frame.width, frame.height, transparent, (edit pass) => {
    pass.draw(
      :triangle_strip,
      2 * (segments + 1),
      threads.size,
      :sum,
      (number, index) => {
        (at, corner) = threads.items()[index].corner(number, half_width)
        (view.project(at), corner)
      },
      (_, corner, _) => corner.color * ((1 - abs(corner.across)) * step(fract(corner.dashes), 0.4)),
    )
  })
}

// However many threads cross a pixel, it only nears a paler shade of their average color.
pub fn draw(edit pass: RenderPass, traced: Texture, opacity: F32, light: Light) {
  pass.fill_with_alpha(:alpha, pixel => {
    sum = pixel.sample(traced, pixel.uv)
    tint = (sum.rgb() / max(sum.a, 0.0001)).mix(white, 0.3 * smoothstep(0.1, 1.4, sum.a))
    tint.with_alpha(0.88 * opacity * (1 - exp(-sum.a * mix(1, 1.25, light.night))))
  })
}

// A thread fades as newer flights push it out, so the morning's map stays up all night.
fn threads_of(desert: Desert, between: F32) -> List<Thread> {
  List.filled_by(desert.flights.size, index => {
    flight = desert.flights[index]
    freshness = 1 - F32(desert.flights.size - index) / F32(kept_flights)
    Thread {
      route: flight.route,
      flown: flight.route.progress(F32(desert.tick - flight.started - 1) + between),
      tint: waterholes.tints[flight.pool],
      strength: smoothstep(0, 0.8, freshness) * 0.17,
      is_dashed: flight.is_scouting,
    }
  })
}

// The corners of a strip zigzag along the thread, from one edge to the other.
fn Thread.corner(self, number: Size, half_width: F32) -> (Vec2, Corner) {
  along = F32(number / 2) / F32(segments) * @flown
  across = F32(number % 2) * 2 - 1
  at = @route.point(along)
  sideways = (@route.point(along + 0.01) - at).normalize_or_zero().perpendicular()

  // Threads thin out as they crowd together at the pool, or they'd hide the birds there.
  clearing = smoothstep(-12, 70, (at - @route.landing).length())
  dashes = if @is_dashed { (at - @route.nest).length() / 8 } else { 0 }
  corner = Corner { across, dashes, color: @tint.opaque() * (@strength * clearing) }
  (at + sideways * (across * half_width), corner)
}
