// Shapes and patterns that the shaders share.
import shading { Vec2, floor, fract, mix, noise, saturate, vec2 }

// How far a point is outside a circle, which is negative inside it.
pub fn circle(point: Vec2, center: Vec2, radius: F32) -> F32 { (point - center).length() - radius }

// The same for a stroke with round ends, whose radius changes from one end to the other.
pub fn taper(point: Vec2, from: Vec2, from_radius: F32, to: Vec2, to_radius: F32) -> F32 {
  along = saturate((point - from).dot(to - from) / (to - from).length_squared())
  circle(point, from.mix(to, along), mix(from_radius, to_radius, along))
}

// The plane is divided among scattered seeds, about 1 apart. `distance` is to the nearest seed, and
// `margin` falls to 0 where two cells meet. `chance` is from 0 to 1, and is the same all over a
// cell.
pub data Cell { distance: F32, margin: F32, chance: F32 }

pub fn Cell.around(point: Vec2) -> Cell {
  var nearest: F32 = 9, second: F32 = 9, chance: F32 = 0
  for k in 0..9 {
    corner = point.map(floor) + vec2(F32(k % 3) - 1, F32(k / 3) - 1)
    roll = noise(corner)
    distance = (corner + vec2(roll, fract(roll * 57)) - point).length()
    second = min(second, max(distance, nearest))
    if distance < nearest { (nearest, chance) = (distance, roll) }
  }

  Cell { distance: nearest, margin: second - nearest, chance }
}

expect taper(vec2(5, 4), Vec2.zero(), 3, shading.vec2(10, 0), 1) == 2
