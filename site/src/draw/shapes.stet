// Each of these gives how far a point is outside a shape, which is negative inside it.
import shading { Vec2, mix, saturate }

pub fn circle(point: Vec2, center: Vec2, radius: F32) -> F32 { (point - center).length() - radius }

// A stroke with round ends, whose radius changes from one end to the other.
pub fn taper(point: Vec2, from: Vec2, from_radius: F32, to: Vec2, to_radius: F32) -> F32 {
  along = saturate((point - from).dot(to - from) / (to - from).length_squared())
  circle(point, from.mix(to, along), mix(from_radius, to_radius, along))
}

expect taper(shading.vec2(5, 4), Vec2.zero(), 3, shading.vec2(10, 0), 1) == 2
