// The desert's size, and where things go in it. Places are measured from its middle, with y running
// south.
import math { tau }
import random { Rng }
import shading { Vec2, clamp, direction, noise, smoothstep, sqrt, vec2 }

const area = 1_200_000.0

pub data Land { size: Vec2 }

// The desert takes the window's shape, within reason, and always has the same area.
pub fn Land.new(aspect: F32) -> Land {
  width = sqrt(area * clamp(aspect, 0.45, 2.4))
  Land { size: vec2(width, area / width) }
}

// The nearest place that's in the desert.
pub fn Land.confine(self, place: Vec2) -> Vec2 { place.max(@size / -2).min(@size / 2) }

pub fn Land.random_place(self, edit rng: Rng) -> Vec2 {
  (x, y) = rng.float32_pair()
  (vec2(x, y) - 0.5) * @size
}

// Nests come in loose colonies, with barer ground between them.
pub fn Land.nest_site(self, edit rng: Rng) -> Vec2 {
  loop {
    place = @random_place(edit rng)
    cover = 0.12 + smoothstep(0.35, 0.7, noise(place / 120 + 31.7))
    margin = smoothstep(0.5, 0.44, (place / @size).max_abs_component())
    if rng.chance(min(cover * margin, 1)) { return place }
  }
}

// Three places for the first pools, spread round the middle.
pub fn Land.first_pool_sites(self) -> List<Vec2> {
  List.filled_by(3, k => direction(F32(k) * tau / 3 + 0.75) * @size * vec2(0.27, 0.25))
}

test "a tall desert is as large as a wide one, and has its nests inside it" {
  var rng = random.new(1)
  for aspect in [F32(0.01), 0.5, 1.6, 90] {
    land = Land(aspect)
    expect (land.size.x * land.size.y - 1_200_000).abs() < 1
    expect List
      .filled_by(200, _ => land.nest_site(edit rng))
      .all(nest => land.confine(nest) == nest)
  }
}
