// Each pool's name, and the pale color of its fan.
import shading { Rgb, srgb }
import ./rules/memory { PoolId, max_pools }

pub table Waterhole | label: Str     | hex: u32 {
  bone              | "Bone Pan"     | 0xfff0d8
  sky               | "Sky Mirror"   | 0xa4d8ff
  honey             | "Honey Well"   | 0xffd970
  sage              | "Sage Spring"  | 0xb4f0a8
  lilac             | "Lilac Hollow" | 0xc8b4ff
  jade              | "Jade Seep"    | 0x80f0dc
  rose              | "Rose Basin"   | 0xffb0d0
  lime              | "Lime Wash"    | 0xe4f488
  slate             | "Slate Tank"   | 0x9cb0ff
}

pub fn Waterhole.of(pool: PoolId) -> Waterhole { Waterhole.all[pool] }

pub const tints: List<Rgb> = Waterhole.all.map(waterhole => srgb(waterhole.hex))

expect Waterhole.all.size == max_pools
