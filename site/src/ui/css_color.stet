// A color that the shaders use too, for a view's style.
import colors { Color }

// `hex` is written as 0xrrggbb.
pub fn css_color(hex: u32) -> Color {
  colors.rgb(u8.wrap(hex >> 16), u8.wrap(hex >> 8), u8.wrap(hex))
}

expect "{css_color(0xa4d8ff)}" == "#a4d8ff"
