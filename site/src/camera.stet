// Which part of the desert the window shows.
import shading { Camera2d, Vec2 }
import ./sim/land { Land }

// `window` is the window's size in CSS pixels.
pub type Camera { land: Land, window: Vec2 }

pub fn Camera.new(land: Land, window: Vec2) -> Camera { Camera { land, window } }

pub fn Camera.resize(edit self, window: Vec2) { @window = window }

// The width of one CSS pixel, in the desert's units.
fn Camera.pixel(self) -> F32 { (@land.size / @window).max_abs_component() }

pub fn Camera.view(self) -> Camera2d {
  size = @window * @pixel()
  Camera2d { top_left: size / -2, size }
}
