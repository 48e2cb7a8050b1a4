// Which part of the desert the window shows. A point is in the window, in CSS pixels from its top
// left corner, and a place is in the desert.
import shading { Camera2d, Vec2, clamp }
import ./sim/land { Land }

const closest_zoom = 9.0

// At a `zoom` of 1, the whole desert just fits the window.
pub type Camera { land: Land, pub readonly window: Vec2, center: Vec2 = Vec2.zero(), zoom: F32 = 1 }

pub fn Camera.new(land: Land, window: Vec2) -> Camera { Camera { land, window } }

pub fn Camera.resize(edit self, window: Vec2) { @window = window }

// The width of one CSS pixel, in the desert's units.
pub fn Camera.pixel(self) -> F32 { (@land.size / @window).max_abs_component() / @zoom }

pub fn Camera.view(self) -> Camera2d {
  Camera2d { top_left: @place_under(Vec2.zero()), size: @window * @pixel() }
}

pub fn Camera.place_under(self, point: Vec2) -> Vec2 { @center + (point - @window / 2) * @pixel() }

pub fn Camera.point_over(self, place: Vec2) -> Vec2 { @window / 2 + (place - @center) / @pixel() }

// Magnifies the desert by `scale`, and brings what was under the point `from` to the point `to`.
pub fn Camera.drag(edit self, from: Vec2, to: Vec2, scale: F32) {
  held = @place_under(from)
  @zoom = clamp(@zoom * scale, 1, closest_zoom)
  @look_at(@center + held - @place_under(to))
}

// Goes this share of the way to a place.
pub fn Camera.drift_toward(edit self, place: Vec2, share: F32) {
  @look_at(@center.mix(place, share))
}

// The camera stops short of a place if it would otherwise leave the desert.
fn Camera.look_at(edit self, place: Vec2) {
  reach = @land.size * (0.5 - 0.5 / @zoom)
  @center = place.max(reach * -1).min(reach)
}
