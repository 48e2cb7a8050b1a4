// Helpers for the tests that open the page, and look at its picture.
import math { tau }
import shading { Vec2, direction, vec2 }
import test_tabs { BoundingBox, BrowserTab, TestColor, css, open_blank_tab, wait }
import ./sim/bird { Bird }
import ./sim/desert { Desert }
import ./sim/land { Land }

// The desert is 1386 by 866, so in this window one of its units is 0.693 pixels.
const window = vec2(960, 600)
const pixels_per_unit = 0.6928

// A tab that has drawn its first frame, before the desert has moved on from its opening scene.
// A bird is only a few pixels long, so a test that looks at one asks for a sharper screen.
// The helpers below only suit a window of the usual size.
pub fn open_desert(
  pixel_ratio: F64 = 1.0,
  width: Int = 960,
  height: Int = 600,
  has_touch: Bool = false,
) -> BrowserTab {
  tab = open_blank_tab()
  if has_touch { tab.add_touch_screen() }
  tab.add_gpu()
  tab.resize(width, height, pixel_ratio)
  tab.visit("/")
  wait(20ms)
  tab.set_frame_rate(4)
  tab.set_gpu_drawing(false)
  tab
}

// The page always opens on this desert, so a test can find out from it where things should be.
pub fn opening_scene() -> Desert { Desert.opening_scene(Land(1.6)) }

// Drawing is slow in a test, so only the last frame is drawn.
pub fn let_pass(tab: BrowserTab, time: Duration) {
  wait(time - 250ms)
  tab.set_gpu_drawing(true)
  wait(250ms)
  tab.set_gpu_drawing(false)
}

// Lets a hurried page go on for at least this many ticks, at twenty to a frame.
pub fn hurry_through(tab: BrowserTab, ticks: Int) { let_pass(tab, 250ms * ticks.ceil_div(20)) }

pub fn pixel_of(place: Vec2) -> (F64, F64) {
  pixel = window / 2 + place * pixels_per_unit
  (F64(pixel.x), F64(pixel.y))
}

pub fn place_at(point: (F64, F64)) -> Vec2 {
  (vec2(F32(point.0), F32(point.1)) - window / 2) / pixels_per_unit
}

pub fn color_of(tab: BrowserTab, place: Vec2) -> TestColor {
  (x, y) = pixel_of(place)
  tab.color_at(css("canvas"), x, y)
}

pub fn point_at(tab: BrowserTab, place: Vec2) {
  (x, y) = pixel_of(place)
  tab.point_at(css("canvas"), x, y)
}

pub fn tap(tab: BrowserTab, place: Vec2) {
  point_at(tab, place)
  tab.pointer_down()
  tab.pointer_up()
}

// These two take a point of the window, and press whatever is there.
pub fn click_at(tab: BrowserTab, point: (F64, F64)) {
  tab.point_at(css("body"), point.0, point.1)
  tab.pointer_down()
  tab.pointer_up()
}

pub fn touch_at(tab: BrowserTab, point: (F64, F64)) {
  tab.finger_down(css("body"), point.0, point.1)
  tab.finger_up()
}

pub fn middle_of(box: BoundingBox) -> (F64, F64) {
  (box.x + box.width / 2.0, box.y + box.height / 2.0)
}

// The colors of twelve places in a ring.
pub fn ring(tab: BrowserTab, center: Vec2, radius: F32) -> List<TestColor> {
  List.filled_by(12, k => color_of(tab, center + direction(F32(k) * tau / 12) * radius))
}

// The sand has little green in it, so that tells how pale a ring is, from 0 to 255.
pub fn paleness(tab: BrowserTab, center: Vec2, radius: F32) -> Int {
  ring(tab, center, radius).sum(color => color.g) / 12
}

// A glint or a bird may hide any one place, so this looks at several.
pub fn shows_pool(tab: BrowserTab, center: Vec2) -> Bool {
  ring(tab, center, 14).count(is_water) >= 8
}

pub fn is_water(color: TestColor) -> Bool { color.b > color.r + 30 and color.g > color.r + 20 }

pub fn is_sand(color: TestColor) -> Bool { color.r > color.g + 40 and color.r > color.b + 40 }

pub fn is_slate(color: TestColor) -> Bool { color.r < 90 and color.r < color.b < 125 }

// She circles about 34 from her goal, and may be anywhere on that circle.
pub fn shows_falcon_circling(tab: BrowserTab, goal: Vec2) -> Bool {
  List.filled_by(36, k => color_of(tab, goal + direction(F32(k) * tau / 36) * 34)).any(is_slate)
}

// Her tree is in the middle of the desert, so this suits any window that's looking there.
pub fn is_falcon_in_tree(tab: BrowserTab) -> Bool {
  (x, y) = middle_of(tab.bounding_box(css("canvas")))
  is_slate(tab.color_at(css("canvas"), x, y))
}

pub fn is_chick(color: TestColor) -> Bool {
  color.r > 205 and 125 < color.g < 190 and color.b < 115
}

// The birds whose nests have no other near them.
pub fn lone_birds(desert: Desert) -> List<Bird> {
  nests = desert.birds.map(bird => bird.route.nest)
  desert.birds.filter(bird => nests.count(nest => (nest - bird.route.nest).length() < 16) == 1)
}

pub const pool_button = css(".segmented button:first-child")
