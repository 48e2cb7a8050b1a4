// Helpers for the tests that open the page, and look at its picture.
import math { tau }
import shading { Vec2, direction, vec2 }
import test_tabs { BoundingBox, BrowserTab, TestColor, css, open_blank_tab, wait }
import ./sim/bird { Bird }
import ./sim/desert { Desert }
import ./sim/land { Land }

// A tab that has drawn its first frame, before the desert has moved on from its opening scene.
// A bird is only a few pixels long, so a test that looks at one asks for a sharper screen.
pub fn open_desert(
  pixel_ratio: F64 = 1.0,
  width: Int = 960,
  height: Int = 600,
  has_touch: Bool = false,
) -> BrowserTab {
  tab = open_blank_tab()
  if has_touch { tab.add_touch_screen() }
  tab.add_gpu()
  tab.resize(width, height, pixel_ratio)
  tab.visit("/")
  wait(20ms)
  tab.set_frame_rate(4)
  tab.set_gpu_drawing(false)
  tab
}

// The page always opens on this desert, so a test can find out from it where things should be.
pub fn opening_scene() -> Desert { Desert.opening_scene(Land(1.6)) }

// The birds whose nests have no other near them.
pub fn lone_birds(desert: Desert) -> List<Bird> {
  nests = desert.birds.map(bird => bird.route.nest)
  desert.birds.filter(bird => nests.count(nest => (nest - bird.route.nest).length() < 16) == 1)
}

// Drawing is slow in a test, so only the last frame is drawn.
pub fn let_pass(tab: BrowserTab, time: Duration) {
  wait(time - 250ms)
  tab.set_gpu_drawing(true)
  wait(250ms)
  tab.set_gpu_drawing(false)
}

// Lets a hurried page go on for at least this many ticks, at twenty to a frame.
pub fn hurry_through(tab: BrowserTab, ticks: Int) { let_pass(tab, 250ms * ticks.ceil_div(20)) }

// ## What the page shows

pub const pool_button = css(".segmented button:first-child")

pub fn showers_held(tab: BrowserTab) -> Text {
  [held] = tab.texts(css(".showers")) else panic("only the Pool button shows them")
  held
}

pub fn label_count(tab: BrowserTab) -> Int { tab.count(css(".pool-labels li")) }

pub fn label_texts(tab: BrowserTab) -> List<Text> { tab.texts(css(".pool-labels li")) }

pub fn label_boxes(tab: BrowserTab) -> List<BoundingBox> {
  tab.bounding_boxes(css(".pool-labels li"))
}

// Each box is wholly in a window of this size, and covers none of the others, nor an obstacle.
pub fn check_fit(boxes: [BoundingBox], size: (Int, Int), obstacles: [BoundingBox] = []) {
  for index, box in boxes {
    expect 0.0 <= box.x <= F64(size.0) - box.width and 0.0 <= box.y <= F64(size.1) - box.height
    expect not boxes[..index].any(other => other.overlaps(box))
    expect not obstacles.any(obstacle => obstacle.overlaps(box))
  }
}

// The same for all that a selector matches, which has to be this many.
pub fn check_parts_fit(tab: BrowserTab, selector: Str, count: Int, size: (Int, Int)) {
  boxes = tab.bounding_boxes(css(selector))
  expect boxes.size == count
  check_fit(boxes, size)
}

// Her tree is in the middle of the desert, so this suits any window that's looking there.
pub fn is_falcon_in_tree(tab: BrowserTab) -> Bool {
  (x, y) = middle_of(tab.bounding_box(css("canvas")))
  is_slate(tab.color_at(css("canvas"), x, y))
}

// ## Points of the window

// These three press whatever is at the point. A click and a drag use the mouse, and a touch a
// finger.
pub fn click_at(tab: BrowserTab, point: (F64, F64)) {
  tab.point_at(css("body"), point.0, point.1)
  tab.pointer_down()
  tab.pointer_up()
}

pub fn drag(tab: BrowserTab, from: (F64, F64), to: (F64, F64)) {
  tab.point_at(css("body"), from.0, from.1)
  tab.pointer_down()
  tab.point_at(css("body"), to.0, to.1)
  tab.pointer_up()
}

pub fn touch_at(tab: BrowserTab, point: (F64, F64)) {
  tab.finger_down(css("body"), point.0, point.1)
  tab.finger_up()
}

pub fn middle_of(box: BoundingBox) -> (F64, F64) {
  (box.x + box.width / 2.0, box.y + box.height / 2.0)
}

// ## Places in the desert

// These only suit the usual window, with the whole desert in view. The desert is 1386 by 866, so
// there one of its units is 0.693 pixels.
const window = vec2(960, 600)
const pixels_per_unit = 0.6928

pub fn pixel_of(place: Vec2) -> (F64, F64) {
  pixel = window / 2 + place * pixels_per_unit
  (F64(pixel.x), F64(pixel.y))
}

pub fn place_at(point: (F64, F64)) -> Vec2 {
  (vec2(F32(point.0), F32(point.1)) - window / 2) / pixels_per_unit
}

pub fn point_at(tab: BrowserTab, place: Vec2) {
  (x, y) = pixel_of(place)
  tab.point_at(css("canvas"), x, y)
}

pub fn click_place(tab: BrowserTab, place: Vec2) { click_at(tab, pixel_of(place)) }

pub fn color_of(tab: BrowserTab, place: Vec2) -> TestColor {
  (x, y) = pixel_of(place)
  tab.color_at(css("canvas"), x, y)
}

// The colors of twelve places in a ring.
pub fn ring(tab: BrowserTab, center: Vec2, radius: F32) -> List<TestColor> {
  List.filled_by(12, k => color_of(tab, center + direction(F32(k) * tau / 12) * radius))
}

// The sand has little green in it, so that tells how pale a ring is, from 0 to 255.
pub fn paleness(tab: BrowserTab, center: Vec2, radius: F32) -> Int {
  ring(tab, center, radius).sum(color => color.g) / 12
}

// A glint or a bird may hide any one place, so this looks at several.
pub fn shows_pool(tab: BrowserTab, center: Vec2) -> Bool {
  ring(tab, center, 14).count(is_water) >= 8
}

// She circles about 34 from her goal, and may be anywhere on that circle.
pub fn shows_falcon_circling(tab: BrowserTab, goal: Vec2) -> Bool {
  List.filled_by(36, k => color_of(tab, goal + direction(F32(k) * tau / 36) * 34)).any(is_slate)
}

// ## Colors

pub fn is_water(color: TestColor) -> Bool { color.b > color.r + 30 and color.g > color.r + 20 }

pub fn is_sand(color: TestColor) -> Bool { color.r > color.g + 40 and color.r > color.b + 40 }

pub fn is_slate(color: TestColor) -> Bool { color.r < 90 and color.r < color.b < 125 }

pub fn is_chick(color: TestColor) -> Bool {
  color.r > 205 and 125 < color.g < 190 and color.b < 115
}
