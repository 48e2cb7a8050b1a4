// The page's state: the desert, the camera, and the clock that drives them.
import browser
import graphics
import shading { Vec2, vec2 }
import extra/gestures { Motion }
import ./camera { Camera }
import ./census { Census }
import ./draw/scene
import ./sim/bird
import ./sim/day { ticks_per_second }
import ./sim/desert { Desert, ShowerOutcome }
import ./sim/land { Land }
import ./story { Story }

// A hidden tab gets no frames, and the desert doesn't make up for a gap that's longer than this.
const longest_frame_seconds = 0.25

// Figures that changed at every tick would be hard to read.
const ticks_per_census = 5

const most_pixels = 3_000_000

pub table Pace | rate: F64 {
  paused       | 0.0
  steady       | 1.0
  hurried      | 4.0
}

pub var pace = Pace.steady
pub var desert = Desert.opening_scene(Land(window_size().x / window_size().y))
pub var camera = Camera(@desert.land, window_size())
pub var census = Census.of(@desert)
pub var marks_broods = false

var followed: Size? = none
pub live followed_story = @followed.map(id => Story.of(@desert, id))

// The camera keeps up with the father who's followed, until the viewer moves it away.
var is_tracking = false

// How far the clock has gone toward the next tick, from 0 to 1.
var between = 0.0

fn window_size() -> Vec2 {
  (width, height) = Window.size()
  vec2(F32(max(width, 1)), F32(max(height, 1)))
}

// ## What the viewer can do

pub fn spend_shower(place: Vec2) -> ShowerOutcome {
  outcome = @desert.spend_shower(place)
  @census = Census.of(@desert)
  outcome
}

pub live can_take_back = @desert.cloud is not none

pub fn take_back_shower() {
  @desert.take_back_shower()
  @census = Census.of(@desert)
}

pub fn steer_falcon(place: Vec2) { @desert.steer_falcon(place) }

pub fn follow_nearest(place: Vec2) {
  @followed = bird.nearest(@desert.birds, place, F32(@between))
  @is_tracking = true
}

pub fn stop_following() { @followed = none }

pub fn move_camera(motion: Motion) {
  if motion.pointer_count == 1 { @is_tracking = false }
  to = vec2(F32(motion.x), F32(motion.y))
  @camera.drag(to - vec2(F32(motion.dx), F32(motion.dy)), to, F32(motion.scale))
}

pub fn pan(pixels: Vec2) {
  @is_tracking = false
  @camera.drag(pixels, Vec2.zero(), 1)
}

pub fn zoom(scale: F32) { @camera.drag(window_size() / 2, window_size() / 2, scale) }

pub fn toggle_pace(chosen: Pace) {
  @pace = if @pace == chosen { :steady } else { chosen }
}

pub fn toggle_marks() { @marks_broods = not @marks_broods }

// ## Each frame

pub fn advance(seconds: F64) {
  @camera.resize(window_size())
  @between += min(seconds, longest_frame_seconds) * @pace.rate * F64(ticks_per_second)
  while @between >= 1.0 {
    @desert.step()
    if @desert.tick % ticks_per_census == 0 { @census = Census.of(@desert) }
    @between -= 1.0
  }

  if @is_tracking and @followed is some(id) {
    @camera.drift_toward(@desert.birds[id].position(F32(@between)), F32(min(seconds * 4.0, 1.0)))
  }
}

pub fn draw(canvas: HTMLCanvasElement) {
  graphics.resize_to_display(canvas, most_pixels)
  scene.draw(canvas, @desert, F32(@between), @camera, @followed, @marks_broods)
}
