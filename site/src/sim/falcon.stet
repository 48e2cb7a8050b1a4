// The falcon. She circles wherever she's sent, and later goes back to her tree. She never catches
// anyone, but no sandgrouse will stay on a shore while she's over it.
import shading { Vec2, mix, smoothstep, vec2 }

pub const perch = Vec2.zero()

// Birds on the ground take fright when she's this near.
pub const scare_radius = 58.0

const circling_radius = 34.0
const circling_speed = 4.5
const top_speed = 15.0

// `height` is 0 on her perch, and 1 in full flight.
pub type Falcon {
  pub readonly at: Vec2 = perch,
  pub readonly was_at: Vec2 = perch,
  pub readonly facing: Vec2 = vec2(0.6, -0.8),
  pub readonly height: F32 = 0,
  velocity: Vec2 = Vec2.zero(),
  goal: Vec2 = perch,
  hunting_ticks: Int = 0,
}

pub fn Falcon.new() -> Falcon { Falcon {} }

pub fn Falcon.send(edit self, goal: Vec2, ticks: Int) { (@goal, @hunting_ticks) = (goal, ticks) }

pub fn Falcon.is_hunting(self) -> Bool { @hunting_ticks > 0 }

pub fn Falcon.destination(self) -> Vec2 {
  if @is_hunting() { @goal } else { perch }
}

pub fn Falcon.scares(self, place: Vec2) -> Bool {
  @height > 0.5 and (place - @at).length() < scare_radius
}

pub fn Falcon.step(edit self) {
  @hunting_ticks = max(@hunting_ticks - 1, 0)
  wanted = if @is_hunting() { @circling_velocity() } else { @homeward_velocity() }
  @velocity = @velocity.mix(wanted, 0.25)
  @was_at = @at
  @at += @velocity
  if @velocity.length() > 0.5 { @facing = @velocity.normalize_or_zero() }

  is_landing = not @is_hunting() and (perch - @at).length() < 15
  @height = mix(@height, if is_landing { 0 } else { 1 }, 0.2)
}

// From far off she flies straight at her goal, and as she nears it she bends into a circle.
fn Falcon.circling_velocity(self) -> Vec2 {
  distance = (@goal - @at).length()
  inward = (@goal - @at).normalize() else @facing
  course = inward * (2 * (distance / circling_radius - 0.8)) + inward.perpendicular()
  course.normalize_or_zero() * mix(circling_speed, top_speed, smoothstep(40, 200, distance))
}

fn Falcon.homeward_velocity(self) -> Vec2 {
  (perch - @at).normalize_or_zero() * min((perch - @at).length() * 0.08, circling_speed * 1.5)
}
