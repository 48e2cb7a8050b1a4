// What a touch does to the desert, and the buttons that choose that.
import icons { Icon }
import shading { Vec2, vec2 }
import extra/gestures
import widgets/toasts
import ../world
import ./button_watch
import ./pinch

pub table Tool | label: Str | hint: Str {
  pool         | "Pool"     | "Tap the sand to open a pool, or tap a pool to refill it."
  falcon       | "Falcon"   | "Tap or drag to steer the falcon over a shore."
  follow       | "Follow"   | "Tap a father to follow him. Scroll or pinch to zoom."
}

var tool = Tool.pool
var pointers = gestures.Pointers.new()

// Whether the press that's under way landed where a button had just been.
var is_stray = false

pub fn choose(chosen: Tool) { @tool = chosen }

fn place_under(event: PointerEvent) -> Vec2 {
  world.camera.place_under(vec2(F32(event.x), F32(event.y)))
}

// A mouse's other buttons are left to the browser.
pub fn press(event: PointerEvent) {
  if event.button != 0 { return }

  @pointers.press(event)
  pinch.notice_fingers_on_sand(@pointers.count())
  @is_stray = button_watch.is_where_button_was(event)
}

// One finger steers the falcon while she's chosen. Otherwise a drag or a pinch moves the camera.
pub fn move(event: PointerEvent) {
  motion = @pointers.move(event) else return
  if @tool is :falcon and motion.pointer_count == 1 {
    use_at(place_under(event))
  } else {
    world.move_camera(motion)
  }
}

pub fn lift(event: PointerEvent) {
  if @pointers.lift(event) { use_at(place_under(event)) }
}

pub fn cancel(event: PointerEvent) { @pointers.cancel(event) }

// A press that may not have been meant for the desert can still move the camera, but no tool works.
fn use_at(place: Vec2) {
  if @is_stray or pinch.has_had_two_fingers { return }

  match @tool {
    :pool => spend_shower(place)
    :falcon => world.steer_falcon(place)
    :follow => world.follow_nearest(place)
  }
}

// Opens a pool or refills one, or else tells the viewer why not.
pub fn spend_shower(place: Vec2) {
  match world.spend_shower(place) {
    :spent | :already_raining => {}
    :none_left => toasts.show("You have no showers left. The next comes at dawn.")
    :no_room =>
      toasts.show("There's no room for another pool. Refill one, or wait for one to dry up.")
  }
}

pub view Hint() {
  <p class="hint glass">{@tool.hint}</p>
}

pub view Buttons() {
  <div class="segmented" role="group" aria-label="What a touch does">
    for choice in Tool.all {
      <button class="named" aria-pressed={@tool == choice} on.click={choose(choice)}>
        match choice {
          :pool => <Icon name={icons.droplet}/>
          :falcon => <Icon name={icons.bird}/>
          :follow => <Icon name={icons.binoculars}/>
        }
        {choice.label}
        if choice is :pool {
          <span class="showers">
            {world.census.showers}
            <span class="sr-only">
              if world.census.showers == 1 { " shower" } else { " showers" }
            </span>
          </span>
        }
      </button>
    }
  </div>
}
