// The keys, Undo, and the buttons that set the pace.
import icons { Icon }
import shading { vec2 }
import widgets/shortcuts { Command }
import ../world
import ./tools

pub table Action | label: Str                               | keys: Str {
  north          | "Steer the falcon north"                 | "up"
  south          | "Steer the falcon south"                 | "down"
  west           | "Steer the falcon west"                  | "left"
  east           | "Steer the falcon east"                  | "right"
  spend_shower   | "Open a pool where she's circling"       | "o"
  undo           | "Take back your latest shower"           | "u"
  follow         | "Follow the father who's nearest to her" | "f"
  broods         | "Show or hide the map of broods"         | "b"
  zoom_in        | "Zoom in"                                | "z"
  zoom_out       | "Zoom out"                               | "x"
  look_north     | "Look north"                             | "shift+up"
  look_south     | "Look south"                             | "shift+down"
  look_west      | "Look west"                              | "shift+left"
  look_east      | "Look east"                              | "shift+right"
  pause          | "Pause"                                  | "p"
  hurry          | "Hurry"                                  | "h"
}

pub const all: List<Command<Action>> =
  Action.all.map(id => Command { id, label: id.label, keys: id.keys })

// One press of an arrow key moves the falcon's goal this far.
const nudge = 40.0

// With Shift, it moves the view by this many pixels.
const glance = 100.0

var listener = shortcuts.Listener()

pub fn press(event: KeyEvent) {
  if @listener.press(event, all) is some(action) { run(action) }
}

fn run(action: Action) {
  goal = world.desert.falcon.destination()
  match action {
    :north => world.steer_falcon(goal - vec2(0, nudge))
    :south => world.steer_falcon(goal + vec2(0, nudge))
    :west => world.steer_falcon(goal - vec2(nudge, 0))
    :east => world.steer_falcon(goal + vec2(nudge, 0))
    :spend_shower => tools.spend_shower(goal)
    :undo => world.take_back_shower()
    :follow => world.follow_nearest(goal)
    :broods => world.toggle_marks()
    :zoom_in => world.zoom(1.5)
    :zoom_out => world.zoom(1 / 1.5)
    :look_north => world.pan(vec2(0, -glance))
    :look_south => world.pan(vec2(0, glance))
    :look_west => world.pan(vec2(-glance, 0))
    :look_east => world.pan(vec2(glance, 0))
    :pause => world.toggle_pace(:paused)
    :hurry => world.toggle_pace(:hurried)
  }
}

pub view UndoButton() {
  if world.can_take_back {
    <button class="undo primary" on.click={run(:undo)}><Icon name={icons.undo_2}/>"Undo"</button>
  }
}

pub view PaceButtons() {
  <button
    class="ghost icon"
    aria-label="Pause"
    data-tip="Pause"
    aria-pressed={world.pace == :paused}
    on.click={run(:pause)}
  >
    <Icon name={icons.pause}/>
  </button>
  <button
    class="ghost icon"
    aria-label="Hurry"
    data-tip="Hurry"
    aria-pressed={world.pace == :hurried}
    on.click={run(:hurry)}
  >
    <Icon name={icons.fast_forward}/>
  </button>
}
