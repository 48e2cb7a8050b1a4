// The button that shows the map of broods, and the map's legend.
import icons { Icon }
import ../draw/marks
import ../rules/season { Standing }
import ../world
import ./css_color { css_color }

table label_of(standing: Standing) -> Str {
  :fledged        => "Fledged"
  :too_far_behind => "Too far behind"
  :watered        => "Had 60 ml"
  :short          => "Still short"
}

pub view BroodsButton() {
  <button class="ghost named" aria-pressed={world.marks_broods} on.click={world.toggle_marks()}>
    <Icon name={icons.egg}/>
    "Broods"
  </button>
}

pub view Legend() {
  <dl class="legend glass" aria-label="How the broods are doing">
    for (standing, count) in world.census.standings key standing.name {
      <div>
        <dt>{label_of(standing)}</dt><dd><Mark standing={standing}/>{count.with_commas()}</dd>
      </div>
    }
  </dl>
}

pub view Mark(standing: Standing) {
  <svg
    class="mark"
    viewBox="-12 -12 24 24"
    aria-hidden="true"
    style.color="{css_color(marks.hex_of(standing))}"
  >
    match standing {
      :fledged => <path d="M-9 -4.5 0 4.5 9 -4.5"/>
      :too_far_behind => <path d="M-7 -7 7 7M-7 7 7 -7"/>
      :watered => <circle r="6.5"/>
      :short => <polygon points="0,-10 10,7 -10,7"/>
    }
  </svg>
}
