// Keeps track of where the browser has put the page's buttons, and of the room that's left for
// labels.
import browser
import ../area { Area }
import ../footprints { Footprints }
import ../labels { Sheet }

var footprints = Footprints()

// This is none until the heading and the controls have been drawn.
pub var sheet: Sheet? = none

// Whether `sheet` was measured with the legend showing.
var has_legend = false

// In rems, this holds a label's longest figures, as style.css sizes them.
const label_size = (9.5, 2.25)

// A button can come and go between two frames, and can also move without the markup changing.
task keep_watch {
  MutationObserver(_ => look()).observe(document.document_element, child_list: true, subtree: true)
  loop {
    _ = await Window.next_frame()
    look()
  }
}

fn look() {
  find_buttons()
  measure_sheet()
}

fn find_buttons() {
  buttons = document.query_selector_all("button").map(button => {
    // A panel that has been scrolled hides some of its button.
    area_of(button).within(area_of(button.closest("dialog, .father") else button))
  })

  @footprints.look(buttons, window.performance.now().to_int_clamped())
}

fn measure_sheet() {
  controls = document.query_selector(".controls") else return
  heading = document.query_selector_all(".heading > *")
  var top = heading.map(part => area_of(part).bottom).max() else return
  (width, height) = Window.size()
  whole = Area { left: 0, top: 0, right: width, bottom: height }

  // A long figure can wrap the heading. Labels that have made way for that don't hop back.
  had_legend = replace(edit @has_legend, document.query_selector(".legend") is not none)
  if @sheet is some(last) and last.window == whole and had_legend == @has_legend {
    top = max(top, last.room.top)
  }

  rem = window.get_computed_style(document.document_element).font_size
      .strip_suffix("px")
      ?.to_float()
    else panic("a computed font size is in pixels")
  @sheet = Sheet {
    window: whole,
    room: Area { ..whole, top, bottom: area_of(controls).top },
    label_width: (label_size.0 * rem).ceil().to_int_clamped(),
    label_height: (label_size.1 * rem).ceil().to_int_clamped(),
  }
}

// A press on any part of a pixel counts as being on the element.
fn area_of(element: browser.Element) -> Area {
  box = element.get_bounding_client_rect()
  Area {
    left: box.left.floor().to_int_clamped(),
    top: box.top.floor().to_int_clamped(),
    right: box.right.ceil().to_int_clamped(),
    bottom: box.bottom.ceil().to_int_clamped(),
  }
}

pub fn is_where_button_was(press: PointerEvent) -> Bool {
  (x, y) = (press.client_x.to_int_clamped(), press.client_y.to_int_clamped())
  @footprints.cover(x, y, press.time_stamp.to_int_clamped())
}
