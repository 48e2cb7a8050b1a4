// Measures the room that the heading and the controls leave for the pools' labels.
import browser
import ../area { Area }
import ../labels { Sheet }
import ./bounds { area_of }

// In rems, this holds a label's longest figures, as style.css sizes them.
const label_size = (9.5, 2.25)

// How far down the heading reaches, in this window, with or without the legend.
data HeadingReach { window: Area, has_legend: Bool, bottom: Int }

// This is none until the heading and the controls have been drawn.
pub var sheet: Sheet? = none

var farthest_reach: HeadingReach? = none

// A long figure can wrap the heading for a while, and labels that have made way for it shouldn't
// hop back. So this keeps the farther of the two, unless the window or the legend has changed.
fn HeadingReach.or_farther(self, earlier: HeadingReach?) -> HeadingReach {
  if earlier is some(was) and was.window == @window and was.has_legend == @has_legend {
    HeadingReach { ..self, bottom: max(@bottom, was.bottom) }
  } else {
    self
  }
}

pub fn measure() {
  controls = document.query_selector(".controls") else return
  reach = (measure_heading() else return).or_farther(@farthest_reach)
  @farthest_reach = reach

  rem = pixels_per_rem()
  @sheet = Sheet {
    window: reach.window,
    room: Area { ..reach.window, top: reach.bottom, bottom: area_of(controls).top },
    label_width: (label_size.0 * rem).ceil().to_int_clamped(),
    label_height: (label_size.1 * rem).ceil().to_int_clamped(),
  }
}

fn measure_heading() -> HeadingReach? {
  bottom = try document.query_selector_all(".heading > *").map(part => area_of(part).bottom).max()
  (width, height) = Window.size()
  HeadingReach {
    window: Area { left: 0, top: 0, right: width, bottom: height },
    has_legend: document.query_selector(".legend") is not none,
    bottom,
  }
}

fn pixels_per_rem() -> F64 {
  font_size = window.get_computed_style(document.document_element).font_size
  font_size.strip_suffix("px")?.to_float() else panic("a computed font size is in pixels")
}

test "a heading that has wrapped keeps its room, until the window or the legend changes" {
  phone = Area { left: 0, top: 0, right: 390, bottom: 664 }
  plain = HeadingReach { window: phone, has_legend: false, bottom: 106 }
  wrapped = HeadingReach { ..plain, bottom: 124 }
  expect plain.or_farther(none) == plain
  expect wrapped.or_farther(plain) == wrapped and plain.or_farther(wrapped) == wrapped

  expect plain.or_farther(HeadingReach { ..wrapped, has_legend: true }) == plain
  expect plain.or_farther(HeadingReach { ..wrapped, window: Area { ..phone, right: 320 } }) == plain
}
