// Keeps track of where the browser has put the page's buttons.
import browser
import ../area { Area }
import ../footprints { Footprints }

var footprints = Footprints()

// A button can come and go between two frames, and can also move without the markup changing.
task keep_watch {
  MutationObserver(_ => look()).observe(document.document_element, child_list: true, subtree: true)
  loop {
    _ = await Window.next_frame()
    look()
  }
}

fn look() {
  buttons = document.query_selector_all("button").map(button => {
    // A panel that has been scrolled hides some of its button.
    area_of(button).within(area_of(button.closest("dialog, .father") else button))
  })

  @footprints.look(buttons, window.performance.now().to_int_clamped())
}

// A press on any part of a pixel counts as being on the element.
fn area_of(element: browser.Element) -> Area {
  box = element.get_bounding_client_rect()
  Area {
    left: box.left.floor().to_int_clamped(),
    top: box.top.floor().to_int_clamped(),
    right: box.right.ceil().to_int_clamped(),
    bottom: box.bottom.ceil().to_int_clamped(),
  }
}

pub fn is_where_button_was(press: PointerEvent) -> Bool {
  (x, y) = (press.client_x.to_int_clamped(), press.client_y.to_int_clamped())
  @footprints.cover(x, y, press.time_stamp.to_int_clamped())
}
