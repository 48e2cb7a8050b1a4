// Watches where the page's buttons are, for the rule in footprints.stet.
import browser
import ../footprints { Footprints }
import ./bounds { area_of }

var footprints = Footprints()

pub fn look() {
  buttons = document.query_selector_all("button").map(button => {
    // A panel that has been scrolled hides some of its button.
    area_of(button).within(area_of(button.closest("dialog, .father") else button))
  })

  @footprints.look(buttons, window.performance.now().to_int_clamped())
}

pub fn is_where_button_was(press: PointerEvent) -> Bool {
  (x, y) = (press.client_x.to_int_clamped(), press.client_y.to_int_clamped())
  @footprints.cover(x, y, press.time_stamp.to_int_clamped())
}
