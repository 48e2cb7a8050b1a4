// Where the browser has put an element.
import browser
import ../area { Area }

// Any pixel that it's partly on counts, since a press there may land on it.
pub fn area_of(element: browser.Element) -> Area {
  box = element.get_bounding_client_rect()
  Area {
    left: box.left.floor().to_int_clamped(),
    top: box.top.floor().to_int_clamped(),
    right: box.right.ceil().to_int_clamped(),
    bottom: box.bottom.ceil().to_int_clamped(),
  }
}
