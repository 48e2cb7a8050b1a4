// The three rules for a pinch, and where each is carried out. app.stet passes on the events.
//
// - On the sand, it zooms the desert. tools.move gives that to the camera.
// - Once a touch has had two fingers, no tool works until all have lifted. This file keeps track of
//   that, and tools.use_at asks.
// - None magnifies the page, since one on the sand couldn't bring it back. This file stops a
//   trackpad's, and `touch-action` in style.css stops two fingers'.
import browser

// ## A second finger

// This is about the latest touch on the sand, and stays true after one of the two has lifted.
pub var has_had_two_fingers = false

// A finger has landed on the sand, which now has this many.
pub fn notice_fingers_on_sand(count: Int) { @has_had_two_fingers = count != 1 }

// This hears every press on the page, after the sand does, since a pinch may have a finger on a
// panel. To the browser, a finger is primary if no other was down as it landed.
pub fn notice_finger_anywhere(event: PointerEvent) {
  pointer = browser.event_of(event.handle)?.as<browser.PointerEvent>()
  if pointer?.is_primary == false { @has_had_two_fingers = true }
}

// ## A trackpad

// Its pinch arrives as the wheel, with Ctrl held.
pub fn keep_page_size(event: PointerEvent) {
  if event.ctrl { event.prevent_default() }
}
