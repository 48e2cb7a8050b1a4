import test_tabs { BrowserTab, css }
import ../viewer {
  is_falcon_in_tree, is_water, label_boxes, let_pass, middle_of, open_desert, opening_scene,
  pixel_of, pool_button, ring, shows_pool, touch_at,
}

with test_tabs

test "a pinch zooms in on the place between the fingers, and the wheel zooms out again" {
  set_time_limit(10m)
  (tab, pool, canvas) = (open_desert(), opening_scene().pools[0], css("canvas"))
  (x, y) = pixel_of(pool.at)
  tab.finger_down(canvas, x - 20.0, y, finger: 1)
  tab.finger_down(canvas, x + 20.0, y, finger: 2)
  tab.finger_move(canvas, x - 120.0, y, finger: 1)
  tab.finger_move(canvas, x + 120.0, y, finger: 2)
  for finger in 1..=2 { tab.finger_up(finger) }
  let_pass(tab, 250ms)
  expect ring(tab, pool.at, 100).count(is_water) >= 8

  for _ in 0..10 { tab.scroll_by(canvas, 0.0, 200.0) }
  let_pass(tab, 250ms)
  expect ring(tab, pool.at, 100).count(is_water) == 0 and shows_pool(tab, pool.at)
}

// ## Two fingers

test "a pinch zooms the view and leaves the falcon in her tree, and a fresh tap then steers her" {
  set_time_limit(10m)
  (tab, canvas) = (open_desert(width: 390, height: 844, has_touch: true), css("canvas"))
  tab.tap("Falcon")
  label = label_boxes(tab)[2]
  tab.finger_down(canvas, 150.0, 500.0, finger: 1)
  tab.finger_down(canvas, 250.0, 600.0, finger: 2)
  tab.finger_move(canvas, 135.0, 485.0, finger: 1)
  tab.finger_move(canvas, 265.0, 615.0, finger: 2)
  tab.finger_up(1)
  tab.finger_move(canvas, 266.0, 615.0, finger: 2)
  tab.finger_up(2)
  expect label_boxes(tab)[2].y < label.y - 50.0

  for _ in 0..2 { tab.press("x") }
  let_pass(tab, 4s)
  expect is_falcon_in_tree(tab)

  touch_at(tab, (100.0, 200.0))
  let_pass(tab, 2s)
  expect not is_falcon_in_tree(tab)
}

// What a touch does with its finger on the sand, after its other finger has lifted.
type Ending = lift | slip | drag | tap_beside

fn end_touch(tab: BrowserTab, ending: Ending) {
  match ending {
    :lift => {}
    :slip => tab.finger_move(css("body"), 151.0, 300.0, finger: 2)
    :drag => tab.finger_move(css("body"), 100.0, 200.0, finger: 2)
    :tap_beside => touch_at(tab, (300.0, 200.0))
  }

  tab.finger_up(2)
}

test "wherever the other finger lands, no tool works once a touch has had two" {
  set_time_limit(15m)
  tab = open_desert(width: 390, height: 844, has_touch: true)
  for key in ["p", "f"] { tab.press(key) }
  others = [(250.0, 400.0)] + tab.bounding_boxes(css(".father, .toolbar")).map(middle_of)
  for tool in [pool_button, "Follow", "Falcon"] {
    tab.tap(tool)
    before = tab.texts(css(".father, .showers"))
    for (x, y) in others {
      for ending in Ending.all {
        // Finger 2 is the one on the sand, and it's sometimes the first to land.
        var fingers = [(1, (x, y)), (2, (150.0, 300.0))]
        if ending is :lift | :drag { fingers.reverse() }
        for (finger, at) in fingers { tab.finger_down(css("body"), at.0, at.1, finger: finger) }
        tab.finger_up(1)
        end_touch(tab, ending)
        expect tab.texts(css(".father, .showers")) == before
      }
    }
  }

  tab.press("p")
  let_pass(tab, 2s)
  expect is_falcon_in_tree(tab)

  // A fresh drag steers her.
  tab.finger_down(css("body"), 150.0, 300.0, finger: 2)
  end_touch(tab, :drag)
  let_pass(tab, 2s)
  expect not is_falcon_in_tree(tab)
}

// ## The page's size

// Spreads two fingers about a point of the target, and returns whether that magnified the page. A
// test's tab goes back to its own size as they lift, though a phone doesn't.
fn pinch_magnifies_page(tab: BrowserTab, target: Str, x: F64, y: F64) -> Bool {
  toolbar = tab.bounding_box(css(".toolbar"))
  tab.finger_down(target, x - 10.0, y, finger: 1)
  tab.finger_down(target, x + 10.0, y, finger: 2)
  tab.finger_move(target, x - 120.0, y, finger: 1)
  tab.finger_move(target, x + 40.0, y, finger: 2)
  is_magnified = tab.bounding_box(css(".toolbar")) != toolbar
  for finger in 1..=2 { tab.finger_up(finger) }
  is_magnified
}

test "a pinch on the record, a father's card or the field guide leaves the page its own size" {
  set_time_limit(10m)
  tab = open_desert(width: 390, height: 844, has_touch: true)
  tab.tap("Season")
  expect not pinch_magnifies_page(tab, css(".record"), 187.0, 97.0)
  tab.tap("Close")

  tab.press("f")
  expect not pinch_magnifies_page(tab, css(".father"), 150.0, 80.0)
  tab.tap("Stop following")

  tab.tap("Field guide")
  expect not pinch_magnifies_page(tab, css(".guide"), 180.0, 300.0)

  // One finger still scrolls it to its end.
  (guide, last_key) = (tab.bounding_box(css(".guide")), css(".guide kbd.shortcut"))
  for _ in 0..4 {
    tab.finger_down(css(".guide"), 180.0, 700.0)
    tab.finger_move(css(".guide"), 180.0, 50.0)
    tab.finger_up()
  }

  expect tab.bounding_boxes(last_key).all(key => key.y + key.height < guide.y + guide.height)
}

test "wherever a pinch lands, it leaves the page its own size" {
  set_time_limit(15m)
  tab = open_desert(width: 390, height: 844, has_touch: true)
  tab.press("p")

  // These bring up a card, the legend, Undo and a message.
  for key in ["f", "b", "o", "up", "up", "up", "up", "o", "up", "up", "up", "up", "o"] {
    tab.press(key)
  }

  parts = tab.bounding_boxes(css(".tally, .legend, .father, .hint, .undo, .toolbar, .toast"))
  expect parts.size == 7
  for (x, y) in parts.map(middle_of) { expect not pinch_magnifies_page(tab, css("body"), x, y) }

  // The first and last of these rows are outside either dialog.
  for opener in ["Season", "Field guide"] {
    for y in [5.0, 60.0, 390.0, 470.0, 839.0] {
      if tab.count(css("dialog")) == 0 { tab.tap(opener) }
      dialog = tab.bounding_box(css("dialog"))
      expect not pinch_magnifies_page(tab, css("dialog"), 195.0 - dialog.x, y - dialog.y)
    }

    tab.press("escape")
  }
}
