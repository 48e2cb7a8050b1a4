import test_tabs { BoundingBox, BrowserTab, becomes_true, css, wait }
import ../viewer {
  click_at, click_place, drag, is_falcon_in_tree, label_count, let_pass, middle_of, open_desert,
  opening_scene, place_at, point_at, pool_button, showers_held, shows_falcon_circling, touch_at,
}

with test_tabs

test "a right click doesn't open a pool" {
  set_time_limit(10m)
  tab = open_desert()
  point_at(tab, vec2(-120, -250))
  tab.right_click(css("canvas"))
  expect label_count(tab) == 3

  click_place(tab, vec2(-120, -250))
  expect label_count(tab) == 4
}

test "two taps spend the viewer's showers, and a third by tap or key only brings a message" {
  set_time_limit(10m)
  tab = open_desert()
  expect tab.texts(css(".segmented button"))[0] == "Pool 2 showers"
  for site in [vec2(-120, -250), vec2(-100, 280)] { click_place(tab, site) }
  expect showers_held(tab) == "0 showers" and tab.count(css(".toast")) == 0

  click_place(tab, vec2(550, -50))
  expect tab.has_text(css(".toast"), "You have no showers left. The next comes at dawn.")
  tab.press("o")
  expect tab.count(css(".toast")) == 2 and label_count(tab) == 5
}

test "two taps on one pool cost one shower" {
  set_time_limit(10m)
  (tab, sky_mirror) = (open_desert(), opening_scene().pools[1].at)
  tab.click("Pause")
  for _ in 0..2 { click_place(tab, sky_mirror) }
  expect showers_held(tab) == "1 shower" and tab.count(css(".toast")) == 0
}

test "with Pool chosen, a drag spends no shower" {
  set_time_limit(10m)
  tab = open_desert()
  drag(tab, (400.0, 130.0), (500.0, 200.0))
  expect label_count(tab) == 3 and showers_held(tab) == "2 showers" and not tab.is_visible("Undo")
}

test "the falcon goes back to her tree after a drag, though the button is still down" {
  set_time_limit(10m)
  tab = open_desert()
  tab.click("Falcon")
  tab.point_at(css("body"), 300.0, 450.0)
  tab.pointer_down()
  tab.point_at(css("body"), 200.0, 450.0)
  let_pass(tab, 24s)
  expect shows_falcon_circling(tab, place_at((200.0, 450.0))) and not is_falcon_in_tree(tab)
  let_pass(tab, 12s)
  expect is_falcon_in_tree(tab)
}

// ## Where a button has just been

test "a double click on Undo costs no shower, even in a pause" {
  set_time_limit(10m)
  tab = open_desert()
  if each(false, true) { tab.press("p") }
  click_at(tab, (400.0, 130.0))
  wait(1s)
  undo = middle_of(tab.bounding_box("Undo"))
  click_at(tab, undo)
  wait(150ms)
  click_at(tab, undo)
  wait(10s)
  expect label_count(tab) == 3 and showers_held(tab) == "2 showers" and not tab.is_visible("Undo")
}

test "a double tap on Undo costs no shower" {
  set_time_limit(10m)
  tab = open_desert(width: 390, height: 844, has_touch: true)
  touch_at(tab, (100.0, 450.0))
  wait(1s)
  undo = middle_of(tab.bounding_box("Undo"))
  touch_at(tab, undo)
  wait(150ms)
  touch_at(tab, undo)
  wait(10s)
  expect label_count(tab) == 3 and showers_held(tab) == "2 showers" and not tab.is_visible("Undo")
}

test "a tap that's just too late for Undo costs no second shower" {
  set_time_limit(10m)
  tab = open_desert(width: 390, height: 844, has_touch: true)
  touch_at(tab, (100.0, 450.0))
  undo = middle_of(tab.bounding_box("Undo"))
  wait(5250ms)
  expect not tab.is_visible("Undo")
  touch_at(tab, undo)
  wait(10s)
  expect label_count(tab) == 3 and showers_held(tab) == "1 shower"
}

test "after Undo, a click elsewhere works at once, and one where it was works a little later" {
  set_time_limit(10m)
  tab = open_desert()
  tab.press("p")
  click_at(tab, (400.0, 130.0))
  undo = middle_of(tab.bounding_box("Undo"))
  click_at(tab, undo)
  wait(150ms)
  click_at(tab, (400.0, 130.0))
  expect showers_held(tab) == "1 shower"

  click_at(tab, undo)
  expect showers_held(tab) == "2 showers"
  wait(1500ms)
  click_at(tab, undo)
  expect showers_held(tab) == "1 shower"
}

test "a press where Undo was does nothing, however long it's held" {
  set_time_limit(10m)
  tab = open_desert()
  tab.click("Pause")
  click_at(tab, (400.0, 130.0))
  undo = middle_of(tab.bounding_box("Undo"))
  click_at(tab, undo)
  wait(150ms)
  tab.pointer_down()
  wait(2s)
  tab.pointer_up()
  expect label_count(tab) == 3 and showers_held(tab) == "2 showers"

  click_at(tab, undo)
  expect showers_held(tab) == "1 shower"
}

test "when a longer hint pushes Undo aside, a click where it was does nothing for a second" {
  set_time_limit(10m)
  tab = open_desert()
  tab.click("Pause")
  click_at(tab, (400.0, 130.0))
  tab.click("Falcon")
  expect tab.bounding_box("Undo").x < 590.0
  tab.click(pool_button)
  expect tab.bounding_box("Undo").x > 590.0
  click_at(tab, (590.0, 500.0))
  expect showers_held(tab) == "1 shower"

  wait(1500ms)
  click_at(tab, (590.0, 500.0))
  expect showers_held(tab) == "0 showers"
}

fn double_click_on(tab: BrowserTab, button: Str) {
  point = middle_of(tab.bounding_box(button))
  tab.click(button)
  wait(150ms)
  click_at(tab, point)
}

test "a double click closes the record, the field guide or a father's card, and costs no shower" {
  set_time_limit(10m)
  tab = open_desert()
  for opener in ["Season", "Field guide"] {
    tab.click(opener)
    double_click_on(tab, "Close")
    expect tab.count(css("dialog")) == 0 and showers_held(tab) == "2 showers"
  }

  tab.press("f")
  double_click_on(tab, "Stop following")
  expect tab.count(css(".father")) == 0 and showers_held(tab) == "2 showers"
}

// Each way in which a button leaves the screen.
type Exit =
  | undo_runs_out
  | undo_clicked
  | undo_by_key
  | record_closed
  | guide_escaped
  | card_closed
  | message_dismissed
  | message_runs_out

// Brings up a button on a paused page, and sends it away. Returns where it was.
fn send_away(tab: BrowserTab, exit: Exit) -> BoundingBox {
  match exit {
    :undo_runs_out => click_at(tab, (100.0, 250.0))
    :undo_clicked | :undo_by_key => click_at(tab, (400.0, 130.0))
    :record_closed => tab.click("Season")
    :guide_escaped => tab.click("Field guide")
    :card_closed => tab.press("f")
    :message_dismissed | :message_runs_out => {
      for x in [400.0, 850.0] { click_at(tab, (x, 130.0)) }
      tab.press("u")
    }
  }

  button = match exit {
    :undo_runs_out | :undo_clicked | :undo_by_key => "Undo"
    :record_closed | :guide_escaped => "Close"
    :card_closed => "Stop following"
    :message_dismissed | :message_runs_out => "Dismiss"
  }

  box = tab.bounding_box(button)
  match exit {
    :undo_runs_out => {
      tab.press("p")
      expect becomes_true(6s, () => not tab.is_visible(button))
      tab.press("p")
    }
    :message_runs_out => expect becomes_true(6s, () => not tab.is_visible(button))
    :undo_by_key => tab.press("u")
    :guide_escaped => tab.press("escape")
    else => tab.click(button)
  }

  expect not tab.is_visible(button)
  box
}

test "however a button leaves, no tool works where it was for a second, and then they do" {
  set_time_limit(15m)
  tab = open_desert()
  tab.press("p")

  // The first exit leaves one shower, so that two clicks on the sand then bring a message.
  for exit in Exit.all {
    box = send_away(tab, exit)
    (left, top, right, bottom) = (box.x, box.y, box.x + box.width, box.y + box.height)
    for tool in ["Falcon", "Follow", pool_button] {
      tab.click(tool)
      before = tab.screen()
      click_at(tab, (left, top))
      touch_at(tab, (right, bottom))
      tab.finger_down(css("canvas"), left, bottom)
      tab.finger_move(css("canvas"), 100.0, 100.0)
      tab.finger_up()
      wait(300ms)
      click_at(tab, (right, top))
      expect tab.screen() == before
    }

    // That took 0.9 seconds.
    wait(110ms)
    click_at(tab, middle_of(box))
    expect showers_held(tab) == "0 showers"
    tab.press("u")
    wait(1s)
  }

  tab.press("p")
  let_pass(tab, 2s)
  expect is_falcon_in_tree(tab)
}
