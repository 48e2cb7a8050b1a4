// These cover every kind of button. undo.tests has more cases for Undo.
import test_tabs { BoundingBox, BrowserTab, becomes_true, css, wait }
import ../viewer {
  click_at, is_falcon_in_tree, let_pass, middle_of, open_desert, pool_button, showers_held,
  touch_at,
}

with test_tabs

fn double_click_on(tab: BrowserTab, button: Str) {
  point = middle_of(tab.bounding_box(button))
  tab.click(button)
  wait(150ms)
  click_at(tab, point)
}

test "a double click closes the record, the field guide or a father's card, and costs no shower" {
  set_time_limit(10m)
  tab = open_desert()
  for opener in ["Season", "Field guide"] {
    tab.click(opener)
    double_click_on(tab, "Close")
    expect tab.count(css("dialog")) == 0 and showers_held(tab) == "2 showers"
  }

  tab.press("f")
  double_click_on(tab, "Stop following")
  expect tab.count(css(".father")) == 0 and showers_held(tab) == "2 showers"
}

// Each way in which a button leaves the screen.
type Exit =
  | undo_runs_out
  | undo_clicked
  | undo_by_key
  | record_closed
  | guide_escaped
  | card_closed
  | message_dismissed
  | message_runs_out

// Brings up a button on a paused page, and sends it away. Returns where it was.
fn send_away(tab: BrowserTab, exit: Exit) -> BoundingBox {
  match exit {
    :undo_runs_out => click_at(tab, (100.0, 250.0))
    :undo_clicked | :undo_by_key => click_at(tab, (400.0, 130.0))
    :record_closed => tab.click("Season")
    :guide_escaped => tab.click("Field guide")
    :card_closed => tab.press("f")
    :message_dismissed | :message_runs_out => {
      for x in [400.0, 850.0] { click_at(tab, (x, 130.0)) }
      tab.press("u")
    }
  }

  button = match exit {
    :undo_runs_out | :undo_clicked | :undo_by_key => "Undo"
    :record_closed | :guide_escaped => "Close"
    :card_closed => "Stop following"
    :message_dismissed | :message_runs_out => "Dismiss"
  }

  box = tab.bounding_box(button)
  match exit {
    :undo_runs_out => {
      tab.press("p")
      expect becomes_true(6s, () => not tab.is_visible(button))
      tab.press("p")
    }
    :message_runs_out => expect becomes_true(6s, () => not tab.is_visible(button))
    :undo_by_key => tab.press("u")
    :guide_escaped => tab.press("escape")
    else => tab.click(button)
  }

  expect not tab.is_visible(button)
  box
}

test "however a button leaves, no tool works where it was for a second, and then they do" {
  set_time_limit(15m)
  tab = open_desert()
  tab.press("p")

  // The first exit leaves one shower, so that two clicks on the sand then bring a message.
  for exit in Exit.all {
    box = send_away(tab, exit)
    (left, top, right, bottom) = (box.x, box.y, box.x + box.width, box.y + box.height)
    for tool in ["Falcon", "Follow", pool_button] {
      tab.click(tool)
      before = tab.screen()
      click_at(tab, (left, top))
      touch_at(tab, (right, bottom))
      tab.finger_down(css("canvas"), left, bottom)
      tab.finger_move(css("canvas"), 100.0, 100.0)
      tab.finger_up()
      wait(300ms)
      click_at(tab, (right, top))
      expect tab.screen() == before
    }

    // That took 0.9 seconds.
    wait(110ms)
    click_at(tab, middle_of(box))
    expect showers_held(tab) == "0 showers"
    tab.press("u")
    wait(1s)
  }

  tab.press("p")
  let_pass(tab, 2s)
  expect is_falcon_in_tree(tab)
}
