import shading { vec2 }
import test_tabs { BrowserTab, css, wait }
import ../viewer {
  click_place, drag, label_boxes, label_count, label_texts, let_pass, middle_of, open_desert,
  opening_scene, showers_held, shows_pool, touch_at,
}

with test_tabs

test "a pause stops the desert, and a hurry runs it four times as fast" {
  set_time_limit(10m)
  tab = open_desert()
  tab.click("Pause")
  tally = tab.texts(css(".tally"))
  let_pass(tab, 2s)
  expect tab.texts(css(".tally")) == tally

  // The page opens 16 seconds into a day, and the afternoon starts at 54.4.
  tab.press("h")
  let_pass(tab, 9s)
  expect tab.texts(css(".clock")) == ["Morning of day 1"]
  let_pass(tab, 1s)
  expect tab.texts(css(".clock")) == ["Afternoon of day 1"]
}

test "at one frame a second, the desert goes at a quarter of its pace and doesn't catch up" {
  set_time_limit(10m)
  tab = open_desert()
  tab.set_frame_rate(1)
  wait(150s)
  expect tab.texts(css(".clock")) == ["Morning of day 1"]
  wait(10s)
  expect tab.texts(css(".clock")) == ["Afternoon of day 1"]
}

test "keys alone can steer the falcon, open a pool, zoom and follow a father" {
  set_time_limit(10m)
  tab = open_desert()
  for key in ["up", "up", "up", "up", "up", "down", "left", "left", "left", "right", "o", "z"] {
    tab.press(key)
  }

  let_pass(tab, 9s)
  expect shows_pool(tab, vec2(-80, -160) * 1.5)

  tab.press("f")
  expect tab.count(css(".father")) == 1
}

test "keys can move a close view to a pool at the side" {
  set_time_limit(10m)
  tab = open_desert()
  for key in ["z", "z", "z"] { tab.press(key) }
  before = label_places(tab)[1].0
  expect -600.0 < before < -200.0
  for _ in 0..6 { tab.press("shift+left") }
  expect label_places(tab)[1].0 == before + 600.0
}

fn label_places(tab: BrowserTab) -> List<(F64, F64)> { label_boxes(tab).map(box => (box.x, box.y)) }

test "keys take the view as far as a drag does, in every direction" {
  set_time_limit(10m)
  tab = open_desert()
  tab.press("p")
  tab.press("z")
  for (key, x, y) in [("left", 1, 0), ("up", 0, 1), ("right", -1, 0), ("down", 0, -1)] {
    before = label_places(tab)
    for _ in 0..6 { tab.press("shift+{key}") }
    by_keys = label_places(tab)
    drag(tab, (480.0, 300.0), (480.0 + F64(x) * 200.0, 300.0 + F64(y) * 200.0))
    expect by_keys == label_places(tab) and by_keys != before
  }
}

type Look = by_key | by_drag | zoom_out

test "the view goes with a father until it's moved, and his card stays open after that" {
  set_time_limit(10m)
  look = each(Look.by_key, :by_drag, :zoom_out)
  tab = open_desert()
  for key in ["z", "z", "z", "f"] { tab.press(key) }
  wait(1s)
  expect tab.texts(css(".father h2")) == ["Flying to Honey Well"]
  at_first = label_places(tab)
  wait(2s)
  expect label_places(tab) != at_first

  match look {
    :by_key => tab.press("shift+left")
    :by_drag => drag(tab, (480.0, 300.0), (580.0, 300.0))
    :zoom_out => tab.press("x")
  }

  before = label_places(tab)
  var has_moved = false
  for _ in 0..20 {
    wait(250ms)
    if label_places(tab) != before { has_moved = true }
  }

  expect has_moved == (look is :zoom_out)
  expect tab.texts(css(".father h2")) == ["Racing home from Honey Well"]
}

// ## Undo

const far_sand = [vec2(-120, -250), vec2(-100, 280), vec2(550, -50)]

fn liters_in(tab: BrowserTab, label: Size) -> F64 {
  label_texts(tab)[label].words().list()[2].to_float() else panic("a pool's name has two words")
}

// Hurries past the first dawn, and reads the showers spent from the record's first row.
fn spent_on_first_day(tab: BrowserTab) -> Text {
  tab.click("Hurry")
  wait(15s)
  tab.click("Season")
  tab.texts(css(".record tbody tr > *"))[4]
}

test "Undo takes back a tap on the sand, which leaves no pool and isn't recorded" {
  set_time_limit(10m)
  tab = open_desert()
  tab.click("Pause")
  expect not tab.is_visible("Undo")
  click_place(tab, far_sand[0])
  expect showers_held(tab) == "1 shower" and tab.is_visible("Undo") and label_count(tab) == 4

  tab.click("Undo")
  expect showers_held(tab) == "2 showers" and not tab.is_visible("Undo") and label_count(tab) == 3

  // The keys still work, though the button that had the focus has gone.
  tab.press("p")
  let_pass(tab, 10s)
  expect label_count(tab) == 3 and not shows_pool(tab, far_sand[0])
  expect spent_on_first_day(tab) == "0"
}

test "U takes back a tap on a pool, whose liters then only fall" {
  set_time_limit(10m)
  tab = open_desert()
  tab.click("Pause")
  expect label_texts(tab)[1].starts_with("Sky Mirror")
  var liters = liters_in(tab, 1)
  click_place(tab, opening_scene().pools[1].at)
  expect showers_held(tab) == "1 shower"
  tab.press("u")
  expect showers_held(tab) == "2 showers"

  tab.click("Pause")
  for _ in 0..20 {
    wait(500ms)
    expect liters_in(tab, 1) < liters
    liters = liters_in(tab, 1)
  }
}

test "after five seconds a shower is final, and fills its pool" {
  set_time_limit(10m)
  tab = open_desert()
  click_place(tab, far_sand[0])
  wait(4500ms)
  expect tab.is_visible("Undo")
  wait(1500ms)
  expect not tab.is_visible("Undo")
  tab.press("u")
  expect showers_held(tab) == "1 shower"

  wait(4s)
  expect label_count(tab) == 4 and liters_in(tab, 3) > 200.0
  expect spent_on_first_day(tab) == "1"
}

test "a tap with no showers left leaves Undo, which takes back only the latest" {
  set_time_limit(10m)
  tab = open_desert()
  tab.click("Pause")
  for site in far_sand { click_place(tab, site) }
  expect tab.has_text(css(".toast"), "You have no showers left.")
  expect not tab.bounding_box(css(".toast")).overlaps(tab.bounding_box("Undo"))

  tab.click("Undo")
  expect showers_held(tab) == "1 shower" and not tab.is_visible("Undo")
  tab.press("u")
  expect showers_held(tab) == "1 shower"

  tab.click("Pause")
  let_pass(tab, 10s)
  expect label_count(tab) == 4 and shows_pool(tab, far_sand[0])
}

test "a pause holds Undo's five seconds, and a hurry shortens them" {
  set_time_limit(10m)
  tab = open_desert()
  tab.click("Pause")
  tab.press("o")
  wait(1m)
  expect showers_held(tab) == "1 shower"
  tab.click("Undo")
  expect showers_held(tab) == "2 showers"

  tab.click("Hurry")
  tab.press("o")
  wait(1s)
  expect tab.is_visible("Undo")
  wait(500ms)
  expect not tab.is_visible("Undo")
}

test "a night shower brings no Undo, and U leaves it falling" {
  set_time_limit(10m)
  tab = open_desert()
  wait(54s)
  tab.press("p")
  expect label_count(tab) == 4 and liters_in(tab, 3) < 200.0 and not tab.is_visible("Undo")
  before = tab.screen()
  tab.press("u")
  expect tab.screen() == before

  tab.press("p")
  wait(3s)
  expect liters_in(tab, 3) == 250.0 and showers_held(tab) == "2 showers"
}

test "a shower that's taken back just after dawn comes off the row that the record shows" {
  set_time_limit(10m)
  tab = open_desert()
  wait(62s)
  click_place(tab, opening_scene().pools[1].at)
  wait(3s)
  tab.click("Pause")
  for (spent, showers) in [("1", "2 showers"), ("0", "3 showers")] {
    tab.click("Season")
    expect tab.texts(css(".record tbody tr > *"))[4] == spent and showers_held(tab) == showers
    tab.click("Close")
    tab.press("u")
  }
}

test "a touch on the sand just where Undo then appears doesn't press it" {
  set_time_limit(10m)
  tab = open_desert(width: 390, height: 844, has_touch: true)
  tab.press("o")
  undo = tab.bounding_box("Undo")
  tab.press("u")
  wait(1s)

  touch_at(tab, middle_of(undo))
  wait(1s)
  expect showers_held(tab) == "1 shower" and tab.is_visible("Undo")
}
