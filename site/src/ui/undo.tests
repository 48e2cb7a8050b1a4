// Undo, on the page. Its rules are tested without one in sim/desert/spending.tests.
import shading { vec2 }
import test_tabs { BrowserTab, css, wait }
import ../viewer {
  check_parts_fit, click_at, click_place, label_count, label_texts, let_pass, middle_of,
  open_desert, opening_scene, pool_button, showers_held, shows_pool, touch_at,
}

with test_tabs

const far_sand = [vec2(-120, -250), vec2(-100, 280), vec2(550, -50)]

fn liters_in(tab: BrowserTab, label: Size) -> F64 {
  label_texts(tab)[label].words().list()[2].to_float() else panic("a pool's name has two words")
}

// Hurries past the first dawn, and reads the showers spent from the record's first row.
fn spent_on_first_day(tab: BrowserTab) -> Text {
  tab.click("Hurry")
  wait(15s)
  tab.click("Season")
  tab.texts(css(".record tbody tr > *"))[4]
}

test "Undo takes back a tap on the sand, which leaves no pool and isn't recorded" {
  set_time_limit(10m)
  tab = open_desert()
  tab.click("Pause")
  expect not tab.is_visible("Undo")
  click_place(tab, far_sand[0])
  expect showers_held(tab) == "1 shower" and tab.is_visible("Undo") and label_count(tab) == 4

  tab.click("Undo")
  expect showers_held(tab) == "2 showers" and not tab.is_visible("Undo") and label_count(tab) == 3

  // The keys still work, though the button that had the focus has gone.
  tab.press("p")
  let_pass(tab, 10s)
  expect label_count(tab) == 3 and not shows_pool(tab, far_sand[0])
  expect spent_on_first_day(tab) == "0"
}

test "U takes back a tap on a pool, whose liters then only fall" {
  set_time_limit(10m)
  tab = open_desert()
  tab.click("Pause")
  expect label_texts(tab)[1].starts_with("Sky Mirror")
  var liters = liters_in(tab, 1)
  click_place(tab, opening_scene().pools[1].at)
  expect showers_held(tab) == "1 shower"
  tab.press("u")
  expect showers_held(tab) == "2 showers"

  tab.click("Pause")
  for _ in 0..20 {
    wait(500ms)
    expect liters_in(tab, 1) < liters
    liters = liters_in(tab, 1)
  }
}

test "after five seconds a shower is final, and fills its pool" {
  set_time_limit(10m)
  tab = open_desert()
  click_place(tab, far_sand[0])
  wait(4500ms)
  expect tab.is_visible("Undo")
  wait(1500ms)
  expect not tab.is_visible("Undo")
  tab.press("u")
  expect showers_held(tab) == "1 shower"

  wait(4s)
  expect label_count(tab) == 4 and liters_in(tab, 3) > 200.0
  expect spent_on_first_day(tab) == "1"
}

test "a tap with no showers left leaves Undo, which takes back only the latest" {
  set_time_limit(10m)
  tab = open_desert()
  tab.click("Pause")
  for site in far_sand { click_place(tab, site) }
  expect tab.has_text(css(".toast"), "You have no showers left.")
  expect not tab.bounding_box(css(".toast")).overlaps(tab.bounding_box("Undo"))

  tab.click("Undo")
  expect showers_held(tab) == "1 shower" and not tab.is_visible("Undo")
  tab.press("u")
  expect showers_held(tab) == "1 shower"

  tab.click("Pause")
  let_pass(tab, 10s)
  expect label_count(tab) == 4 and shows_pool(tab, far_sand[0])
}

test "a pause holds Undo's five seconds, and a hurry shortens them" {
  set_time_limit(10m)
  tab = open_desert()
  tab.click("Pause")
  tab.press("o")
  wait(1m)
  expect showers_held(tab) == "1 shower"
  tab.click("Undo")
  expect showers_held(tab) == "2 showers"

  tab.click("Hurry")
  tab.press("o")
  wait(1s)
  expect tab.is_visible("Undo")
  wait(500ms)
  expect not tab.is_visible("Undo")
}

test "a night shower brings no Undo, and U leaves it falling" {
  set_time_limit(10m)
  tab = open_desert()
  wait(54s)
  tab.press("p")
  expect label_count(tab) == 4 and liters_in(tab, 3) < 200.0 and not tab.is_visible("Undo")
  before = tab.screen()
  tab.press("u")
  expect tab.screen() == before

  tab.press("p")
  wait(3s)
  expect liters_in(tab, 3) == 250.0 and showers_held(tab) == "2 showers"
}

test "a shower that's taken back just after dawn comes off the row that the record shows" {
  set_time_limit(10m)
  tab = open_desert()
  wait(62s)
  click_place(tab, opening_scene().pools[1].at)
  wait(3s)
  tab.click("Pause")
  for (spent, showers) in [("1", "2 showers"), ("0", "3 showers")] {
    tab.click("Season")
    expect tab.texts(css(".record tbody tr > *"))[4] == spent and showers_held(tab) == showers
    tab.click("Close")
    tab.press("u")
  }
}

// ## On a phone

test "on a phone, Undo is large enough for a thumb, and covers and moves none of the controls" {
  set_time_limit(15m)
  (width, height) = each((390, 844), (360, 640), (667, 340), (800, 1100))
  tab = open_desert(width: width, height: height, has_touch: true)
  for key in ["b", "f", "p"] { tab.press(key) }
  toolbar = tab.bounding_box(css(".toolbar"))

  // The third tap brings a message, which has to keep clear too.
  for key in ["up", "down", "down"] {
    for _ in 0..4 { tab.press(key) }
    tab.press("o")
  }

  check_parts_fit(
    tab,
    ".heading hgroup, .tally, .legend, .father, .hint, .undo, .toolbar, .toast",
    8,
    (width, height),
  )
  undo = tab.bounding_box("Undo")
  expect undo.width >= 44.0 and undo.height >= 44.0 and tab.bounding_box(css(".toolbar")) == toolbar

  tab.tap("Undo")
  expect showers_held(tab) == "1 shower" and not tab.is_visible("Undo")
}

test "a touch on the sand just where Undo then appears doesn't press it" {
  set_time_limit(10m)
  tab = open_desert(width: 390, height: 844, has_touch: true)
  tab.press("o")
  undo = tab.bounding_box("Undo")
  tab.press("u")
  wait(1s)

  touch_at(tab, middle_of(undo))
  wait(1s)
  expect showers_held(tab) == "1 shower" and tab.is_visible("Undo")
}

// ## Where it has just been

test "a double click on Undo costs no shower, even in a pause" {
  set_time_limit(10m)
  tab = open_desert()
  if each(false, true) { tab.press("p") }
  click_at(tab, (400.0, 130.0))
  wait(1s)
  undo = middle_of(tab.bounding_box("Undo"))
  click_at(tab, undo)
  wait(150ms)
  click_at(tab, undo)
  wait(10s)
  expect label_count(tab) == 3 and showers_held(tab) == "2 showers" and not tab.is_visible("Undo")
}

test "a double tap on Undo costs no shower" {
  set_time_limit(10m)
  tab = open_desert(width: 390, height: 844, has_touch: true)
  touch_at(tab, (100.0, 450.0))
  wait(1s)
  undo = middle_of(tab.bounding_box("Undo"))
  touch_at(tab, undo)
  wait(150ms)
  touch_at(tab, undo)
  wait(10s)
  expect label_count(tab) == 3 and showers_held(tab) == "2 showers" and not tab.is_visible("Undo")
}

test "a tap that's just too late for Undo costs no second shower" {
  set_time_limit(10m)
  tab = open_desert(width: 390, height: 844, has_touch: true)
  touch_at(tab, (100.0, 450.0))
  undo = middle_of(tab.bounding_box("Undo"))
  wait(5250ms)
  expect not tab.is_visible("Undo")
  touch_at(tab, undo)
  wait(10s)
  expect label_count(tab) == 3 and showers_held(tab) == "1 shower"
}

test "after Undo, a click elsewhere works at once, and one where it was works a little later" {
  set_time_limit(10m)
  tab = open_desert()
  tab.press("p")
  click_at(tab, (400.0, 130.0))
  undo = middle_of(tab.bounding_box("Undo"))
  click_at(tab, undo)
  wait(150ms)
  click_at(tab, (400.0, 130.0))
  expect showers_held(tab) == "1 shower"

  click_at(tab, undo)
  expect showers_held(tab) == "2 showers"
  wait(1500ms)
  click_at(tab, undo)
  expect showers_held(tab) == "1 shower"
}

test "a press where Undo was does nothing, however long it's held" {
  set_time_limit(10m)
  tab = open_desert()
  tab.click("Pause")
  click_at(tab, (400.0, 130.0))
  undo = middle_of(tab.bounding_box("Undo"))
  click_at(tab, undo)
  wait(150ms)
  tab.pointer_down()
  wait(2s)
  tab.pointer_up()
  expect label_count(tab) == 3 and showers_held(tab) == "2 showers"

  click_at(tab, undo)
  expect showers_held(tab) == "1 shower"
}

test "when a longer hint pushes Undo aside, a click where it was does nothing for a second" {
  set_time_limit(10m)
  tab = open_desert()
  tab.click("Pause")
  click_at(tab, (400.0, 130.0))
  tab.click("Falcon")
  expect tab.bounding_box("Undo").x < 590.0
  tab.click(pool_button)
  expect tab.bounding_box("Undo").x > 590.0
  click_at(tab, (590.0, 500.0))
  expect showers_held(tab) == "1 shower"

  wait(1500ms)
  click_at(tab, (590.0, 500.0))
  expect showers_held(tab) == "0 showers"
}
