// The page's layout, in a small window.
import test_tabs { css, wait }
import ./viewer { check_parts_fit, open_desert }

with test_tabs

test "on a phone, everything fits and nothing overlaps" {
  set_time_limit(10m)
  tab = open_desert()
  tab.resize(360, 700)
  tab.press("f")
  check_parts_fit(tab, ".heading hgroup, .tally, .father, .hint, .toolbar", 5, (360, 700))
}

test "on a phone, the map, a father's card and the record fit, and every button can be reached" {
  set_time_limit(15m)
  (width, height) = each((390, 844), (360, 640), (667, 340))
  tab = open_desert(width: width, height: height, has_touch: true)
  for button in [
    "Broods",
    "Falcon",
    "Follow",
    css(".named", text: "Pool 2 showers"),
    "Pause",
    "Hurry",
  ] {
    tab.tap(button)
  }

  // As the season ends, the figures are long, he knows several pools, and the notice is up.
  tab.press("f")
  wait(97s)
  check_parts_fit(
    tab,
    ".heading hgroup, .tally, .legend, .father, .hint, .toolbar, .toast",
    7,
    (width, height),
  )
  check_parts_fit(tab, ".toolbar button, .father button", 9, (width, height))
  tab.tap("Dismiss")

  tab.tap("Season")
  check_parts_fit(tab, ".record", 1, (width, height))
  (record, cells) = (tab.bounding_box(css(".record")), tab.bounding_boxes(css("th, td")))
  expect cells.size == 30 and not tab.overflows_horizontally(css(".record"))
  expect cells.all(cell => record.x < cell.x < record.x + record.width - 20.0 - cell.width)
  tab.tap("Close")

  tab.tap("Field guide")
  check_parts_fit(tab, ".guide", 1, (width, height))
  expect not tab.overflows_horizontally(css(".guide"))
  tab.tap("Close")

  tab.tap("Stop following")
  expect tab.count(css(".father")) == 0
}
