import shading { vec2 }
import test_tabs { BrowserTab, css, role, wait }
import ../viewer { click_place, open_desert, opening_scene, showers_held }

expect summary(2, 1, 1250) == "Season 2 is over, and 1 brood fledged. The best is 1,250."

fn rows(tab: BrowserTab, table: Int) -> List<Text> {
  tab.texts(css(".record section:nth-of-type({table}) tbody tr"))
}

test "the first row comes at dawn, with the showers that were spent" with test_tabs {
  set_time_limit(10m)
  tab = open_desert()
  for site in [vec2(-120, -250), vec2(-100, 280), vec2(550, -50)] { click_place(tab, site) }
  tab.click("Hurry")
  tab.click("Season")
  expect tab.has_text(role(:dialog), "The first row comes at dawn.")
  expect tab.texts(css(".record h3")) == ["Season 1"]

  wait(17s)
  cells = tab.texts(css(".record tbody tr > *"))
  expect cells.size == 5 and (cells[0], cells[3], cells[4]) == ("1", "0", "2")
  tab.click("Close")
  expect tab.count(role(:dialog)) == 0 and showers_held(tab) == "1 shower"
}

// The rows of an untended season, worked out from Drunk and the broods as each dawn comes.
fn untended_rows() -> List<Text> {
  var desert = opening_scene(), expected = List<Text>()
  var drunk = desert.ledger.drunk_at_dawn
  for day in 1..=5 {
    while desert.tick % 1600 != 1599 { desert.step() }
    broods = copy desert.ledger.season.broods
    desert.step()
    grew = broods.count(brood => brood.stage < 4 and brood.water >= 1200)
    fledged = broods.count(brood => brood.stage == 4 or (brood.stage == 3 and brood.water >= 1200))
    expected.push(
      "{day} {liters(desert.ledger.drunk - drunk)} {grew.with_commas()} {fledged.with_commas()} 0"
    )
    drunk = desert.ledger.drunk
  }

  expected
}

test "a season ends with a notice, and its table is kept while the desert goes on" with test_tabs {
  set_time_limit(10m)
  (tab, expected) = (open_desert(), untended_rows())
  fledged = expected[4].words().list()[4]
  tab.click("Hurry")
  tab.click("Season")
  wait(95s)
  expect rows(tab, 1) == expected[..4] and tab.count(css(".toast")) == 0

  wait(2s)
  expect tab.has_text(
    css(".toast"),
    "Season 1 is over, and {fledged} broods fledged. The best is {fledged}.",
  )
  expect tab.texts(css(".record h3")) == ["Season 2", "Last season"] and rows(tab, 2) == expected
  expect tab.texts(css(".best")) == ["The most that any season has fledged is {fledged}."]

  wait(2s)
  expect tab.texts(css(".season, .clock")) == ["Season 2", "Morning of day 1"]
  expect tab.count(css(".toast")) == 1
}

test "left alone, the first season always fledges 877, on the same water each day" with test_tabs {
  set_time_limit(10m)
  tab = open_desert()
  tab.click("Hurry")
  wait(97s)
  expect tab.has_text(css(".toast"), "Season 1 is over, and 877 broods fledged. The best is 877.")

  tab.click("Season")
  expect rows(tab, 2) == [
    "1 125.5 L 1,177 0 0",
    "2 137.3 L 1,198 0 0",
    "3 109.7 L 928 0 0",
    "4 111.0 L 951 425 0",
    "5 104.4 L 944 877 0",
  ]
}

test "keys do nothing to the desert while the record is open" with test_tabs {
  set_time_limit(10m)
  tab = open_desert()
  tab.click("Season")
  for key in ["o", "p", "b", "escape"] { tab.press(key) }
  expect tab.count(role(:dialog)) == 0 and showers_held(tab) == "2 showers"
  expect tab.attribute("Pause", "aria-pressed") == "false" and tab.count(css(".legend")) == 0
}
