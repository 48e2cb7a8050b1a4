import test_tabs { css }
import ../viewer { let_pass, open_desert, opening_scene }

with test_tabs

test "the page says where the water is, and keeps that up to date" {
  set_time_limit(10m)
  (tab, desert) = (open_desert(), opening_scene())
  ledger = desert.ledger
  expect tab.texts(css(".tally div")) == [
    "In pools {liters(ledger.pools.sum())}",
    "In feathers {liters(ledger.fathers.sum(father => father.carried()))}",
    "Drunk {liters(ledger.drunk)}",
    "Evaporated {liters(ledger.evaporated)}",
  ]
  thirsty = ledger.season.broods.count(brood => brood.last_drink is some(drops) and drops < 150)
  expect tab.texts(css(".thirst")) == ["{(thirsty + 8) / 16}% of broods thirsty"]
  expect tab.texts(css(".season, .clock")) == ["Season 1", "Morning of day 1"]

  let_pass(tab, 1s)
  expect tab.texts(css(".tally div"))[2] != "Drunk {liters(ledger.drunk)}"
}
