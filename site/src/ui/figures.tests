import shading { vec2 }
import test_tabs { css }
import ../census { liters }
import ../viewer { let_pass, open_desert, opening_scene, pixel_of, tap }

with test_tabs

test "the page says where the water is, and keeps that up to date" {
  set_time_limit(10m)
  (tab, desert) = (open_desert(), opening_scene())
  ledger = desert.ledger
  expect tab.texts(css(".tally div")) == [
    "In pools {liters(ledger.pools.sum())}",
    "In feathers {liters(ledger.fathers.sum(father => father.carried()))}",
    "Drunk {liters(ledger.drunk)}",
    "Evaporated {liters(ledger.evaporated)}",
  ]
  thirsty = desert.birds.count(bird => bird.last_delivery < 150)
  expect tab.texts(css(".thirst")) == ["{(thirsty + 8) / 16}% of broods thirsty"]
  expect tab.texts(css(".clock")) == ["Morning of day 2"]

  let_pass(tab, 1s)
  expect tab.texts(css(".tally div"))[2] != "Drunk {liters(ledger.drunk)}"
}

test "each pool has its name and its share of the nests just under it" {
  set_time_limit(10m)
  (tab, desert) = (open_desert(), opening_scene())
  (labels, boxes) = (tab.texts(css(".pool-labels li")), tab.bounding_boxes(css(".pool-labels li")))
  for id, name in ["Bone Pan", "Sky Mirror", "Honey Well"] {
    followers = desert.ledger.fathers.count(father => father.memory.favorite() == id)
    expect labels[id].starts_with("{name} {(followers + 8) / 16}% of nests")
    (x, y) = pixel_of(desert.pools[id].at)
    expect (boxes[id].x + boxes[id].width / 2.0 - x).abs() < 2.0 and 35.0 < boxes[id].y - y < 50.0
  }
}

test "a pool that's opened during a pause gets its label at once" {
  set_time_limit(10m)
  tab = open_desert()
  tab.click("Pause")
  tab.press("o")
  expect tab.texts(css(".pool-labels li")).last() == "Sage Spring 0% of nests"
}

test "a pool at the bottom of the window has its label in sight" {
  set_time_limit(10m)
  tab = open_desert()
  tap(tab, vec2(-500, 400))
  label = tab.bounding_boxes(css(".pool-labels li"))[3]
  expect label.y + label.height <= 600.0
}
