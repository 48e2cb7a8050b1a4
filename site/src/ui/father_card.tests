import test_tabs { css, wait }
import ../rules/drops { milliliters }
import ../viewer {
  click_at, click_place, drag, is_water, label_boxes, let_pass, open_desert, opening_scene,
  paleness,
}

with test_tabs

test "a tap picks out a father, and shows his water and his memories" {
  set_time_limit(10m)
  (tab, desert) = (open_desert(pixel_ratio: 2.0), opening_scene())
  bird = desert.birds.first_where(bird => {
    father = desert.ledger.fathers[bird.id]
    bird.activity is :flying_home
      and bird.at.x < -480
      and father.is_visiting(1)
      and father.memory.favorite() == 1
  }) else panic("nobody is flying home to the west")

  father = desert.ledger.fathers[bird.id]

  tab.click("Follow")
  click_place(tab, bird.at)
  expect tab.texts(css(".father hgroup"))
    == ["Racing home from Sky Mirror He remembers no better pool."]
  expect tab.texts(css(".father .load"))
    == ["Carrying {milliliters(father.carried())} of {milliliters(father.soaked())} soaked up"]
  expect tab.texts(css(".father .brood")) == ["Brood at stage 0 of 4 · 0.0 ml today"]
  expect tab.texts(css(".father li"))[0]
    == "Sky Mirror {milliliters(father.memory.delivery(1) else 0)}"

  tab.click("Stop following")
  expect tab.count(css(".father")) == 0
}

test "the father who's followed has a bright circle round him" {
  set_time_limit(10m)
  tab = open_desert(pixel_ratio: 2.0)

  // He has only just come home, so he'll stay put for a while.
  bird = opening_scene().birds
      .first_where(bird => bird.activity is :resting and bird.ticks < 10 and bird.at.y.abs() < 200)
    else panic("nobody has just come home")
  expect paleness(tab, bird.at, 11.5) < 160
  tab.click("Follow")
  click_place(tab, bird.at)
  let_pass(tab, 250ms)
  expect paleness(tab, bird.at, 11.5) > 200
}

test "a click on a flying father picks him, though another is about to be nearer" {
  set_time_limit(10m)
  tab = open_desert()
  tab.press("p")
  tab.click("Follow")

  // The wheel zooms in nine times on the middle, and a drag brings back what was at (388, 110).
  for _ in 0..10 { tab.scroll_by(css("canvas"), 0.0, -200.0) }
  for _ in 0..8 { drag(tab, (400.0, 200.0), (400.0 + 92.0, 200.0 + 190.0)) }

  let_pass(tab, 250ms)

  // A test's first frame has already taken him two units west, so the click is just behind his
  // breast.
  expect is_water(tab.color_at(css("canvas"), 376.0, 106.0))
  click_at(tab, (388.0, 110.0))
  expect tab.texts(css(".father h2")) == ["Racing home from Honey Well"]
  expect tab.texts(css(".father .load"))[0].starts_with("Carrying")
}

type Look = by_key | by_drag | zoom_out

test "the view goes with a father until it's moved, and his card stays open after that" {
  set_time_limit(10m)
  look = each(Look.by_key, :by_drag, :zoom_out)
  tab = open_desert()
  for key in ["z", "z", "z", "f"] { tab.press(key) }
  wait(1s)
  expect tab.texts(css(".father h2")) == ["Flying to Honey Well"]
  at_first = label_boxes(tab)
  wait(2s)
  expect label_boxes(tab) != at_first

  match look {
    :by_key => tab.press("shift+left")
    :by_drag => drag(tab, (480.0, 300.0), (580.0, 300.0))
    :zoom_out => tab.press("x")
  }

  before = label_boxes(tab)
  var has_moved = false
  for _ in 0..20 {
    wait(250ms)
    if label_boxes(tab) != before { has_moved = true }
  }

  expect has_moved == (look is :zoom_out)
  expect tab.texts(css(".father h2")) == ["Racing home from Honey Well"]
}
