import ./sim/land { Land }

test "his story follows him through a scouting trip, and on to an ordinary one" {
  var desert = Desert(1, Land(1.6), 1), told = List<Text>()
  _ = desert.send_free_shower(desert.birds[0].route.nest * 0.5)
  while told.size < 6 {
    desert.step()
    story = Story.of(desert, 0)
    line = "{story.doing}. {story.reason}"
    if desert.flights.size > 0 and told.last() != line { told.push(line) }
  }

  expect told == [
    "Flying to Bone Pan. This is a scouting trip.",
    "Landing at Bone Pan. This is a scouting trip.",
    "Soaking at Bone Pan. This is a scouting trip.",
    "Racing home from Bone Pan. This is a scouting trip.",
    "At the nest. His chicks need more today.",
    "Flying to Bone Pan. He remembers no better pool.",
  ]
}

test "every father's memories begin with his favorite" {
  desert = Desert.opening_scene(Land(1.6))
  stories = List.filled_by(desert.birds.size, id => Story.of(desert, id))
  expect stories.any(story => story.memories.size > 1)
  for id, story in stories {
    expect story.memories.first()?.pool == desert.ledger.fathers[id].memory.favorite()
  }
}

test "his card never says that a brood has had 60 ml when it's a drop short" {
  var brood = Brood()
  expect explain(none, brood) == "His new chicks haven't drunk yet."
  for drops in [400, 400, 399] { brood.drink(drops) }
  expect describe_brood(brood) == "Brood at stage 0 of 4 · 59.9 ml today"
  brood.drink(1)
  expect describe_brood(brood) == "Brood at stage 0 of 4 · 60.0 ml today"

  brood.end_day()
  brood.drink(300)
  expect describe_brood(brood) == "Brood at stage 1 of 4 · 15.0 ml today"
}

fn brood_after(deliveries: [Load]) -> Brood {
  var brood = Brood()
  for drops in deliveries { brood.drink(drops) }
  brood
}

test "his chicks have drunk well only once they've had 60 ml today" {
  expect explain(none, brood_after([400, 399, 400])) == "His chicks need more today."
  var brood = brood_after([400, 400, 400])
  expect explain(none, brood) == "His chicks have drunk well."
  brood.end_day()
  expect explain(none, brood) == "His chicks need more today."
}

test "they're still thirsty after a delivery of 5 ml, whatever they've had today" {
  expect explain(none, brood_after([400, 100])) == "His chicks are still thirsty."
  expect explain(none, brood_after([400, 400, 400, 100])) == "His chicks are still thirsty."
}

test "his card says when his chicks have flown" {
  var desert = Desert(1, Land(1.6), 1)
  _ = desert.send_free_shower(desert.birds[0].route.nest * 0.9)
  while desert.ledger.season.day() < 5 { desert.step() }
  story = Story.of(desert, 0)
  expect story.reason == "His chicks have flown."
  expect story.brood == "Fledged at stage 4 of 4 · 0.0 ml today"
}
