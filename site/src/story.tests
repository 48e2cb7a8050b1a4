import ./sim/land { Land }

test "his story follows him through a scouting trip, and on to an ordinary one" {
  var desert = Desert(1, Land(1.6), 1), told = List<Text>()
  _ = desert.rain_at(desert.birds[0].route.nest * 0.5)
  while told.size < 6 {
    desert.step()
    story = Story.of(desert, 0)
    line = "{story.doing}. {story.reason}"
    if desert.flights.size > 0 and told.last() != line { told.push(line) }
  }

  expect told == [
    "Flying to Bone Pan. This is a scouting trip.",
    "Landing at Bone Pan. This is a scouting trip.",
    "Soaking at Bone Pan. This is a scouting trip.",
    "Racing home from Bone Pan. This is a scouting trip.",
    "At the nest. His chicks have drunk well.",
    "Flying to Bone Pan. He remembers no better pool.",
  ]
}

test "every father's memories begin with his favorite" {
  desert = Desert.opening_scene(Land(1.6))
  stories = List.filled_by(desert.birds.size, id => Story.of(desert, id))
  expect stories.any(story => story.memories.size > 1)
  for id, story in stories {
    expect story.memories.first()?.pool == desert.ledger.fathers[id].memory.favorite()
  }
}
