fn Falcon.run(edit self, ticks: Int) {
  for _ in 0..ticks { @step() }
}

test "she circles the place that she's sent to, even if it's her own tree" {
  goal = each(vec2(500, -300), perch)
  var falcon = Falcon()
  falcon.send(goal, 300)
  falcon.run(100)
  for _ in 0..150 {
    falcon.step()
    expect 25 < (falcon.at - goal).length() < 45
    expect falcon.scares(goal) and not falcon.scares(goal + vec2(110, 0))
  }
}

test "she goes back to her tree, where she scares nobody" {
  var falcon = Falcon()
  falcon.send(vec2(500, -300), 100)
  falcon.run(300)
  expect (falcon.at - perch).length() < 1 and not falcon.scares(perch)
}
