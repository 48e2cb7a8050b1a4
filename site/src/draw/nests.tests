import test_tabs { BrowserTab }
import ../viewer { hurry_through, is_chick, lone_birds, open_desert, opening_scene }

// A measure of how much ground the chicks cover, at these distances from the birds' nests.
fn chick_area(tab: BrowserTab, birds: [Bird], radii: [Int]) -> Int {
  birds.sum(
    bird => radii.sum(
      radius => radius * viewer.ring(tab, bird.route.nest, F32(radius)).count(is_chick)
    )
  )
}

test "chicks are larger at each stage, and a fledged brood's nest is empty" with test_tabs {
  set_time_limit(15m)
  tab = open_desert(pixel_ratio: 2.0)
  var desert = opening_scene()
  tab.click("Hurry")

  // By the morning of day 5, there are broods at every stage.
  hurry_through(tab, 6700)
  for _ in 0..6700 { desert.step() }
  (lone, broods) = (lone_birds(desert), desert.ledger.season.broods)
  areas = List.filled_by(4, stage => {
    away = lone.filter(bird => broods[bird.id].stage == stage and bird.activity is not :resting)
    chick_area(tab, away[..6], [1, 2, 3, 4])
  })

  for stage in 1..4 { expect areas[stage] > areas[stage - 1] }

  // Their father sits in the middle, so this looks all round him.
  expect chick_area(tab, lone.filter(bird => broods[bird.id].is_fledged())[..6], [4, 5]) < 10
}
