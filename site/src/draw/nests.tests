import test_tabs { BrowserTab, TestColor }
import ../viewer { hurry_through, is_chick, let_pass, lone_birds, open_desert, opening_scene }

with test_tabs

// A measure of how much ground the chicks cover, at these distances from the birds' nests.
fn chick_area(tab: BrowserTab, birds: [Bird], radii: [Int]) -> Int {
  birds.sum(
    bird => radii.sum(
      radius => radius * viewer.ring(tab, bird.route.nest, F32(radius)).count(is_chick)
    )
  )
}

test "chicks are larger at each stage, and a fledged brood's nest is empty" {
  set_time_limit(15m)
  tab = open_desert(pixel_ratio: 2.0)
  var desert = opening_scene()
  tab.click("Hurry")

  // By the morning of day 5, there are broods at every stage.
  hurry_through(tab, 6700)
  for _ in 0..6700 { desert.step() }
  (lone, broods) = (lone_birds(desert), desert.ledger.season.broods)
  areas = List.filled_by(4, stage => {
    away = lone.filter(bird => broods[bird.id].stage == stage and bird.activity is not :resting)
    chick_area(tab, away[..6], [1, 2, 3, 4])
  })

  for stage in 1..4 { expect areas[stage] > areas[stage - 1] }

  // Their father sits in the middle, so this looks all round him.
  expect chick_area(tab, lone.filter(bird => broods[bird.id].is_fledged())[..6], [4, 5]) < 10
}

fn is_down(color: TestColor) -> Bool { color.g > 110 and color.b < color.g - 20 }

test "chicks wait in the nests of fathers who are away" {
  set_time_limit(10m)
  tab = open_desert(pixel_ratio: 2.0)

  // These are under the blue fan, where nothing else is yellow.
  away =
    opening_scene().birds.filter(bird => bird.activity is :soaking and bird.route.nest.x < -450)
  nests = away[..10].map(bird => bird.route.nest)
  expect nests.count(
    nest => (viewer.ring(tab, nest, 1.1) + viewer.ring(tab, nest, 1.9)).any(is_down)
  ) >= 8
  expect nests.count(nest => viewer.ring(tab, nest, 5).any(is_down)) <= 3
}

test "after the falcon's raid, thirsty broods have dark rings round them" {
  set_time_limit(10m)
  tab = open_desert(pixel_ratio: 2.0)
  var desert = opening_scene()
  let_pass(tab, 18s)
  for _ in 0..18 * ticks_per_second { desert.step() }

  for is_thirsty in [true, false] {
    birds =
      desert.birds.filter(bird => desert.ledger.season.broods[bird.id].is_thirsty() == is_thirsty)

    // The ring spreads and fades, so it may be at any of these radii, or between two calls.
    calling = birds[..5].count(bird => {
      reds = [F32(4), 5, 6, 7, 8, 12].map(
        radius => viewer.ring(tab, bird.route.nest, radius).sum(color => color.r) / 12
      )
      reds.any(red => red < reds[5] - 40)
    })

    expect if is_thirsty { calling >= 2 } else { calling == 0 }
  }
}
