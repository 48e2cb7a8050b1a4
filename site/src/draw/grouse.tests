import shading { Vec2 }
import test_tabs
import ../viewer { color_of, is_water, open_desert, opening_scene, paleness }

with test_tabs

// The first frame is drawn a third of the way through a tick.
fn first_seen_at(bird: Bird) -> Vec2 { bird.position(0.33) }

test "fathers fly out buff, and come home with blue breasts" {
  set_time_limit(10m)
  (tab, desert) = (open_desert(pixel_ratio: 2.0), opening_scene())
  high = desert.birds.filter(bird => bird.height(0) == 1)
  dry = high
    .filter(bird => bird.activity is :flying_out)[..20]
    .map(bird => color_of(tab, first_seen_at(bird)))
  wet = high
    .filter(bird => desert.ledger.fathers[bird.id].carried() > 400)[..20]
    .map(bird => color_of(tab, first_seen_at(bird)))

  // A few are hidden under other birds.
  expect dry.count(color => color.g > 150 and color.r > color.g > color.b) >= 16
  expect wet.count(is_water) >= 16
}

test "a scout has a ring round him" {
  set_time_limit(10m)
  (tab, desert) = (open_desert(pixel_ratio: 2.0), opening_scene())
  for is_scouting in [true, false] {
    birds = desert.birds.filter(
      bird => bird.height(0) == 1
        and desert.ledger.fathers[bird.id].trip?.is_scouting == is_scouting
    )
    ringed = birds[..8].count(bird => {
      at = first_seen_at(bird)
      paleness(tab, at, 7.2) > paleness(tab, at, 10) + 17
    })

    expect if is_scouting { ringed >= 6 } else { ringed <= 2 }
  }
}
