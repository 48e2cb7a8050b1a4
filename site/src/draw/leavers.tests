import test_tabs { TestColor }
import ../viewer { color_of, hurry_through, is_chick, open_desert, opening_scene }

test "a brood leaves from its nest, and has gone a long way as it fades" {
  departure = Departure { nest: vec2(100, 50), stage: each(0, 3, 4) }
  pools = [Pool(0, vec2(160, 50), 0)]
  (first, last) =
    (Leaver.of(departure, 7, pools, 0), Leaver.of(departure, 7, pools, leaving_seconds))
  expect (first.at - departure.nest).length() < 4 and first.opacity == 1 and last.opacity == 0
  if departure.stage == 4 {
    expect last.at.x > 250 and last.wingspan > 1
  } else {
    expect 60 < last.at.x < 80 and last.wingspan == 0
  }
}

fn is_fledgling(color: TestColor) -> Bool {
  color.r > 245 and 220 < color.g < 240 and color.b < 175
}

// Where the first chick of each brood that flies, or that walks, should be.
fn places(desert: Desert, is_flying: Bool) -> List<Vec2> {
  seconds = (F32(desert.tick % 1600) + 0.33) / 20
  List
    .filled_by(
      desert.departures.size,
      k => Leaver.of(desert.departures[k], 3 * k, desert.pools, seconds),
    )
    .filter(leaver => (leaver.wingspan > 0) == is_flying and leaver.size > 1.5)
    .map(leaver => leaver.at)
    .filter(at => desert.land.confine(at) == at)[..20]
}

test "fledglings are seen to fly off, and at the season's end the rest walk away" with test_tabs {
  set_time_limit(15m)
  tab = open_desert(pixel_ratio: 2.0)
  var desert = opening_scene()
  tab.click("Hurry")

  // These end six seconds after the dawn of day 5, and of the next season.
  for ticks in [6200, 1600] {
    hurry_through(tab, ticks)
    for _ in 0..ticks { desert.step() }
    expect places(desert, true).count(place => is_fledgling(color_of(tab, place))) >= 18
  }

  expect places(desert, false).count(place => is_chick(color_of(tab, place))) >= 16
}
