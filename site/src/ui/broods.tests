import shading { Vec2, vec2 }
import test_tabs { BrowserTab, TestColor, css }
import ../sim/desert { Desert }
import ../viewer { color_of, let_pass, lone_birds, open_desert, opening_scene }

with test_tabs

// Which of the map's four kinds a brood is, worked out apart from Season.standing. They're in the
// legend's order: fledged, too far behind, had 60 ml and still short.
fn kind_of(desert: Desert, nest: Size) -> Size {
  brood = desert.ledger.season.broods[nest]
  missed_days = desert.ledger.season.days.size - brood.stage
  if brood.stage == 4 {
    0
  } else if missed_days > 1 {
    1
  } else if brood.water >= 1200 {
    2
  } else {
    3
  }
}

fn legend_of(desert: Desert) -> List<Text> {
  List.filled_by(4, kind => {
    count = desert.birds.count(bird => kind_of(desert, bird.id) == kind)
    "{["Fledged", "Too far behind", "Had 60 ml", "Still short"][kind]} {count.with_commas()}"
  })
}

test "the button and the key turn the map on and off, and it dims the fans" {
  set_time_limit(10m)
  (tab, desert) = (open_desert(), opening_scene())
  threads = desert.flights[..200].map(flight => flight.route.point(0.6))
  bright = median_paleness(tab, threads)
  expect tab.count(css(".legend")) == 0
  tab.click("Pause")
  tab.click("Broods")
  let_pass(tab, 250ms)
  expect tab.texts(css(".legend div")) == legend_of(desert)
  expect tab.attribute("Broods", "aria-pressed") == "true"
  expect median_paleness(tab, threads) < bright - 30

  tab.press("b")
  let_pass(tab, 250ms)
  expect tab.count(css(".legend")) == 0 and median_paleness(tab, threads) == bright
}

// Marks and birds lie over some of the places.
fn median_paleness(tab: BrowserTab, places: [Vec2]) -> Int {
  places[..41].map(place => color_of(tab, place).g).sorted()[20]
}

const colors = [(255, 255, 255), (255, 122, 184), (72, 216, 255), (255, 212, 40)]

// Five places near a nest, and which of them each kind's shape covers.
const probes = [vec2(0, 2.5), vec2(4.2, 4.2), vec2(-5.3, -2.4), vec2(0, -2.8), vec2(4.6, 2.3)]
const shapes = ["#.#..", ".#...", "#..#.", "#..##"]

fn is_near(color: TestColor, wanted: (Int, Int, Int)) -> Bool {
  (color.r - wanted.0).abs() + (color.g - wanted.1).abs() + (color.b - wanted.2).abs() < 90
}

// Looks at three nests of each kind, which stand clear of their neighbors.
fn check_marks(tab: BrowserTab, desert: Desert) {
  for kind in 0..4 {
    lone = lone_birds(desert).filter(bird => kind_of(desert, bird.id) == kind)
    for bird in lone[..3] {
      covered = probes.map(probe => is_near(color_of(tab, bird.route.nest + probe), colors[kind]))
      expect covered.map(is_covered => if is_covered { "#" } else { "." }).join("") == shapes[kind]
    }
  }
}

test "each kind of brood has its own shape and color, by day and by night, and the legend counts them" {
  set_time_limit(15m)
  tab = open_desert(pixel_ratio: 2.0)
  var desert = opening_scene()
  tab.press("b")
  tab.press("h")

  // These are the morning and the night of day 5.
  for seconds in [86, 8] {
    let_pass(tab, 1s * seconds)
    for _ in 0..80 * seconds { desert.step() }
    expect tab.texts(css(".legend div")) == legend_of(desert)
    check_marks(tab, desert)
  }

  expect tab.texts(css(".clock")) == ["Night of day 5"]
}
