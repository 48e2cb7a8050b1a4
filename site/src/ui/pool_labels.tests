import random
import shading { vec2 }
import test_tabs { BoundingBox, BrowserTab, css, wait }
import ../sim/land { Land }
import ../viewer {
  check_fit, click_at, click_place, label_boxes, label_count, label_texts, middle_of, open_desert,
  opening_scene, pixel_of,
}

with test_tabs

// The labels that are in the window, once it's checked that each is wholly so, and covers nothing.
fn labels_in_sight(tab: BrowserTab, size: (Int, Int)) -> List<BoundingBox> {
  window = tab.bounding_box(css("canvas"))
  labels = label_boxes(tab).filter(label => label.overlaps(window))
  controls = tab.bounding_boxes(css(".heading hgroup, .tally, .legend, .hint, .undo, .toolbar"))
  check_fit(labels, size, controls)
  expect not tab.overflows_horizontally(css(".pool-labels li"))
  labels
}

test "each pool has its name, its water and its share of the nests just under it" {
  set_time_limit(10m)
  (tab, desert) = (open_desert(), opening_scene())
  (labels, boxes) = (label_texts(tab), label_boxes(tab))
  for id, name in ["Bone Pan", "Sky Mirror", "Honey Well"] {
    followers = desert.ledger.fathers.count(father => father.memory.favorite() == id)
    water = liters(desert.ledger.pools[id])
    expect labels[id].starts_with("{name} {water} {(followers + 8) / 16}% of nests")
    (x, y) = pixel_of(desert.pools[id].at)
    expect (boxes[id].x + boxes[id].width / 2.0 - x).abs() < 2.0 and 35.0 < boxes[id].y - y < 50.0
  }
}

test "a pool that's opened during a pause gets its label at once" {
  set_time_limit(10m)
  tab = open_desert()
  tab.click("Pause")
  tab.press("o")
  expect label_texts(tab).last() == "Sage Spring 0.0 L 0% of nests"
}

test "a pool at the bottom of the window has its label in sight" {
  set_time_limit(10m)
  tab = open_desert()
  click_place(tab, vec2(-500, 400))
  label = label_boxes(tab)[3]
  expect label.y + label.height <= 600.0
}

test "wherever a pool is opened, its label is near it, in the window, and clear of the controls" {
  set_time_limit(10m)
  (width, height) = each((960, 600), (360, 700), (700, 340))
  tab = open_desert(width: width, height: height)
  (right, bottom) = (F64(width), F64(height))

  // A fresh page has showers for two pools, so each one tries the top and bottom of one column.
  column = each(F64(2), right / 2.0, right - 2.0)
  points = [(column, F64(2)), (column, bottom - 2.0)]
  for point in points { click_at(tab, point) }

  expect tab.is_visible("Undo")
  expect labels_in_sight(tab, (width, height)).size == 5 and label_count(tab) == 5
  wait(6s)
  expect labels_in_sight(tab, (width, height)).size == 5 and label_count(tab) == 5

  labels = label_boxes(tab)
  for index, (x, y) in points {
    label = labels[3 + index]
    expect (label.y - y).abs() < 140.0

    // A label goes beside its pool if it would otherwise seem to be a neighbor's.
    is_beside = (x - x.clamp(label.x, label.x + label.width)).abs() <= 42.0
    expect (label.x + label.width / 2.0 - x).abs() < 90.0 or is_beside
  }
}

test "a label doesn't stay behind when its pool is out of sight" {
  var camera = Camera(Land(1.6), vec2(960, 600))
  camera.drag(vec2(480, 300), vec2(480, 300), 4)
  window = Area { left: 0, top: 0, right: 960, bottom: 600 }
  sheet = Sheet { window, room: window, label_width: 160, label_height: 36 }
  pools = [vec2(200, 0), vec2(300, 0), vec2(0, 200)].map(pool => disk_of(camera, pool))
  [some(at_edge), some(east), some(south)] = sheet.lay_out(pools) else panic("there's room")
  expect at_edge.right == 960 and east.left > 1020 and south.top > 600
}

test "a label moves down to clear the legend" {
  set_time_limit(10m)
  (width, height) = each((960, 600), (390, 844))
  tab = open_desert(width: width, height: height)
  click_at(tab, (F64(width) - 50.0, 2.0))
  label = label_boxes(tab)[3]
  tab.press("b")
  legend = tab.bounding_box(css(".legend"))
  expect legend.overlaps(label)
  expect not label_boxes(tab).any(moved => legend.overlaps(moved))
}

test "the label of a pool just south of Bone Pan doesn't cover Bone Pan's" {
  set_time_limit(10m)
  tab = open_desert()
  click_at(tab, (670.0, 515.0))
  wait(15s)
  expect labels_in_sight(tab, (960, 600)).size == 4 and label_count(tab) == 4

  // Bone Pan's is on the side that's away from the new pool, and a line joins each to its own.
  (labels, lines) = (label_boxes(tab), tab.bounding_boxes(css(".leaders g")))
  dots = tab.bounding_boxes(css(".leaders circle")).map(middle_of)
  bone_pan = pixel_of(opening_scene().pools[0].at)
  expect labels[0].y + labels[0].height < bone_pan.1
  for (index, (x, y)) in [(0, bone_pan), (3, (670.0, 515.0))] {
    BoundingBox { x: left, y: top, width, height } = labels[index]
    rim = BoundingBox { x: left - 1.0, y: top - 1.0, width: width + 2.0, height: height + 2.0 }
    expect lines[index].overlaps(rim)
    expect (dots[index].0 - x).abs() < 16.0 and (dots[index].1 - y).abs() < 16.0
  }
}

test "on a short phone that's left alone, the six labels of day 5 are apart" {
  set_time_limit(15m)
  tab = open_desert(width: 390, height: 664, has_touch: true)
  tab.press("h")
  wait(80s)
  expect tab.texts(css(".clock")) == ["Morning of day 5"]
  expect labels_in_sight(tab, (390, 664)).size == 6 and label_count(tab) == 6
}

test "nine labels stay apart, clear of the controls and still, in any window and any view" {
  set_time_limit(20m)
  tab = open_desert(width: 390, height: 664, has_touch: true)
  tab.press("h")

  // The first night opens a fourth pool, and the viewer crowds the rest into the south.
  for k, point in [(40.0, 590.0), (105.0, 555.0), (170.0, 555.0), (290.0, 555.0), (370.0, 590.0)] {
    if k is 0 | 3 | 4 { wait(20s) }
    click_at(tab, point)
  }

  // The figures change all morning, and no label moves.
  wait(1500ms)
  before = labels_in_sight(tab, (390, 664))
  for _ in 0..8 {
    wait(500ms)
    expect labels_in_sight(tab, (390, 664)) == before
  }

  tab.press("p")
  var rng = random.new(1)
  for (width, height) in [(390, 664), (320, 568), (360, 640), (667, 331), (960, 600)] {
    tab.resize(width, height)
    wait(250ms)
    for _ in 0..2 {
      tab.press("b")
      expect labels_in_sight(tab, (width, height)).size == 9
    }

    keys = ["z", "z", "b", "shift+up", "shift+down", "shift+down", "shift+left", "shift+right"]
    for _ in 0..10 {
      tab.press(keys[rng.below(keys.size)])
      _ = labels_in_sight(tab, (width, height))
    }

    for _ in 0..6 { tab.press("x") }
  }

  // This window has room for two rows of four, so the newest pool goes without.
  if tab.count(css(".legend")) == 1 { tab.press("b") }
  oldest = tab.texts(css(".pool-labels b"))[..8].list()
  tab.resize(640, 280)
  wait(250ms)
  expect labels_in_sight(tab, (640, 280)).size == 8 and tab.texts(css(".pool-labels b")) == oldest
}
