import math { tau }
import random

// A window as the page lays it out, with a heading and controls of these heights.
fn sheet_of(width: Int, height: Int, heading: Int = 106, controls: Int = 92) -> Sheet {
  window = Area { left: 0, top: 0, right: width, bottom: height }
  room = Area { ..window, top: heading, bottom: height - controls }
  Sheet { window, room, label_width: 152, label_height: 36 }
}

// Pools in a desert that just fills the window, as near each other as the desert allows.
fn scatter(seed: Int, sheet: Sheet, count: Int) -> List<Disk> {
  var rng = random.new(seed), pools = List<Disk>()
  (width, height) = (sheet.window.right, sheet.window.bottom)
  radius = (61.0 * (F64(width * height) / 1_200_000.0).sqrt()).to_int_clamped()
  while pools.size < count {
    (x, y) = (rng.below(width), rng.below(height))
    if pools.all(pool => (pool.x - x).pow(2) + (pool.y - y).pow(2) >= (2 * radius).pow(2)) {
      pools.push(Disk { x, y, radius })
    }
  }

  pools
}

type Extent = Int where 200 <= it <= 1400
type PoolCount = Int where 1 <= it <= 9

test "the first pools get as many labels as the room holds, each with a line to its own pool" (
  width: Extent,
  height: Extent,
  count: PoolCount,
  seed: u16,
) {
  sheet = sheet_of(width, height)
  pools = scatter(seed, sheet, count)
  holds = (width / 152) * ((height - 106 - 92) / 36)
  for index, placed in sheet.lay_out(pools) {
    expect (placed is not none) == (index < holds)
    label = placed else continue
    expect label.right - label.left == 152 and label.bottom - label.top == 36

    (pool, leader) = (pools[index], pools[index].leader_from(label))
    expect label.has(leader.from.0, leader.from.1)
    expect (leader.to.0 - pool.x).pow(2) + (leader.to.1 - pool.y).pow(2) <= (pool.radius / 2).pow(2)
  }
}

test "a window that holds just nine labels shows them all, and one with no room shows none" {
  sheet = sheet_of(3 * 152, 106 + 3 * 36 + 92)
  for seed in 0..50 { expect not sheet.lay_out(scatter(seed, sheet, 9)).has(none) }

  squashed = sheet_of(640, 150)
  expect squashed.lay_out(scatter(1, squashed, 3)) == [none, none, none]
}

test "of two pools side by side in the open, each label is nearer its own and covers neither" {
  sheet = sheet_of(960, 600, heading: 67, controls: 97)
  for degrees in 0..360 by 5 {
    angle = F64(degrees) * tau / 360.0
    (x, y) = ((angle.cos() * 84.0).to_int_clamped(), (angle.sin() * 84.0).to_int_clamped())
    pools = [Disk { x: 480, y: 290, radius: 42 }, Disk { x: 480 + x, y: 290 + y, radius: 42 }]
    for index, placed in sheet.lay_out(pools) {
      label = placed else panic("there's room")
      expect 40 <= pools[index].distance_to(label) < pools[1 - index].distance_to(label) - 20
    }
  }
}

test "the label of a pool that's just out of sight doesn't poke into the window" {
  sheet = sheet_of(960, 600)
  for (x, y) in [(-42, 300), (1002, 300), (480, -42), (480, 642)] {
    label = sheet.lay_out([Disk { x, y, radius: 42 }])[0] else panic("it has a label")
    expect not label.overlaps(sheet.window)
  }
}
