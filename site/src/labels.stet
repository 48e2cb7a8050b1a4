// Where the pools' labels go. They're all one size, and nothing here knows their figures, so a
// label stays put as those change.
import ./area { Area }

// A pool as the window shows it, with a little sand round it, in pixels.
pub data Disk { x: Int, y: Int, radius: Int }

// `room` is the part of the window that's between the heading and the controls.
pub data Sheet { window: Area, room: Area, label_width: Int, label_height: Int }
  where label_width > 0 and label_height > 0

// A label would rather go this many pixels farther from its pool than do each of these.
const cost_of_covering_pool = 300
const cost_of_crossing = 100
const cost_of_nearing_pool = 50

// In the first round, a label sees only those that were placed before it. In the second it sees
// them all, and in the third it can use a spot that one of those has since left. A fourth moved no
// label in 1,200 layouts that were drawn at random.
const rounds = 3

// Whether each label that shows is wholly in the room, and covers no other.
spec fn Sheet.is_tidy(self, labels: [Area?]) -> Bool {
  every index in 0..labels.size {
    if labels[index] is some(label) and label.overlaps(@window) {
      @room.holds(label) and every rival in 0..labels.size {
        if rival != index and labels[rival] is some(other) and other.overlaps(@window) {
          not other.overlaps(label)
        }
      }
    }
  }
}

// Each pool's label. If the room can't hold them all, the last pools have none.
pub fn Sheet.lay_out(self, pools: [Disk]) -> List<Area?> {
  claim result.size == pools.size and @is_tidy(result)

  // Labels that are free to go beside their pools leave gaps, which a small room can't afford.
  loose = @place_each(pools, keeps_to_rows: false)
  if loose.has(none) { @place_each(pools, keeps_to_rows: true) } else { loose }
}

// In each round, gives each pool in turn the best spot that's free.
fn Sheet.place_each(self, pools: [Disk], keeps_to_rows: Bool = false) -> List<Area?> {
  var labels: List<Area?> = List.filled(pools.size, none)
  for _ in 0..rounds {
    for index in 0..pools.size {
      last = labels[index].take()
      labels[index] = @best_spot(pools[index], last, pools, labels, keeps_to_rows)
    }
  }

  labels
}

fn Sheet.best_spot(
  self,
  pool: Disk,
  last: Area?,
  pools: [Disk],
  labels: [Area?],
  keeps_to_rows: Bool,
) -> Area? {
  // The label of a pool that's out of sight waits outside the window.
  if not pool.area().overlaps(@window) {
    return @spots_round(pool, []).first_where(spot => not spot.overlaps(@window))
  }

  taken = labels.filter_map(label => label)
  var spots = if keeps_to_rows {
    @rows()
  } else {
    @spots_round(pool, taken).map(spot => @moved_into_room(spot))
  }

  if last is some(spot) { spots.push(spot) }
  free = spots.filter(spot => @room.holds(spot) and not taken.any(label => label.overlaps(spot)))
  free.min_by(spot => cost(spot, pool, pools, labels))
}

fn Sheet.label_at(self, left: Int, top: Int) -> Area {
  Area { left, top, right: left + @label_width, bottom: top + @label_height }
}

// The first is under the pool and the next is over it, so those win a tie. The last resort is to go
// just past another label.
fn Sheet.spots_round(self, pool: Disk, labels: [Area]) -> List<Area> {
  (pan, width, height) = (pool.area(), @label_width, @label_height)
  lefts = [pool.x - width / 2, pan.right, pan.left - width, pan.left, pan.right - width]
  tops = [pan.bottom, pan.top - height, pool.y - height / 2]
    + labels.flat_map(label => [label.bottom, label.top - height])
  lefts.flat_map(left => tops.map(top => @label_at(left, top)))
}

fn Sheet.moved_into_room(self, spot: Area) -> Area {
  @label_at(
    max(min(spot.left, @room.right - @label_width), @room.left),
    max(min(spot.top, @room.bottom - @label_height), @room.top),
  )
}

// As many spots as the room holds, spread evenly over it in rows and columns.
fn Sheet.rows(self) -> List<Area> {
  (width, height) = (@room.right - @room.left, @room.bottom - @room.top)
  (columns, rows) = (width / @label_width, height / @label_height)
  var spots = List<Area>()
  for row in 0..rows {
    for column in 0..columns {
      spots.push(@label_at(@room.left + width * column / columns, @room.top + height * row / rows))
    }
  }

  spots
}

// How hard it would be to tell that a label at this spot is this pool's. `labels` are the other
// pools'.
fn cost(spot: Area, pool: Disk, pools: [Disk], labels: [Area?]) -> Int {
  (distance, leader) = (pool.distance_to(spot), pool.leader_from(spot).area())

  var total = max(pool.radius - distance, 0) + max(distance - pool.just_off_rim(), 0)
  for other in pools {
    if other.distance_to(spot) < other.water_radius() { total += cost_of_covering_pool }
    if other == pool { continue }
    if other.distance_to(spot) < distance + pool.clear_lead() { total += cost_of_nearing_pool }
    if other.distance_to(leader) < other.middle_radius() { total += cost_of_crossing }
  }

  for index, placed in labels {
    label = placed else continue
    if label.overlaps(leader) { total += cost_of_crossing }
    if spot.overlaps(pools[index].leader_from(label).area()) { total += cost_of_crossing }
  }

  total
}

// These four are shares of the radius, so that they suit any zoom.

// From the rim to here, one spot is as good as another. A gap that small is hardly seen, and
// shouldn't outweigh the preference for going under the pool.
fn Disk.just_off_rim(self) -> Int { @radius * 5 / 4 }

// A full pool's water reaches about this far. A label may cover the sand beyond it.
fn Disk.water_radius(self) -> Int { @radius * 3 / 4 }

// A label looks like this pool's only if every other pool is at least this much farther from it.
fn Disk.clear_lead(self) -> Int { @radius / 2 }

// A pool's own line ends within this, so another that passed through could be taken for it.
fn Disk.middle_radius(self) -> Int { @radius / 2 }

fn Disk.area(self) -> Area {
  Area { left: @x - @radius, top: @y - @radius, right: @x + @radius, bottom: @y + @radius }
}

// These two measure from its middle.
fn Disk.distance_to(self, area: Area) -> Int {
  @distance_to_point(@x.clamp(area.left, area.right), @y.clamp(area.top, area.bottom))
}

fn Disk.distance_to_point(self, x: Int, y: Int) -> Int {
  F64((x - @x).pow(2) + (y - @y).pow(2)).sqrt().to_int_clamped()
}

// The line that joins a label to its pool.
pub data Leader { from: (Int, Int), to: (Int, Int) }

// It ends well inside the pan, or has no length if the label is there already. From a label's side
// it starts halfway up, since a corner may be another label's too.
pub fn Disk.leader_from(self, label: Area) -> Leader {
  x = @x.clamp(label.left, label.right)
  y = if x == @x { @y.clamp(label.top, label.bottom) } else { (label.top + label.bottom) / 2 }
  (distance, short) = (@distance_to_point(x, y), @radius / 3)
  if distance <= short { return Leader { from: (x, y), to: (x, y) } }

  Leader { from: (x, y), to: (@x + (x - @x) * short / distance, @y + (y - @y) * short / distance) }
}

fn Leader.area(self) -> Area {
  Area {
    left: min(@from.0, @to.0),
    top: min(@from.1, @to.1),
    right: max(@from.0, @to.0),
    bottom: max(@from.1, @to.1),
  }
}
