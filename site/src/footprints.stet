// Where buttons have just been. Nobody can know what a press there meant, so it does nothing to the
// desert. Times are real ones, in milliseconds.
import ./area { Area }

const footprint_ms = 1000

// A busy page may hear of a press this long after it was made.
const longest_delay_ms = 10_000

data Footprint { area: Area, fades_at: Int }

// `buttons` is where they were at the last look.
pub type Footprints { buttons: List<Area> = [], footprints: List<Footprint> = [] }

pub fn Footprints.new() -> Footprints {
  claim result.buttons.is_empty() and result.footprints.is_empty()

  Footprints {}
}

pub fn Footprints.cover(self, x: Int, y: Int, time: Int) -> Bool {
  @footprints.any(footprint => time < footprint.fades_at and footprint.area.has(x, y))
}

// Takes note of where the buttons are now. One that has moved has left its old place.
pub fn Footprints.look(edit self, take buttons: List<Area>, now: Int) {
  claim @buttons == old buttons

  // Wherever a button has gone from is covered for one second. Nothing else changes.
  claim every x: Int, y: Int, time: Int {
    has_just_gone = any was in old @buttons { was.has(x, y) and not @buttons.has(was) }
    if time >= now - longest_delay_ms {
      @cover(x, y, time) == ((old self).cover(x, y, time) or (has_just_gone and time < now + 1000))
    }
  }

  @footprints.retain(footprint => footprint.fades_at > now - longest_delay_ms)
  for area in @buttons {
    if not buttons.has(area) {
      @footprints.push(Footprint { area, fades_at: now + footprint_ms })
    }
  }

  @buttons = buttons
}

test "a footprint lasts a second, even for a press that the page hears of late" {
  undo = Area { left: 600, top: 490, right: 680, bottom: 534 }
  var footprints = Footprints()
  footprints.look([undo], 0)
  expect not footprints.cover(640, 500, 0)

  for now in [5000, 5500, 8000] { footprints.look([], now) }
  expect footprints.cover(600, 534, 5999) and not footprints.cover(600, 534, 6000)
  expect not footprints.cover(599, 534, 5000) and not footprints.cover(600, 535, 5000)

  footprints.look([], 16_000)
  expect footprints.footprints.is_empty()
}
