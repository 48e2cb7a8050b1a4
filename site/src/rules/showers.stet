// The showers that the viewer has to spend.

pub const most_showers = 3

pub type ShowerCount = Int where 0 <= it <= most_showers

pub type Showers { pub readonly held: ShowerCount = 2, pub readonly spent_today: Int = 0 }

pub fn Showers.new() -> Showers {
  claim result.held == 2 and result.spent_today == 0

  Showers {}
}

pub fn Showers.spend(edit self) {
  proved require @held > 0
  claim @held == old @held - 1 and @spent_today == old @spent_today + 1

  @held -= 1
  @spent_today += 1
}

// Gives back the latest shower. If none has been spent today, a dawn has come since, and may have
// brought the viewer up to three already.
pub fn Showers.take_back(edit self) {
  claim @held == min(old @held + 1, 3) and @spent_today == max(old @spent_today - 1, 0)

  @held = min(@held + 1, most_showers)
  @spent_today = max(@spent_today - 1, 0)
}

pub fn Showers.end_day(edit self) {
  claim @held == min(old @held + 1, 3) and @spent_today == 0

  @held = min(@held + 1, most_showers)
  @spent_today = 0
}

// A shower that's taken back costs nothing, whether or not a dawn came between.
pub proof fn taking_back_is_free(before: Showers, has_dawned: Bool) {
  require before.spent_today >= 0
  claim played_out(before, true, has_dawned) == played_out(before, false, has_dawned)
}

fn played_out(before: Showers, has_stray_tap: Bool, has_dawned: Bool) -> Showers? {
  if before.held == 0 { return none }

  var showers = before
  if has_stray_tap { showers.spend() }
  if has_dawned { showers.end_day() }
  if has_stray_tap { showers.take_back() }
  showers
}
