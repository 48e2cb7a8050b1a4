// The showers that the viewer has to spend.

pub const most_showers = 3

pub type ShowerCount = Int where 0 <= it <= most_showers

pub type Showers { pub readonly held: ShowerCount = 2, pub readonly spent_today: Int = 0 }

pub fn Showers.new() -> Showers {
  claim result.held == 2 and result.spent_today == 0

  Showers {}
}

pub fn Showers.spend(edit self) {
  proved require @held > 0
  claim @held == old @held - 1 and @spent_today == old @spent_today + 1

  @held -= 1
  @spent_today += 1
}

pub fn Showers.end_day(edit self) {
  claim @held == min(old @held + 1, 3) and @spent_today == 0

  @held = min(@held + 1, most_showers)
  @spent_today = 0
}
