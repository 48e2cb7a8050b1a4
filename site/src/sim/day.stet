// The desert's clock, which counts whole ticks. The morning takes up most of a day, since that's
// when the birds fly.

pub const ticks_per_second = 20
pub const ticks_per_day = 80 * ticks_per_second

// `heat` is how fast the pools evaporate, and `starts_at` is a percentage of the day.
pub table Period | label: Str  | starts_at: Int | heat: Int | is_commute: Bool {
  dawn           | "Dawn"      | 0              | 1         | true
  morning        | "Morning"   | 10             | 3         | true
  afternoon      | "Afternoon" | 68             | 12        | false
  dusk           | "Dusk"      | 78             | 2         | false
  night          | "Night"     | 86             | 0         | false
}

pub fn period_at(tick: Int) -> Period {
  percent = tick.floor_mod(ticks_per_day) * 100 / ticks_per_day
  Period.all.last_where(period => period.starts_at <= percent) else panic("dawn starts at 0")
}

// Whether this is the period's first tick.
pub fn Period.begins(self, tick: Int) -> Bool {
  period_at(tick) == self and period_at(tick - 1) != self
}

expect period_at(0) == :dawn and period_at(160) == :morning and period_at(1599) == :night
expect Period.dawn.begins(1600) and not Period.dawn.begins(1601)
expect List.filled_by(3200, tick => tick).filter(tick => Period.night.begins(tick)) == [1376, 2976]
