// Water is counted in whole drops, so that none is lost to rounding. The code takes their size
// from here. Claims and tests spell it out, as in `60 * 20`, so that they would catch a slip in it.

pub const drops_per_milliliter = 20
pub const drops_per_liter = 1000 * drops_per_milliliter

pub fn liters(drops: Int) -> Text { "{(in_milliliters(drops) / 1000.0).to_fixed(1)} L" }

pub fn milliliters(drops: Int) -> Text { "{in_milliliters(drops).to_fixed(1)} ml" }

// The same, but it never shows more than there is.
pub fn milliliters_rounded_down(drops: Int) -> Text {
  tenths = drops * 10 / drops_per_milliliter
  "{(F64(tenths) / 10.0).to_fixed(1)} ml"
}

fn in_milliliters(drops: Int) -> F64 { F64(drops) / F64(drops_per_milliliter) }

expect liters(5_000_000) == "250.0 L" and liters(3200) == "0.2 L"
expect milliliters(500) == "25.0 ml"
expect milliliters_rounded_down(1199) == "59.9 ml" and milliliters_rounded_down(1200) == "60.0 ml"
