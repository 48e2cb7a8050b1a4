// One nest's chicks: what they've drunk today, and how far they've grown.
import ./drops { drops_per_milliliter }
import ./memory { Load }

// A brood grows on a day's water if that's at least this much.
pub const daily_need = 60 * drops_per_milliliter

pub const fledging_stage = 4

// A brood is thirsty after a delivery of less than this, which is 7.5 ml.
const enough_to_drink = 75 * drops_per_milliliter / 10

pub type Stage = Int where 0 <= it <= fledging_stage

// `water` is the drops that it has drunk since dawn. `last_drink` is none until its first delivery,
// and decides whether it's thirsty. Don't use its father's `last_delivery` for that, since he may
// have brought it to last season's brood.
pub type Brood {
  pub readonly stage: Stage = 0,
  pub readonly water: Int = 0,
  pub readonly last_drink: Load? = none,
}
  claim @water >= 0

pub fn Brood.new() -> Brood {
  claim result.stage == 0 and result.water == 0 and not result.is_thirsty()

  Brood {}
}

pub fn Brood.is_fledged(self) -> Bool {
  claim result == (@stage == 4)

  @stage == fledging_stage
}

pub fn Brood.is_thirsty(self) -> Bool {
  claim if @is_fledged() { not result }

  not @is_fledged() and @last_drink is some(drops) and drops < enough_to_drink
}

// Whether the day's water so far will take it up a stage at dawn.
pub fn Brood.will_grow(self) -> Bool {
  claim result == (@stage < 4 and @water >= 60 * 20)

  not @is_fledged() and @water >= daily_need
}

pub fn Brood.next_stage(self) -> Stage {
  claim result == if @stage < 4 and @water >= 60 * 20 { @stage + 1 } else { @stage }

  if @will_grow() { @stage + 1 } else { @stage }
}

pub fn Brood.drink(edit self, drops: Load) {
  claim @water == old @water + drops and @stage == old @stage

  @water += drops
  @last_drink = drops
}

// No surplus carries over to the next day.
pub fn Brood.end_day(edit self) {
  claim @stage == old @next_stage() and @water == 0

  (@stage, @water) = (@next_stage(), 0)
}
