// The controller's account of water that's taken out on purpose, which only saltwater can repay.
import ./refusal { Refusal }
import ./units { day, liter, tally, TankSize, Volume }

pub type WaterChange {
  pub readonly to_drain: Volume = 0,
  pub readonly owed: Volume = 0,  // drained, and not yet replaced
  pub readonly to_fill: Volume = 0,
  pub readonly minutes_open: Int = 0,
}
  // No more saltwater is ever ordered than was taken out.
  claim @to_fill <= @to_drain + @owed

pub fn WaterChange.new() -> WaterChange { WaterChange {} }

pub fn WaterChange.is_open(self) -> Bool { @to_drain + @owed > 0 }

pub fn WaterChange.pass_minute(edit self) {
  if @is_open() { tally(edit @minutes_open, 1) } else { @minutes_open = 0 }
}

pub fn WaterChange.is_overdue(self) -> Bool { @minutes_open > day }

pub fn WaterChange.allow_another_day(edit self) { @minutes_open = 0 }

pub fn WaterChange.order_drain(edit self, volume: Volume, size: TankSize) {
  if @to_drain + @owed + volume > size / 2 { fail Refusal.too_low }
  @to_drain += volume
}

pub fn WaterChange.order_fill(edit self, volume: Volume, stock: Volume) {
  if @to_fill + volume > @to_drain + @owed { fail Refusal.overfill }
  if volume > 0 and @to_fill + volume > stock { fail Refusal.empty }
  @to_fill += volume
}

pub fn WaterChange.record_drained(edit self, volume: Volume) {
  require volume <= @to_drain and @owed + volume <= 1_000_000 * liter

  @to_drain -= volume
  @owed += volume
}

// Gives up on the rest of the drain, and on the part of the fill that would have replaced it.
pub fn WaterChange.abandon_drain(edit self) {
  @to_drain = 0
  @to_fill = min(@to_fill, @owed)
}

pub fn WaterChange.record_filled(edit self, volume: Volume) {
  require @to_drain == 0 and volume <= @to_fill

  @to_fill -= volume
  @owed -= volume
}
