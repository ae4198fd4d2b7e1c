// The controller's own account of the water, against which it checks the level sensor.
//
// Take any earlier reading, add what has been pumped since, and subtract the most and the least
// that can have evaporated. An honest sensor now reads between those two. Only the tightest bounds
// from all the earlier readings matter, so two numbers stand for the whole history, and a quiet
// month earns no credit for a flood.
import ./units { day, tally, TankSize, Volume }

// How much the keeper expects to evaporate in a day.
pub data Evaporation { least: Volume, most: Volume } where least <= most

pub type Verdict = plausible | reads_low | reads_high

pub type Books {
  pub readonly expected: Evaporation,
  pub readonly margin: Volume,  // how far a reading may stray before it's called a lie
  pub readonly floor: Int,      // By the earlier readings, the tank holds at least this much,
  pub readonly ceiling: Int,    // and at most this much. A sensor that lies can make the two cross.
}

pub fn Books.new(size: TankSize) -> Books {
  expected = Evaporation { least: size / 100, most: size / 50 }
  Books { expected, margin: size / 200, floor: size, ceiling: size }
}

pub spec fn Books.allow(self, volume: Int) -> Bool { @floor <= volume <= @ceiling }

pub fn Books.set_expected(edit self, expected: Evaporation) { @expected = expected }

// Forgets the earlier readings, and believes this one.
pub fn Books.reopen(edit self, reading: Int) {
  @floor = reading
  @ceiling = reading
}

// The volume is negative for water that was pumped out.
pub fn Books.record_pumped(edit self, volume: Int) {
  tally(edit @floor, volume)
  tally(edit @ceiling, volume)
}

// Allows for a minute's evaporation, and judges the reading at the end of it.
pub fn Books.audit_minute(edit self, reading: Volume) -> Verdict {
  tally(edit @floor, -@expected.most.ceil_div(day))
  tally(edit @ceiling, -(@expected.least / day))
  @floor = max(@floor, reading)
  @ceiling = min(@ceiling, reading)
  if reading + @margin < @floor { return :reads_low }
  if reading - @margin > @ceiling { :reads_high } else { :plausible }
}
