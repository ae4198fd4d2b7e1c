// The physical tank, with its reservoirs and pumps. It makes no decisions, and the controller
// knows it only by its sensor and by what its pumps report.
import ./sensor { Fault, Sensor }
import ./units { day, Level, liter, Minute, tally, TankSize, Volume }
import ./water { is_same_amount, Mineral, Water }

// All the water that has come or gone since the tank was filled.
pub data Flows {
  evaporated: Int = 0,
  topped_off: Int = 0,
  drained: Int = 0,
  filled: Int = 0,
  dosed: Int = 0,
  spilled: Int = 0,
}

spec fn inflow(flows: Flows) -> Int { flows.topped_off + flows.filled + flows.dosed }
spec fn outflow(flows: Flows) -> Int { flows.evaporated + flows.drained + flows.spilled }

// All that the pumps have put in, less what they've taken out.
pub spec fn Flows.pumped(self) -> Int { inflow(self) - @drained }

pub type Aquarium {
  pub readonly size: TankSize,  // the volume at the full mark
  pub readonly water: Water,
  pub readonly flows: Flows = Flows {},
  pub readonly fresh_stock: Volume,
  pub readonly saltwater_stock: Volume,
  pub readonly sensor: Sensor = Sensor(:honest),
  pub readonly daily_evaporation: Volume,
  daily_uptake: List<F64> = Mineral.all.map(mineral => mineral.usual_uptake),
}
  claim @daily_uptake.size == Mineral.all.size

  // No water appears or vanishes unaccounted for.
  claim @water.volume == @size + inflow(@flows) - outflow(@flows)
  claim dregs(@size) <= @water.volume <= brim(@size)

  claim every method { @has_only_gained_salt_by_filling(old self) }

  // Several claims leave out a spill, which happens only at 110% of the tank's size.
  claim every method {
    @flows.spilled == old @flows.spilled or @water.volume == @size * 11 / 10
  }

// Salt leaves only by a drain or a spill, and comes only in a fill, which is of 35 ppt.
pub spec fn Aquarium.has_only_gained_salt_by_filling(self, before: Aquarium) -> Bool {
  (drained, spilled) =
    (@flows.drained - before.flows.drained, @flows.spilled - before.flows.spilled)
  filled = @flows.filled - before.flows.filled
  drained >= 0
    and spilled >= 0
    and 0 <= filled <= 1_000_000 * liter
    and if drained == 0 and spilled == 0 {
      is_same_amount(
        @water.salt,
        if filled == 0 { before.water.salt } else { before.water.salt + 35.0 * F64(filled) },
      )
    }
}

// Unless the tank spilled, that mineral has risen by that amount, and the others are as they were.
pub spec fn Aquarium.has_gained(self, before: Aquarium, mineral: Mineral, amount: F64) -> Bool {
  @flows.spilled != before.flows.spilled or every other: Mineral {
    was = before.water.amount_of(other)
    is_same_amount(@water.amount_of(other), if other == mineral { was + amount } else { was })
  }
}

// Evaporation stops at this volume, so that there's always water to measure.
fn dregs(size: TankSize) -> Volume { size / 10 }

// Any more than this spills on the floor.
fn brim(size: TankSize) -> Volume { size + size / 10 }

pub fn Aquarium.new(size: TankSize) -> Aquarium {
  Aquarium {
    size,
    water: Water.saltwater(size),
    fresh_stock: size,
    saltwater_stock: size,
    daily_evaporation: size * 15 / 1_000,
  }
}

// ## Settings

pub fn Aquarium.stock_fresh(edit self, volume: Volume) { @fresh_stock = volume }

pub fn Aquarium.stock_saltwater(edit self, volume: Volume) { @saltwater_stock = volume }

pub fn Aquarium.set_sensor(edit self, fault: Fault) { @sensor = Sensor(fault) }

pub fn Aquarium.set_evaporation(edit self, daily: Volume) { @daily_evaporation = daily }

pub fn Aquarium.set_uptake(edit self, mineral: Mineral, daily: Level) {
  @daily_uptake[Int(mineral)] = daily
}

// ## The sensor and the pumps

// The volume that the level sensor reports.
pub fn Aquarium.reading(self) -> Volume { @sensor.reading(@water.volume, brim(@size)) }

// What the fresh water pump moves in a minute.
pub fn Aquarium.top_off_flow(self) -> Volume { @size / 1_000 }

// Runs the fresh water pump for a minute, and returns what it moved.
pub fn Aquarium.pump_fresh(edit self) -> Volume {
  claim @flows.spilled != old @flows.spilled or every mineral: Mineral {
    is_same_amount(@water.amount_of(mineral), (old @water).amount_of(mineral))
  }

  volume = min(@top_off_flow(), @fresh_stock)
  @fresh_stock -= volume
  tally(edit @flows.topped_off, volume)
  tally(edit @flows.spilled, pour(edit @water, Water.fresh(volume), @size))
  volume
}

// What the drain pump and the saltwater pump can each move in a minute.
pub fn Aquarium.change_flow(self) -> Volume { @size / 200 }

// Returns what the pump moved, which is less than was wanted if the tank is nearly dry.
pub fn Aquarium.pump_out(edit self, wanted: Volume) -> Volume {
  claim @water.is_as_salty_as(old @water)

  volume = min(wanted, @water.volume - dregs(@size))
  @water.remove(volume)
  tally(edit @flows.drained, volume)
  volume
}

// Returns what the pump moved, which is less than was wanted if the reservoir runs out.
pub fn Aquarium.pump_saltwater(edit self, wanted: Volume) -> Volume {
  claim @flows.spilled != old @flows.spilled or every mineral: Mineral {
    is_same_amount(
      @water.amount_of(mineral),
      (old @water).amount_of(mineral) + mineral.in_saltwater * F64(result),
    )
  }

  volume = min(wanted, @saltwater_stock)
  @saltwater_stock -= volume
  tally(edit @flows.filled, volume)
  tally(edit @flows.spilled, pour(edit @water, Water.saltwater(volume), @size))
  volume
}

pub fn Aquarium.receive_dose(edit self, volume: Volume, mineral: Mineral, level: F64) {
  claim @has_gained(old self, mineral, level * F64(volume))

  tally(edit @flows.dosed, volume)
  tally(edit @flows.spilled, pour(edit @water, Water.solution(volume, mineral, level), @size))
}

// Returns the volume that spills.
fn pour(edit tank: Water, added: Water, size: TankSize) -> Int {
  require 0 < tank.volume <= brim(size) and 0 <= added.volume <= 1_000_000 * liter

  tank.mix_in(added)
  spilled = max(tank.volume - brim(size), 0)
  if spilled > 0 { tank.remove(spilled) }
  spilled
}

// ## Time

pub spec fn Aquarium.has_water_to_evaporate(self) -> Bool {
  dregs(@size) + @daily_evaporation.ceil_div(day) <= @water.volume
}

// Evaporates a minute's water, and lets the corals take a minute's minerals.
pub fn Aquarium.pass_minute(edit self, now: Minute) {
  claim identical(@water.salt, old @water.salt)
  claim if (old self).has_water_to_evaporate() {
    @daily_evaporation / day
      <= old @water.volume - @water.volume
      <= @daily_evaporation.ceil_div(day)
  }

  @sensor.pass_minute()
  evaporated = min(minutes_share(@daily_evaporation, now), @water.volume - dregs(@size))
  @water.evaporate(evaporated)
  tally(edit @flows.evaporated, evaporated)
  for mineral in Mineral.all {
    @water.consume(mineral, @daily_uptake[Int(mineral)] * F64(@size) / F64(day))
  }
}

// The day's first minutes get the remainder, so that its shares add up exactly.
fn minutes_share(daily: Volume, now: Minute) -> Int {
  claim daily / day <= result <= daily.ceil_div(day)

  daily / day + if now % day < daily % day { 1 } else { 0 }
}

test "a day's shares add up" (daily: Volume) {
  expect List.filled_by(day, minute => minutes_share(daily, minute)).sum() == daily
}
