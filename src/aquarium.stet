// The physical tank. It makes no decisions, and the controller can't see inside it.
import ./units { day, Level, Minute, TankSize, Volume }
import ./water { Mineral, Water }

// All the water that has come or gone since the tank was filled.
pub data Flows { evaporated: Int = 0 }

pub type Aquarium {
  pub readonly size: TankSize,  // the volume at the full mark
  pub readonly water: Water,
  pub readonly flows: Flows = Flows {},
  pub readonly daily_evaporation: Volume,
  daily_uptake: List<F64> = Mineral.all.map(mineral => mineral.usual_uptake),
}
  // No water appears or vanishes unaccounted for.
  claim @water.volume == @size - @flows.evaporated
  claim dregs(@size) <= @water.volume

// Evaporation stops at this volume, so that there's always water to measure.
fn dregs(size: TankSize) -> Volume { size / 10 }

pub fn Aquarium.new(size: TankSize) -> Aquarium {
  Aquarium { size, water: Water.saltwater(size), daily_evaporation: size * 15 / 1_000 }
}

pub fn Aquarium.set_evaporation(edit self, daily: Volume) { @daily_evaporation = daily }

pub fn Aquarium.set_uptake(edit self, mineral: Mineral, daily: Level) {
  @daily_uptake[Int(mineral)] = daily
}

// Evaporates a minute's water, and lets the corals take a minute's minerals.
pub fn Aquarium.pass_minute(edit self, now: Minute) {
  claim identical(@water.salt, old @water.salt)

  evaporated = min(minutes_share(@daily_evaporation, now), @water.volume - dregs(@size))
  @water.evaporate(evaporated)
  @flows.evaporated += evaporated
  for mineral in Mineral.all {
    @water.consume(mineral, @daily_uptake[Int(mineral)] * F64(@size) / F64(day))
  }
}

// The day's first minutes get the remainder, so that its shares add up exactly.
fn minutes_share(daily: Volume, now: Minute) -> Int {
  claim daily / day <= result <= daily.ceil_div(day)

  daily / day + if now % day < daily % day { 1 } else { 0 }
}

test "a day's shares add up" (daily: Volume) {
  expect List.filled_by(day, minute => minutes_share(daily, minute)).sum() == daily
}
