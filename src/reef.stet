// One simulated tank, which moves forward a minute at a time.
import ./aquarium { Aquarium }
import ./units { Level, Minute, TankSize, Volume }
import ./water { Mineral }

pub type Reef { pub readonly now: Minute = 0, pub readonly aquarium: Aquarium }

pub fn Reef.new(size: TankSize) -> Reef { Reef { aquarium: Aquarium(size) } }

// ## Time

pub fn Reef.pass_minute(edit self) {
  @aquarium.pass_minute(@now)
  @now += 1
}

// ## The simulation's settings

pub fn Reef.set_evaporation(edit self, daily: Volume) { @aquarium.set_evaporation(daily) }

pub fn Reef.set_uptake(edit self, mineral: Mineral, daily: Level) {
  @aquarium.set_uptake(mineral, daily)
}
