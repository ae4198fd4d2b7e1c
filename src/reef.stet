// One simulated tank and its controller, which move forward together a minute at a time.
import ./aquarium { Aquarium }
import ./units { Level, Minute, TankSize, Volume }
import ./water { Mineral }

pub type Reef { pub readonly now: Minute = 0, pub readonly aquarium: Aquarium }

pub fn Reef.new(size: TankSize) -> Reef { Reef { aquarium: Aquarium(size) } }

// ## Time

pub fn Reef.pass_minute(edit self) {
  @aquarium.pass_minute(@now)
  @top_off()
  @now += 1
}

// ## Fresh water

pub type TopOff = idle | pumping

// What the fresh water pump should be doing.
pub fn Reef.top_off_state(self) -> TopOff {
  if @aquarium.reading() + @aquarium.top_off_flow() <= @aquarium.size { :pumping } else { :idle }
}

fn Reef.top_off(edit self) {
  if @top_off_state() is not :pumping { return }
  _ = @aquarium.pump_fresh()
}

// ## The simulation's settings

pub fn Reef.stock_fresh(edit self, volume: Volume) { @aquarium.stock_fresh(volume) }

pub fn Reef.set_evaporation(edit self, daily: Volume) { @aquarium.set_evaporation(daily) }

pub fn Reef.set_uptake(edit self, mineral: Mineral, daily: Level) {
  @aquarium.set_uptake(mineral, daily)
}
