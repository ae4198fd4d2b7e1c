// One simulated tank and its controller, which move forward together a minute at a time.
import ./aquarium { Aquarium }
import ./sensor { Fault }
import ./units { Level, Minute, TankSize, Volume }
import ./water { Mineral }
import ./water_change { WaterChange }

pub type Reef {
  pub readonly now: Minute = 0,
  pub readonly aquarium: Aquarium,
  pub readonly change: WaterChange = WaterChange(),
}
  // What the controller thinks it owes is what the pumps really took out and haven't put back.
  claim @change.owed == @aquarium.flows.drained - @aquarium.flows.filled

  // No fresh water goes in while any drained water hasn't been replaced by saltwater.
  claim every method {
    if old @change.owed > 0 or @change.owed > 0 {
      @aquarium.flows.topped_off == old @aquarium.flows.topped_off
    }
  }

pub fn Reef.new(size: TankSize) -> Reef { Reef { aquarium: Aquarium(size) } }

// ## Time

pub fn Reef.pass_minute(edit self) {
  @aquarium.pass_minute(@now)
  @top_off()
  @pump_water_change()
  @now += 1
}

// ## Fresh water

pub type TopOff = idle | pumping | paused

// What the fresh water pump should be doing.
pub fn Reef.top_off_state(self) -> TopOff {
  if @change.is_open() { return :paused }
  if @aquarium.reading() + @aquarium.top_off_flow() <= @aquarium.size { :pumping } else { :idle }
}

fn Reef.top_off(edit self) {
  if @top_off_state() is not :pumping { return }
  _ = @aquarium.pump_fresh()
}

// ## Water changes

// Orders both or neither. The pumps drain first, and then fill.
pub fn Reef.change_water(edit self, drain: Volume, fill: Volume) {
  var change = @change
  change.order_drain(drain, @aquarium.size)
  change.order_fill(fill, @aquarium.saltwater_stock)
  @change = change
}

fn Reef.pump_water_change(edit self) {
  if @change.to_drain > 0 {
    wanted = min(@change.to_drain, @aquarium.change_flow())
    drained = @aquarium.pump_out(wanted)
    @change.record_drained(drained)
    if drained < wanted { @change.abandon_drain() }
  } else if @change.to_fill > 0 {
    filled = @aquarium.pump_saltwater(min(@change.to_fill, @aquarium.change_flow()))
    @change.record_filled(filled)
  }
}

// ## The simulation's settings

pub fn Reef.stock_fresh(edit self, volume: Volume) { @aquarium.stock_fresh(volume) }

pub fn Reef.stock_saltwater(edit self, volume: Volume) { @aquarium.stock_saltwater(volume) }

pub fn Reef.set_sensor(edit self, fault: Fault) { @aquarium.set_sensor(fault) }

pub fn Reef.set_evaporation(edit self, daily: Volume) { @aquarium.set_evaporation(daily) }

pub fn Reef.set_uptake(edit self, mineral: Mineral, daily: Level) {
  @aquarium.set_uptake(mineral, daily)
}
