// The level sensor, and the ways in which it can be made to lie.
import ./units { day, liter, tally, Volume }

pub type Drift = Int where -1_000_000 * liter <= it <= 1_000_000 * liter

pub type Fault = honest | stuck(reading: Volume) | drifting(per_day: Drift)

pub type Sensor { pub readonly fault: Fault, minutes_faulty: Int = 0 }

pub fn Sensor.new(fault: Fault) -> Sensor { Sensor { fault } }

pub fn Sensor.pass_minute(edit self) { tally(edit @minutes_faulty, 1) }

// What the sensor says of that volume. Its scale ends at 0 and at the brim.
pub fn Sensor.reading(self, volume: Int, brim: Volume) -> Int {
  match @fault {
    :honest => volume
    :stuck(reading) => min(reading, brim)
    :drifting(per_day) => Int(min(max(volume + i128(per_day) * @minutes_faulty / day, 0), brim))
  }
}
