// Proves that the controller does its jobs, since one that did nothing would keep every safety
// rule. The server doesn't run this module.
import ./reef { Reef }
import ./units { day, TankSize, Volume }

// With an honest sensor and the expected evaporation, a tank stays within 0.1% of full and raises
// no alarm, until it spills or its fresh water runs out.
pub fn keeps_the_tank_full(take reef: Reef, minutes: Size) -> ProofOnly<Bool> {
  proved require is_well(reef)
  claim result

  spilled = reef.aquarium.flows.spilled
  for _ in 0..minutes {
    invariant is_well(reef) and reef.aquarium.flows.spilled == spilled

    reef.pass_minute()
    if reef.aquarium.flows.spilled != spilled or reef.aquarium.fresh_stock == 0 {
      return proof_only(true)
    }
  }

  proof_only(is_well(reef))
}

pub fn a_new_tank_is_well(size: TankSize) -> ProofOnly<Bool> {
  claim result

  reef = Reef(size)
  proof_only(is_well(reef))
}

spec fn is_well(reef: Reef) -> Bool {
  (aquarium, flow) = (reef.aquarium, reef.aquarium.size / 1_000)
  reef.alarm is none
    and not reef.salt_books.is_disputed
    and aquarium.water.volume > aquarium.size - flow
    and reef.books_are_right()
    and reef.is_as_expected()
    and aquarium.daily_evaporation <= flow * day  // The pump can keep up.
    and aquarium.fresh_stock > 0
    and not reef.change.is_open()
}

// A change of up to half the tank is accepted if there's saltwater for it, and is over in 202
// minutes, whatever the sensor and the alarm say. All that it drained has then been refilled, and
// that's all that was asked for unless the tank all but ran dry.
pub fn finishes_a_change(take reef: Reef, volume: Volume) -> ProofOnly<Bool> {
  require not reef.change.is_open() and reef.aquarium.saltwater_stock >= volume
  require volume <= reef.aquarium.size / 2
  claim result

  start = reef.aquarium
  reef.change_water(volume, volume) catch _ { return proof_only(false) }

  spec flow = start.size / 200
  var ran_dry = false
  for done in 0..202 {
    invariant reef.aquarium.size == start.size
    invariant reef.change.to_fill
      == reef.change.to_drain + reef.change.owed
      <= reef.aquarium.saltwater_stock
    invariant reef.change.to_drain <= max(101 - done, 0) * flow
    invariant reef.change.to_fill <= min(202 - done, 101) * flow
    invariant ran_dry
      or reef.aquarium.flows.drained + reef.change.to_drain == start.flows.drained + volume

    if reef.at_next_audit().water.volume < start.size / 10 + start.size / 200 { ran_dry = true }
    reef.pass_minute()
  }

  drained = reef.aquarium.flows.drained - start.flows.drained
  filled = reef.aquarium.flows.filled - start.flows.filled
  proof_only(not reef.change.is_open() and filled == drained and (drained == volume or ran_dry))
}
