// Proves, for every script and whatever the sensor says, that a lying sensor is caught and that the
// fresh water is bounded. The server doesn't run this module.
//
// Each proof starts from one reading, and then sends any commands, up to the first reset that
// clears a sensor or salinity alarm. `keeps_watch` says what's true after them.
import ./aquarium { Aquarium }
import ./commands
import ./protocol { Command }
import ./reef { Reef, room_for_fresh }
import ./units { day, Level, TankSize, Volume }

// From when a tank is made, which is full.
pub fn from_a_new_tank(size: TankSize, script: [Command]) -> ProofOnly<Bool> {
  claim result

  reef = Reef(size)
  keeps_watch(reef.aquarium, reef, script)
}

// From the reading that a reset believes.
pub fn from_a_reset(take reef: Reef, seen: Volume, script: [Command]) -> ProofOnly<Bool> {
  proved require vouches_for_sensor(reef, :reset_alarm(seen))
  claim result

  start = reef.aquarium
  _ = commands.run(edit reef, :reset_alarm(seen)) catch _ { return proof_only(false) }
  keeps_watch(start, reef, script)
}

// From any minute's reading in any tank, so a quiet month earns no credit for a flood.
pub fn from_any_minute(take reef: Reef, script: [Command]) -> ProofOnly<Bool> {
  claim result

  start = reef.at_next_audit()
  reef.pass_minute()
  keeps_watch(start, reef, script)
}

// Wherever a sensor sticks, the alarm is on within a day, if 1% to 2% a day is expected to
// evaporate. This leaves out a day with a water change or a dose, which can make the stuck reading
// true.
pub fn catches_a_stuck_sensor(take reef: Reef) -> ProofOnly<Bool> {
  require reef.aquarium.sensor.fault is :stuck(_) and not reef.change.is_open()
  require reef.books.expected.least >= reef.aquarium.size / 100
  require reef.books.expected.most <= reef.aquarium.size / 50
  claim result

  spec start = reef.aquarium
  spec expected = reef.books.expected
  spec stuck = start.reading()
  spec step = start.size / 200 / 1_000  // The books move away from the reading by this each minute.
  for done in 0..day {
    invariant reef.books.expected == expected and not reef.change.is_open()
    invariant done == 0
      or if stuck + start.size / 1_000 <= start.size {
        reef.aquarium.fresh_stock == 0 or reef.books.floor >= stuck + done * 2 * step
      } else {
        reef.books.ceiling <= stuck - (done - 1) * step
      }

    invariant done < 1_300

    dosed = reef.aquarium.flows.dosed
    reef.pass_minute()
    if reef.alarm is not none or reef.aquarium.flows.dosed != dosed { return proof_only(true) }
  }

  proof_only(false)
}

// A sensor or salinity alarm stays on and keeps the fresh water out, until the keeper resets it
// with a volume that agrees with the sensor.
pub fn waits_for_the_keeper_to_look(take reef: Reef, script: [Command]) -> ProofOnly<Bool> {
  proved require reef.has_reading_alarm() or reef.alarm?.cause == :salinity
  claim result

  (alarm, topped_off) = (reef.alarm, reef.aquarium.flows.topped_off)
  for command in script {
    invariant reef.alarm == alarm and reef.aquarium.flows.topped_off == topped_off

    if vouches_for_sensor(reef, command) { break }
    _ = commands.run(edit reef, command) catch _ { "refused" }
  }

  proof_only(reef.alarm == alarm and reef.aquarium.flows.topped_off == topped_off)
}

// A salinity test that's over 2% from the books keeps the fresh water out and the alarm on, until
// the keeper has reset an alarm about the salinity or the sensor. Resetting any other won't do.
pub fn heeds_a_salinity_test(
  take reef: Reef,
  salinity: Level,
  script: [Command],
) -> ProofOnly<Bool> {
  proved require reef.salt_books.is_at_odds_with(salinity, reef.aquarium.reading())
  claim result

  topped_off = reef.aquarium.flows.topped_off
  _ = commands.run(edit reef, :enter_salinity(salinity)) catch _ { return proof_only(false) }
  for command in script {
    invariant reef.salt_books.is_disputed and reef.aquarium.flows.topped_off == topped_off

    if vouches_for_sensor(reef, command) {
      return proof_only(reef.aquarium.flows.topped_off == topped_off)
    }

    _ = commands.run(edit reef, command) catch _ { "refused" }
  }

  reef.pass_minute()
  proof_only(reef.alarm is not none and reef.aquarium.flows.topped_off == topped_off)
}

// The command resets a sensor or salinity alarm, with a volume that's within 0.5% of the tank of
// the sensor's reading.
fn vouches_for_sensor(reef: Reef, command: Command) -> Bool {
  reef.alarm is some(alarm)
    and alarm.cause is :reads_low | :reads_high | :salinity
    and command is :reset_alarm(some(seen))
    and (reef.aquarium.reading() - seen).abs() * 200 <= reef.aquarium.size
}

fn keeps_watch(start: Aquarium, take reef: Reef, script: [Command]) -> ProofOnly<Bool> {
  proved require reef.holds_sensor_to(start)
  claim result

  // What the keeper expects to evaporate, with each minute's share rounded outward.
  var least = 0, most = 0
  for command in script {
    invariant reef.aquarium.size == start.size and 0 <= least <= most
    invariant reef.books.floor >= level_by_pumps(start, reef.aquarium) - most
    invariant reef.books.ceiling <= level_by_pumps(start, reef.aquarium) - least
    invariant reef.fresh_cap()
      <= start.flows.topped_off + room_for_fresh(start, start.reading()) + most

    if vouches_for_sensor(reef, command) { break }
    if command is :run(minutes) {
      least += minutes * (reef.books.expected.least / day)
      most += minutes * reef.books.expected.most.ceil_div(day)
    }

    _ = commands.run(edit reef, command) catch _ { "refused" }
  }

  spec is_bounded = fresh_water_is_bounded(start, reef.aquarium, most)

  // The next minute's reading is the one that's judged.
  least += reef.books.expected.least / day
  most += reef.books.expected.most.ceil_div(day)
  end = reef.at_next_audit()
  reef.pass_minute()
  proof_only(
    is_bounded
      and (reef.alarm is not none
        or (reading_makes_sense(start, end, least, most)
          and reading_is_near_truth(start, end, least, most)))
  )
}

// The fresh water is at most what the first reading showed to be missing, other than drained water,
// plus 0.5% of the tank, plus the most that was expected to evaporate.
spec fn fresh_water_is_bounded(start: Aquarium, end: Aquarium, most: Int) -> Bool {
  missing = start.size - start.reading() - (start.flows.drained - start.flows.filled)
  end.flows.topped_off - start.flows.topped_off <= max(missing + start.size / 200, 0) + most
}

// The water that has gone, by the two readings and the pumps, is within 0.5% of the tank of what
// was expected to evaporate.
spec fn reading_makes_sense(start: Aquarium, end: Aquarium, least: Int, most: Int) -> Bool {
  gone = level_by_pumps(start, end) - end.reading()
  least - start.size / 200 <= gone <= most + start.size / 200
}

// A sensor that was right at first is off by no more than 0.5% of the tank plus the width of the
// expected range, if what the tank really lost is in that range.
spec fn reading_is_near_truth(start: Aquarium, end: Aquarium, least: Int, most: Int) -> Bool {
  lost = end.flows.evaporated + end.flows.spilled - start.flows.evaporated - start.flows.spilled
  if start.reading() == start.water.volume and least <= lost <= most {
    (end.reading() - end.water.volume).abs() <= start.size / 200 + (most - least)
  } else {
    true
  }
}

spec fn level_by_pumps(start: Aquarium, end: Aquarium) -> Int {
  start.reading() + end.flows.pumped() - start.flows.pumped()
}
