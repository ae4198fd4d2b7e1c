// One simulated tank and its controller, which move forward together a minute at a time.
part reef_dosing, reef_dosing_proof, reef_terms

import shared_state { Table, Visitor }
import ./aquarium { Aquarium, Flows }
import ./books { Books, Evaporation }
import ./doser { Additive, AdditiveId, Dose, Doser, MixingTime, Source }
import ./estimate { Crowding }
import ./guard { Age, Guard, Jump }
import ./history { Entry, History }
import ./planner { Plan, Planner, Target, TestOutcome, Turn }
import ./refusal { Refusal }
import ./salt_books { SaltBooks }
import ./sensor { Fault }
import ./units { day, later, Level, Minute, Name, TankSize, Volume }
import ./water { Mineral, Water }
import ./water_change { WaterChange }

pub type Cause =
  | reads_low          // More water has gone in than the readings and evaporation explain.
  | reads_high         // Less has.
  | salinity           // A salinity test disagrees with the sensor about how much water there is.
  | no_fresh_water     // The tank needs fresh water, and the reservoir is empty.
  | unfinished_change  // A water change has kept fresh water out for over a day.

pub data Alarm { cause: Cause, at: Minute }

pub type Reef {
  pub readonly now: Minute = 0,
  pub readonly aquarium: Aquarium,
  pub readonly change: WaterChange = WaterChange(),
  pub readonly books: Books,
  pub readonly salt_books: SaltBooks,
  pub readonly alarm: Alarm? = none,
  pub readonly doser: Doser = Doser(),
  history: History = History(),
  pub readonly planner: Planner = Planner(),
}
  // ## Time
  // Only `pass_minute` moves the clock, and no dose, turn or test is ahead of it.
  claim every method except [pass_minute] { @now == old @now }
  claim @doser.latest <= @now
  claim every plan in @planner.plans { plan.last_turn <= @now }
  claim @planner.has_no_test_after(@now)

  // ## The books

  // The books forget nothing but by a reset. src/watch.stet builds on this to prove that a lying
  // sensor is caught, and that the fresh water is bounded.
  claim @books.margin == @aquarium.size / 200
  claim every pub method except [reset_alarm] { @has_kept_watch_since(old self) }

  // An honest sensor isn't called a liar, and the books stay right for whatever comes next. They
  // can't know of water that spills. The two exceptions are private, so their callers cover them.
  claim every method except [audit, raise] {
    if (old self).books_are_right()
        and (old self).is_as_expected()
        and @aquarium.flows.spilled == old @aquarium.flows.spilled {
      @books_are_right() and if @has_reading_alarm() { (old self).has_reading_alarm() }
    }
  }

  // ## The alarm

  // Only a reset clears or changes an alarm, and no fresh water goes in while there's one.
  claim every method except [reset_alarm] { old @alarm is none or @alarm == old @alarm }
  claim every method {
    if old @alarm is not none or @alarm is not none {
      @aquarium.flows.topped_off == old @aquarium.flows.topped_off
    }
  }

  // Only a reset can put off the alarm for an unfinished change.
  claim every method except [pass_minute, reset_alarm] {
    @change.minutes_open == old @change.minutes_open
  }

  // ## Water changes

  // What the controller thinks it owes is what the pumps really took out and haven't put back.
  claim @change.owed == @aquarium.flows.drained - @aquarium.flows.filled
  claim @change.to_drain + @change.owed <= @aquarium.size / 2

  // No fresh water goes in while any drained water hasn't been replaced by saltwater.
  claim every method {
    if old @change.owed > 0 or @change.owed > 0 {
      @aquarium.flows.topped_off == old @aquarium.flows.topped_off
    }
  }

  // A fill pours saltwater, and evaporation, top-off and doses leave the salt as it was.
  claim every method { @aquarium.has_only_gained_salt_by_filling(old @aquarium) }

  // ## Additives and doses

  // No additive reaches the water but through the doser, and so past its checks.
  claim @aquarium.flows.dosed == @doser.given.sum(dose => dose.volume)

  // The history is of those same doses, and each has the minute on the tank's clock.
  claim @history.recorded == @doser.given
  claim every method {
    every i in old @doser.given.size..@doser.given.size { @doser.given[i].at == old @now }
  }

  // The controller never changes a limit for itself.
  claim every method except [set_limit, remove_additive] { @doser.has_limits_of(old @doser) }

  // Only what's on the shelf is dosed, and a dose keeps its additive's name.
  claim every method {
    @doser.has_dosed_from_shelf_of(old @doser) and @doser.has_names_of(old @doser)
  }
  claim every method except [add_additive] { @doser.has_added_nothing_since(old @doser) }

  // A target is dosed with an additive that supplies its mineral.
  claim every plan in @planner.plans {
    if plan.target is some(target) {
      @doser.additives.get(target.additive)?.mineral == plan.mineral
    }
  }

  // ## Overflow

  // No automatic dose takes the fullness over 105%. So with an honest sensor, nothing but a manual
  // dose takes the water there, now or when what was drained is put back.
  claim every method except [dose] { @has_left_room_since(old self) }

  // ## Tests and guards

  // Consumption comes only from a test or the keeper's word, and during an alarm no test counts
  // toward a later one.
  claim every method except [enter_test, set_consumption] {
    @planner.has_learned_nothing_since(old @planner)
  }
  claim @alarm is none or @planner.counts_no_test()

  // No automatic dose gets past a guard. Only `take_turn` asks `dose` for one.
  claim every method except [dose] { @has_heeded_guards_of(old self) }

  // Only a test or a change of guard drops a held result, or moves the minute when a test is too
  // old.
  claim every method except [enter_test, set_guard, clear_guard] {
    @planner.is_guarded_as(old @planner)
  }

pub fn Reef.new(size: TankSize) -> Reef {
  claim result.books_are_right()

  Reef { aquarium: Aquarium(size), books: Books(size), salt_books: SaltBooks(size) }
}

pub fn Reef.visit_tables(edit self, edit visitor: Visitor) {
  @doser.visit_tables(edit visitor)
  @history.visit_tables(edit visitor)
}

// ## Time

pub fn Reef.pass_minute(edit self) {
  claim never panics except [units.tally, units.later, Table.put, Table.remove]
  claim @now == old @now + 1
  claim @doser.has_additives_of(old @doser) and @doser.has_doses_of(old @doser)

  // Each minute's reading goes in the books, and one that's at odds with them raises the alarm.
  spec found = (old self).at_next_audit()
  claim @holds_sensor_to(found)
  claim if @alarm is none {
    old @books.floor - old @books.expected.most.ceil_div(day) - @books.margin
      <= found.reading()
      <= old @books.ceiling - old @books.expected.least / day + @books.margin
  }

  // A mineral that's owed a dose gets one if there's room. A fill is left out, since it can raise
  // the estimate.
  claim old @change.to_fill > 0 or @has_given_doses_owed_by(old self)

  // The other alarms go off when they should, and only then.
  spec needs_fresh =
    not (old @change).is_open() and found.reading() + found.size / 1_000 <= found.size
  claim @change.minutes_open
    == if (old @change).is_open() { old @change.minutes_open + 1 } else { 0 }
  claim @salt_books.is_disputed == old @salt_books.is_disputed
  claim if @salt_books.is_disputed
      or @change.minutes_open > 24 * 60
      or (needs_fresh and found.fresh_stock == 0) {
    @alarm is not none
  }

  claim if old @alarm is none and @alarm is some(alarm) {
    alarm.at == old @now and match alarm.cause {
      :reads_low | :reads_high => true  // The claim on honest sensors covers these.
      :salinity => old @salt_books.is_disputed
      :no_fresh_water => needs_fresh and found.fresh_stock == 0
      :unfinished_change => @change.minutes_open > 24 * 60
    }
  }

  // Each pump runs whenever it has work and may do it.
  claim @aquarium.flows.topped_off - found.flows.topped_off
    == if needs_fresh and @alarm is none { min(found.size / 1_000, found.fresh_stock) } else { 0 }
  claim @aquarium.fresh_stock + @aquarium.flows.topped_off
    == old @aquarium.fresh_stock + old @aquarium.flows.topped_off
  claim @has_worked_on(old @change, found)

  @aquarium.pass_minute(@now)
  @change.pass_minute()
  @planner.pass_minute(@crowding())
  @audit()  // This comes before the pumps, so that they don't act on a reading that it rejects.
  prove @holds_sensor_to(found)
  @top_off()
  prove @holds_sensor_to(found)
  @pump_water_change()
  prove @holds_sensor_to(found)  // No pump undoes what the audit found.
  prove identical(@doser, old @doser) and @planner.is_guarded_as(old @planner)
  @dose_automatically()
  prove @has_heeded_guards_of(old self)
  @now = later(@now, 1)
}

// ## The alarm

fn Reef.audit(edit self) {
  claim @planner.is_as_needy_as(old @planner)

  match @books.audit_minute(@aquarium.reading()) {
    :reads_low => @raise(:reads_low)
    :reads_high => @raise(:reads_high)
    :plausible => {}
  }

  if @salt_books.is_disputed { @raise(:salinity) }  // Another alarm may have hidden it until now.
  if @change.is_overdue() { @raise(:unfinished_change) }
  if @top_off_state() is :pumping and @aquarium.fresh_stock == 0 { @raise(:no_fresh_water) }
}

pub fn Reef.enter_salinity(edit self, salinity: Level) {
  @salt_books.audit(salinity, @aquarium.reading())
  if @salt_books.is_disputed { @raise(:salinity) }
}

fn Reef.raise(edit self, cause: Cause) {
  claim @planner.is_as_needy_as(old @planner)

  if @alarm is not none { return }
  @alarm = Alarm { cause, at: @now }
  @planner.record_alarm()
}

// The alarm is about the sensor's reading or about the salinity. Either way the controller no
// longer knows how much water there is, so the keeper has to look before resetting it.
pub fn Reef.is_volume_in_doubt(self) -> Bool {
  @alarm is some(alarm) and alarm.cause is :reads_low | :reads_high | :salinity
}

// `seen` is how much water the keeper sees in the tank. With no alarm this changes nothing, or a
// script that resets every minute would erase the evidence.
pub fn Reef.reset_alarm(edit self, seen: Volume?) {
  claim succeeds == (old self).may_reset(seen)
  claim if succeeds { @alarm is none } else { identical(self, old self) }
  claim if succeeds and (old self).is_volume_in_doubt() {
    @holds_sensor_to(old @aquarium)
  } else {
    @has_kept_watch_since(old self)
  }

  // Resetting any other alarm doesn't forgive a failed salinity test.
  claim (succeeds and (old self).is_volume_in_doubt()) or identical(@salt_books, old @salt_books)

  if seen is some(volume) {
    if (@aquarium.reading() - volume).abs() > @books.margin { fail Refusal.sensor }
  } else if @is_volume_in_doubt() {
    fail Refusal.unchecked
  }

  if @is_volume_in_doubt() {
    @books.reopen(@aquarium.reading())
    @salt_books.forget()  // They relied on the sensor during any drain.
  } else if @alarm?.cause == :unfinished_change {
    @change.allow_another_day()
  }

  @alarm = none
}

pub fn Reef.expect_evaporation(edit self, expected: Evaporation) { @books.set_expected(expected) }

// ## Fresh water

pub type TopOff = idle | pumping | paused | locked

// What the fresh water pump should be doing.
pub fn Reef.top_off_state(self) -> TopOff {
  if @alarm is not none { return :locked }
  if @change.is_open() { return :paused }
  if @aquarium.reading() + @aquarium.top_off_flow() <= @aquarium.size { :pumping } else { :idle }
}

fn Reef.top_off(edit self) {
  claim @has_booked_all_since(old self)

  if @top_off_state() is not :pumping { return }
  @books.record_pumped(@aquarium.pump_fresh())
}

// ## Water changes

// Orders both or neither. The pumps drain first, and then fill.
pub fn Reef.change_water(edit self, drain: Volume, fill: Volume) {
  spec to_drain = old @change.to_drain + drain
  spec to_fill = old @change.to_fill + fill
  claim succeeds
    == (to_fill <= to_drain + @change.owed <= @aquarium.size / 2
      and (fill == 0 or to_fill <= @aquarium.saltwater_stock))
  claim if succeeds { @change.to_drain == to_drain and @change.to_fill == to_fill }

  var change = @change
  change.order_drain(drain, @aquarium.size)
  change.order_fill(fill, @aquarium.saltwater_stock)
  @change = change
}

fn Reef.pump_water_change(edit self) {
  claim never panics except [units.tally]
  claim @has_worked_on(old @change, old @aquarium)
  claim old @change.to_fill > 0 or identical(@planner, old @planner)
  claim @has_booked_all_since(old self)

  if @change.to_drain > 0 {
    wanted = min(@change.to_drain, @aquarium.change_flow())
    drained = @aquarium.pump_out(wanted)
    @change.record_drained(drained)
    @books.record_pumped(-drained)
    @salt_books.record_drained(drained, @aquarium.reading())
    if drained < wanted { @change.abandon_drain() }
  } else if @change.to_fill > 0 {
    filled = @aquarium.pump_saltwater(min(@change.to_fill, @aquarium.change_flow()))
    @change.record_filled(filled)
    @books.record_pumped(filled)
    @salt_books.record_filled(filled)
    @planner.record_saltwater(@now, @share_of_tank(filled))
  }
}

// ## Additives

pub fn Reef.add_additive(edit self, take additive: Additive) {
  claim if succeeds { @doser.has_added(old @doser, additive) } else { identical(self, old self) }

  @doser.add(additive)
}

pub fn Reef.remove_additive(edit self, id: AdditiveId) {
  require @doser.additives.has(id)
  spec name = (old @doser).additives[id].name
  claim fails == (old self).has_target_using(name)
  claim if succeeds { @has_only_removed(old self, name) } else { identical(self, old self) }

  if @planner.plans.any(plan => plan.target?.additive == id) { fail Refusal.in_use }
  @doser.remove(id)
}

pub fn Reef.set_limit(edit self, id: AdditiveId, limit: Volume) {
  require @doser.additives.has(id)
  spec name = (old @doser).additives[id].name
  claim every other, was in old @doser.additives {
    @doser.additives.get(other)?.daily_limit
      == if was.name == name { limit } else { was.daily_limit }
  }

  @doser.set_limit(id, limit)
}

pub fn Reef.stock_additive(edit self, id: AdditiveId, stock: Volume) {
  require @doser.additives.has(id)

  @doser.set_stock(id, stock)
}

pub fn Reef.mark_reacting(edit self, a: AdditiveId, b: AdditiveId) { @doser.mark_reacting(a, b) }

pub fn Reef.set_mixing_time(edit self, minutes: MixingTime) { @doser.set_mixing_time(minutes) }

pub fn Reef.dose(edit self, id: AdditiveId, volume: Volume, source: Source) {
  require @doser.additives.has(id)
  spec asked = Dose { at: old @now, additive: id, volume, source }
  claim succeeds == (old @doser).permits(asked)
  claim @doser.given == if succeeds { old @doser.given + [asked] } else { old @doser.given }
  claim @doser.is_as_ready_as(old @doser, id, @now)
  claim @has_only_dosed_since(old self)
  claim @has_booked_all_since(old self)

  // The dose leaves that additive's bottle, and the water gets what its label says: 1 ml raises
  // 100,000 ml by its strength.
  spec label = (old @doser).additives[id]
  claim if succeeds {
    @doser.additives[id].stock == label.stock - volume
      and @aquarium.has_gained(
        old @aquarium,
        label.mineral,
        label.strength * 100_000.0 * F64(volume),
      )
  }

  dose = Dose { at: @now, additive: id, volume, source }
  @doser.give(dose)
  @history.record(dose)

  additive = @doser.additives[id]
  @aquarium.receive_dose(volume, additive.mineral, additive.concentration())
  @books.record_pumped(volume)
  @planner.record_dose(additive.mineral, additive.concentration() * @share_of_tank(volume))
}

// What `history` lists.
pub fn Reef.doses_after(self, number: Int) -> List<Entry> {
  claim history.is_page_of(result, @doser.given, number)

  @history.page_after(number)
}

// ## Minerals

pub fn Reef.enter_test(edit self, mineral: Mineral, level: Level) -> TestOutcome {
  spec span = if mineral is :alkalinity { 2 * 24 * 60 } else { 5 * 24 * 60 }
  claim every i, was in old @planner.plans {
    if i == Int(mineral) {
      @planner.plans[i].estimate.has_learned_fairly(was.estimate, @now, level, span)
        and @planner.plans[i].has_screened(was, @now, level)
    } else {
      identical(@planner.plans[i], was)
    }
  }

  claim (result is :held) == (old @planner).plans[Int(mineral)].doubts(level)
  claim @has_only_planned_since(old self)

  @planner.enter_test(mineral, @now, level, @is_fair_to_test())
}

pub fn Reef.set_consumption(edit self, mineral: Mineral, daily: Level) {
  claim every i, was in old @planner.plans {
    if i == Int(mineral) {
      @planner.plans[i].estimate.has_been_told(was.estimate, @now, daily)
    } else {
      identical(@planner.plans[i], was)
    }
  }

  @planner.set_consumption(mineral, @now, daily)
}

// As far as the controller can tell, the tank is within 0.5% of what it should hold. The sensor can
// only rule a test out, so one that lies never scales a result.
fn Reef.is_fair_to_test(self) -> Bool {
  nominal = @nominal_volume()
  @alarm is none and (@aquarium.reading() - nominal).abs() <= nominal / 200
}

pub fn Reef.set_guard(edit self, mineral: Mineral, age: Age, jump: Jump) {
  spec held = (old @planner).plans[Int(mineral)].held()
  claim @planner.has_only_guarded(old @planner, mineral, Guard { age, jump, held })
  claim @has_only_planned_since(old self)

  @planner.set_guard(mineral, age, jump)
}

pub fn Reef.clear_guard(edit self, mineral: Mineral) {
  claim @planner.has_only_guarded(old @planner, mineral, none)
  claim @has_only_planned_since(old self)

  @planner.clear_guard(mineral)
}

pub fn Reef.set_target(edit self, mineral: Mineral, target: Target?) {
  require if target is some(wanted) { @doser.additives.has(wanted.additive) }

  if target is some(wanted) and @doser.additives[wanted.additive].mineral != mineral {
    fail Refusal.wrong_mineral
  }

  @planner.set_target(mineral, @now, target)
}

// ## The volume that the controller goes by

// What the tank should hold. A dose's size goes by this, so that a lying sensor can't skew it.
fn Reef.nominal_volume(self) -> Int { @aquarium.size - @change.owed }

fn Reef.crowding(self) -> Crowding { F64(@aquarium.size) / F64(@nominal_volume()) }

fn Reef.share_of_tank(self, volume: Volume) -> F64 { F64(volume) / F64(@nominal_volume()) }

// ## The simulation's settings

pub fn Reef.stock_fresh(edit self, volume: Volume) { @aquarium.stock_fresh(volume) }

pub fn Reef.stock_saltwater(edit self, volume: Volume) { @aquarium.stock_saltwater(volume) }

pub fn Reef.set_sensor(edit self, fault: Fault) { @aquarium.set_sensor(fault) }

pub fn Reef.set_evaporation(edit self, daily: Volume) { @aquarium.set_evaporation(daily) }

pub fn Reef.set_uptake(edit self, mineral: Mineral, daily: Level) {
  @aquarium.set_uptake(mineral, daily)
}
