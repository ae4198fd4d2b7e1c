// One simulated tank and its controller, which move forward together a minute at a time.
import shared_state { Table, Visitor }
import ./aquarium { Aquarium, Flows }
import ./books { Books, Evaporation }
import ./doser { Additive, AdditiveId, Dose, Doser, MixingTime, Source }
import ./history { Entry, History }
import ./planner { Plan, Planner, Target, Turn }
import ./refusal { Refusal }
import ./salt_books { SaltBooks }
import ./sensor { Fault }
import ./units { day, later, Level, Minute, TankSize, Volume }
import ./water { Mineral, Water }
import ./water_change { WaterChange }

pub type Cause =
  | reads_low          // More water has gone in than the readings and evaporation explain.
  | reads_high         // Less has.
  | salinity           // A salinity test disagrees with the sensor about how much water there is.
  | no_fresh_water     // The tank needs fresh water, and the reservoir is empty.
  | unfinished_change  // A water change has kept fresh water out for over a day.

pub data Alarm { cause: Cause, at: Minute }

pub type Reef {
  pub readonly now: Minute = 0,
  pub readonly aquarium: Aquarium,
  pub readonly change: WaterChange = WaterChange(),
  pub readonly books: Books,
  salt_books: SaltBooks,
  pub readonly alarm: Alarm? = none,
  pub readonly doser: Doser = Doser(),
  history: History = History(),
  pub readonly planner: Planner = Planner(),
}
  // No additive reaches the water but through the doser, and so past its checks.
  claim @aquarium.flows.dosed == @doser.given.sum(dose => dose.volume)

  // The history is of those same doses.
  claim @history.recorded == @doser.given

  // Each new dose is recorded with the minute on the tank's clock, which only `pass_minute` moves.
  claim @doser.latest <= @now
  claim every method except [pass_minute] { @now == old @now }
  claim every method {
    every i in old @doser.given.size..@doser.given.size { @doser.given[i].at == old @now }
  }

  // A fill pours saltwater, and evaporation, top-off and doses leave the salt as it was.
  claim every method { @aquarium.has_only_gained_salt_by_filling(old @aquarium) }

  // What the controller thinks it owes is what the pumps really took out and haven't put back.
  claim @change.owed == @aquarium.flows.drained - @aquarium.flows.filled
  claim @change.to_drain + @change.owed <= @aquarium.size / 2

  // A target is dosed with an additive that supplies its mineral.
  claim every plan in @planner.plans {
    if plan.target is some(target) {
      @doser.additives.get(target.additive)?.mineral == plan.mineral
    }
  }

  // No fresh water goes in while any drained water hasn't been replaced by saltwater.
  claim every method {
    if old @change.owed > 0 or @change.owed > 0 {
      @aquarium.flows.topped_off == old @aquarium.flows.topped_off
    }
  }

  // Only a reset clears or changes an alarm, and no fresh water goes in while there's one.
  claim every method except [reset_alarm] { old @alarm is none or @alarm == old @alarm }
  claim every method {
    if old @alarm is not none or @alarm is not none {
      @aquarium.flows.topped_off == old @aquarium.flows.topped_off
    }
  }

  // The books forget nothing but by a reset. src/watch.stet builds on this to prove that a lying
  // sensor is caught, and that the fresh water is bounded.
  claim @books.margin == @aquarium.size / 200
  claim every pub method except [reset_alarm] { @has_kept_watch_since(old self) }

  // An honest sensor isn't called a liar, and the books stay right for whatever comes next. They
  // can't know of water that spills. The two exceptions are private, so their callers cover them.
  claim every method except [audit, raise] {
    if (old self).books_are_right()
        and (old self).is_as_expected()
        and @aquarium.flows.spilled == old @aquarium.flows.spilled {
      @books_are_right() and if @blames_sensor() { (old self).blames_sensor() }
    }
  }

pub fn Reef.new(size: TankSize) -> Reef {
  claim result.books_are_right()

  Reef { aquarium: Aquarium(size), books: Books(size), salt_books: SaltBooks(size) }
}

pub fn Reef.visit_tables(edit self, edit visitor: Visitor) { @history.visit_tables(edit visitor) }

pub spec fn Reef.books_are_right(self) -> Bool { @books.allow(@aquarium.water.volume) }

spec fn Reef.has_booked_all_since(self, before: Reef) -> Bool {
  spilled = @aquarium.flows.spilled - before.aquarium.flows.spilled
  spilled >= 0 and if spilled == 0 and before.books_are_right() { @books_are_right() }
}

pub spec fn Reef.is_as_expected(self) -> Bool {
  @aquarium.sensor.fault is :honest
    and @aquarium.has_water_to_evaporate()
    and @books.expected.least <= @aquarium.daily_evaporation <= @books.expected.most
}

pub fn Reef.blames_sensor(self) -> Bool {
  @alarm is some(alarm) and alarm.cause is :reads_low | :reads_high
}

// The books' bounds have moved by no more than the pumps and the expected evaporation explain, and
// only that evaporation has made room for more fresh water.
pub spec fn Reef.has_kept_watch_since(self, before: Reef) -> Bool {
  pumped = @aquarium.flows.pumped() - before.aquarium.flows.pumped()
  least = (@now - before.now) * (before.books.expected.least / day)
  most = (@now - before.now) * before.books.expected.most.ceil_div(day)
  @aquarium.size == before.aquarium.size
    and @books.floor >= before.books.floor + pumped - most
    and @books.ceiling <= before.books.ceiling + pumped - least
    and @fresh_cap() <= before.fresh_cap() + most
}

// The books hold the sensor to the reading that it gave then, which was earlier in this minute.
pub spec fn Reef.holds_sensor_to(self, then: Aquarium) -> Bool {
  level = then.reading() + @aquarium.flows.pumped() - then.flows.pumped()
  @aquarium.size == then.size
    and @books.ceiling <= level <= @books.floor
    and @fresh_cap() <= then.flows.topped_off + room_for_fresh(then, then.reading())
}

// The total that the top-off could reach if no more evaporation were expected.
pub spec fn Reef.fresh_cap(self) -> Int {
  @aquarium.flows.topped_off + room_for_fresh(@aquarium, @books.floor)
}

// What it takes to go from that level to 0.5% over full, less the saltwater that's owed.
pub spec fn room_for_fresh(aquarium: Aquarium, level: Int) -> Int {
  owed = aquarium.flows.drained - aquarium.flows.filled
  max(aquarium.size + aquarium.size / 200 - level - owed, 0)
}

// The tank as the controller will find it in the next minute, before any pump runs. Only claims and
// tests need this.
pub fn Reef.at_next_audit(self) -> Aquarium {
  var aquarium = @aquarium
  aquarium.pass_minute(@now)
  aquarium
}

// ## Time

pub fn Reef.pass_minute(edit self) {
  claim never panics except [units.tally, units.later, Table.put, Table.remove]
  claim @now == old @now + 1

  // Each minute's reading goes in the books, and one that's at odds with them raises the alarm.
  spec found = (old self).at_next_audit()
  claim @holds_sensor_to(found)
  claim if @alarm is none {
    old @books.floor - old @books.expected.most.ceil_div(day) - @books.margin
      <= found.reading()
      <= old @books.ceiling - old @books.expected.least / day + @books.margin
  }

  // A mineral that's owed a dose gets one. A fill is left out, since it can raise the estimate.
  claim old @change.to_fill > 0 or @has_given_doses_owed_by(old self)

  // The other alarms go off when they should, and only then.
  spec needs_fresh =
    not (old @change).is_open() and found.reading() + found.size / 1_000 <= found.size
  claim @change.minutes_open
    == if (old @change).is_open() { old @change.minutes_open + 1 } else { 0 }
  claim if @change.minutes_open > 24 * 60 or (needs_fresh and found.fresh_stock == 0) {
    @alarm is not none
  }

  claim if old @alarm is none and @alarm is some(alarm) {
    alarm.at == old @now and match alarm.cause {
      :reads_low | :reads_high => true  // The claim on honest sensors covers these.
      :salinity => false
      :no_fresh_water => needs_fresh and found.fresh_stock == 0
      :unfinished_change => @change.minutes_open > 24 * 60
    }
  }

  // Each pump runs whenever it has work and may do it.
  claim @aquarium.flows.topped_off - found.flows.topped_off
    == if needs_fresh and @alarm is none { min(found.size / 1_000, found.fresh_stock) } else { 0 }
  claim @aquarium.fresh_stock + @aquarium.flows.topped_off
    == old @aquarium.fresh_stock + old @aquarium.flows.topped_off
  claim @has_worked_on(old @change, found)

  @aquarium.pass_minute(@now)
  @change.pass_minute()
  @planner.pass_minute()
  @audit()  // This comes before the pumps, so that they don't act on a reading that it rejects.
  @top_off()
  @pump_water_change()
  prove old @change.to_fill > 0 or @planner.is_as_needy_as(old @planner)
  spec before_dosing = self
  prove every i, plan in old @planner.plans {
    if old @change.to_fill == 0
        and plan.target is some(target)
        and (old self).owes_dose(plan, target) {
      before_dosing.owes_dose(before_dosing.planner.plans[i], target)
    }
  }

  @dose_automatically()
  @now = later(@now, 1)
}

// ## The alarm

fn Reef.audit(edit self) {
  match @books.audit_minute(@aquarium.reading()) {
    :reads_low => @raise(:reads_low)
    :reads_high => @raise(:reads_high)
    :plausible => {}
  }

  if @change.is_overdue() { @raise(:unfinished_change) }
  if @top_off_state() is :pumping and @aquarium.fresh_stock == 0 { @raise(:no_fresh_water) }
}

pub fn Reef.enter_salinity(edit self, salinity: Level) {
  if not @salt_books.audit(salinity, @aquarium.reading()) { @raise(:salinity) }
}

fn Reef.raise(edit self, cause: Cause) {
  if @alarm is none { @alarm = Alarm { cause, at: @now } }
}

// With no alarm this does nothing, or a script that resets every minute would erase the evidence.
pub fn Reef.reset_alarm(edit self) {
  claim @alarm is none
  claim if (old self).blames_sensor() {
    @holds_sensor_to(old @aquarium)
  } else {
    @has_kept_watch_since(old self)
  }

  alarm = @alarm.take() else return
  match alarm.cause {
    :reads_low | :reads_high => {
      @books.reopen(@aquarium.reading())
      @salt_books.forget()  // They relied on the sensor during any drain.
    }
    :salinity => @salt_books.forget()
    :unfinished_change => @change.allow_another_day()
    :no_fresh_water => {}
  }
}

pub fn Reef.expect_evaporation(edit self, expected: Evaporation) { @books.set_expected(expected) }

// ## Fresh water

pub type TopOff = idle | pumping | paused | locked

// What the fresh water pump should be doing.
pub fn Reef.top_off_state(self) -> TopOff {
  if @alarm is not none { return :locked }
  if @change.is_open() { return :paused }
  if @aquarium.reading() + @aquarium.top_off_flow() <= @aquarium.size { :pumping } else { :idle }
}

fn Reef.top_off(edit self) {
  claim @has_booked_all_since(old self)

  if @top_off_state() is not :pumping { return }
  @books.record_pumped(@aquarium.pump_fresh())
}

// ## Water changes

// Orders both or neither. The pumps drain first, and then fill.
pub fn Reef.change_water(edit self, drain: Volume, fill: Volume) {
  spec to_drain = old @change.to_drain + drain
  spec to_fill = old @change.to_fill + fill
  claim succeeds
    == (to_fill <= to_drain + @change.owed <= @aquarium.size / 2
      and (fill == 0 or to_fill <= @aquarium.saltwater_stock))
  claim if succeeds { @change.to_drain == to_drain and @change.to_fill == to_fill }

  var change = @change
  change.order_drain(drain, @aquarium.size)
  change.order_fill(fill, @aquarium.saltwater_stock)
  @change = change
}

// The pumps have done a minute's work on that change, which is 0.5% of the tank: first the drain,
// and then the fill. A drain that runs dry gives up, and the fill then replaces only what it took.
pub spec fn Reef.has_worked_on(self, change: WaterChange, before: Aquarium) -> Bool {
  wanted = min(change.to_drain, before.size / 200)
  drained = min(wanted, before.water.volume - before.size / 10)
  filled = if change.to_drain > 0 {
    0
  } else {
    min(min(change.to_fill, before.size / 200), before.saltwater_stock)
  }

  @aquarium.flows.drained == before.flows.drained + drained
    and @aquarium.flows.filled == before.flows.filled + filled
    and @aquarium.saltwater_stock == before.saltwater_stock - filled
    and if drained == wanted {
      @change.to_drain == change.to_drain - drained and @change.to_fill == change.to_fill - filled
    } else {
      @change.to_drain == 0 and @change.to_fill == min(change.to_fill, @change.owed)
    }
}

fn Reef.pump_water_change(edit self) {
  claim never panics except [units.tally]
  claim @has_worked_on(old @change, old @aquarium)
  claim old @change.to_fill > 0 or identical(@planner, old @planner)
  claim @has_booked_all_since(old self)

  if @change.to_drain > 0 {
    wanted = min(@change.to_drain, @aquarium.change_flow())
    drained = @aquarium.pump_out(wanted)
    @change.record_drained(drained)
    @books.record_pumped(-drained)
    @salt_books.record_drained(drained, @aquarium.reading())
    if drained < wanted { @change.abandon_drain() }
  } else if @change.to_fill > 0 {
    filled = @aquarium.pump_saltwater(min(@change.to_fill, @aquarium.change_flow()))
    @change.record_filled(filled)
    @books.record_pumped(filled)
    @salt_books.record_filled(filled)
    @planner.record_saltwater(@now, @share_of_tank(filled))
  }
}

// ## Additives

pub fn Reef.add_additive(edit self, take additive: Additive) { @doser.add(additive) }

pub fn Reef.set_limit(edit self, id: AdditiveId, limit: Volume) {
  require id < @doser.additives.size

  @doser.set_limit(id, limit)
}

pub fn Reef.stock_additive(edit self, id: AdditiveId, stock: Volume) {
  require id < @doser.additives.size

  @doser.set_stock(id, stock)
}

pub fn Reef.mark_reacting(edit self, a: AdditiveId, b: AdditiveId) { @doser.mark_reacting(a, b) }

pub fn Reef.set_mixing_time(edit self, minutes: MixingTime) { @doser.set_mixing_time(minutes) }

pub fn Reef.dose(edit self, id: AdditiveId, volume: Volume, source: Source) {
  require id < @doser.additives.size
  spec asked = Dose { at: old @now, additive: id, volume, source }
  claim succeeds == (old @doser).permits(asked)
  claim @doser.given == if succeeds { old @doser.given + [asked] } else { old @doser.given }
  claim @doser.is_as_ready_as(old @doser, id, @now)
  claim @has_only_dosed_since(old self)
  claim @has_booked_all_since(old self)

  // The dose leaves that additive's bottle, and the water gets what its label says: 1 ml raises
  // 100,000 ml by its strength.
  spec label = (old @doser).additives[id]
  claim if succeeds {
    @doser.additives[id].stock == label.stock - volume
      and @aquarium.has_gained(
        old @aquarium,
        label.mineral,
        label.strength * 100_000.0 * F64(volume),
      )
  }

  dose = Dose { at: @now, additive: id, volume, source }
  @doser.give(dose)
  @history.record(dose)

  additive = @doser.additives[id]
  @aquarium.receive_dose(volume, additive.mineral, additive.concentration())
  @books.record_pumped(volume)
  @planner.record_dose(additive.mineral, additive.concentration() * @share_of_tank(volume))
}

// What `history` lists.
pub fn Reef.doses_after(self, number: Int) -> List<Entry> {
  claim history.is_page_of(result, @doser.given, number)

  @history.page_after(number)
}

// ## Minerals

pub fn Reef.enter_test(edit self, mineral: Mineral, level: Level) {
  @planner.enter_test(mineral, @now, level)
}

pub fn Reef.set_target(edit self, mineral: Mineral, target: Target?) {
  require if target is some(wanted) { wanted.additive < @doser.additives.size }

  if target is some(wanted) and @doser.additives[wanted.additive].mineral != mineral {
    fail Refusal.wrong_mineral
  }

  @planner.set_target(mineral, @now, target)
}

// The mineral's turn has come, it needs a drop or more of an additive that the doser allows, and
// none that reacts with that one is ahead of it in line.
spec fn Reef.owes_dose(self, plan: Plan, target: Target) -> Bool {
  plan.is_due(@now)
    and @doser.is_ready(target.additive, @now)
    and planner.needs(plan.estimate, target, @rise_of_a_drop(target.additive))
    and every other in @planner.plans {
      if other.target is some(ahead) and other.goes_before(plan) {
        not @doser.reacts(ahead.additive, target.additive)
      }
    }
}

// A dose is rounded down to the microliter, and four leave room for that even in half a tank.
spec fn Reef.rise_of_a_drop(self, id: AdditiveId) -> F64 {
  strength = @doser.additives.get(id)?.strength else 0.0
  max(4.0 * strength * 100_000.0 / F64(@aquarium.size), 1e-6)
}

spec fn Reef.has_given_doses_owed_by(self, before: Reef) -> Bool {
  every plan in before.planner.plans {
    if plan.target is some(target) and before.owes_dose(plan, target) {
      @has_dosed_since(before, target.additive)
    }
  }
}

// The books have counted the doses as water, and no other pump has run.
spec fn Reef.has_only_dosed_since(self, before: Reef) -> Bool {
  (flows, was) = (@aquarium.flows, before.aquarium.flows)
  flows.dosed >= was.dosed
    and flows == Flows { ..was, dosed: flows.dosed, spilled: flows.spilled }
    and @books.floor == before.books.floor + flows.dosed - was.dosed
    and @books.ceiling == before.books.ceiling + flows.dosed - was.dosed
    and @alarm == before.alarm
    and @change == before.change
}

spec fn Reef.has_dosed_since(self, before: Reef, id: AdditiveId) -> Bool {
  any i in before.doser.given.size..@doser.given.size {
    @doser.given[i].additive == id and @doser.given[i].source is :auto
  }
}

fn Reef.dose_automatically(edit self) {
  claim @has_given_doses_owed_by(old self)
  claim @has_only_dosed_since(old self)
  claim never panics except [units.tally, Table.put, Table.remove]
  claim @has_booked_all_since(old self)

  var waiting = List<AdditiveId>()
  turns = @planner.due_turns(@now)
  spec start = self
  for done, turn in turns {
    invariant every j in 0..done {
      if start.may_take(turns, j) { @has_dosed_since(start, turns[j].additive) }
    }

    invariant every j in done..turns.size {
      if start.may_take(turns, j) { @can_take(turns[j], waiting) }
    }

    prove every j in done + 1..turns.size { turns[j].additive != turn.additive }
    @take_turn(turn, edit waiting)
  }

  prove every j, turn in turns {
    plan = start.planner.plans[Int(turn.mineral)]
    if plan.target is some(target) and start.owes_dose(plan, target) { start.may_take(turns, j) }
  }
}

fn Reef.take_turn(edit self, turn: Turn, edit waiting: List<AdditiveId>) {
  require turn.additive < @doser.additives.size
  claim if (old self).can_take(turn, old waiting) { @has_dosed_since(old self, turn.additive) }
  claim waiting == old waiting or waiting == old waiting + [turn.additive]
  claim @doser.is_as_ready_as(old @doser, turn.additive, @now)
  claim @doser.has_additives_of(old @doser)
  claim @has_only_dosed_since(old self)
  claim @doser.given.size >= old @doser.given.size
    and @doser.given[..old @doser.given.size] == old @doser.given

  // The controller asks only for doses that the doser allows.
  claim Reef.dose never failed
  claim never panics except [units.tally, Table.put, Table.remove]
  claim @has_booked_all_since(old self)

  volume = @volume_for(turn)
  if volume > 0 {
    // Going ahead of an additive that this one reacts with could keep that one waiting forever.
    must_yield = waiting.any(other => @doser.reacts(other, turn.additive))
    if must_yield or @doser.mixing_wait(turn.additive, @now) > 0 {
      return waiting.push(turn.additive)
    }

    @dose(turn.additive, volume, :auto) catch _ { panic("the doser refused what it had allowed") }
  }

  @planner.end_turn(turn.mineral, @now)
}

spec fn Reef.can_take(self, turn: Turn, waiting: [AdditiveId]) -> Bool {
  @asks_a_drop(turn)
    and @doser.is_ready(turn.additive, @now)
    and every other in waiting { not @doser.reacts(other, turn.additive) }
}

spec fn Reef.may_take(self, turns: [Turn], j: Int) -> Bool {
  0 <= j < turns.size
    and @asks_a_drop(turns[j])
    and @doser.is_ready(turns[j].additive, @now)
    and every ahead in turns[..j] { not @doser.reacts(ahead.additive, turns[j].additive) }
}

spec fn Reef.asks_a_drop(self, turn: Turn) -> Bool {
  @rise_of_a_drop(turn.additive) * 0.999 <= turn.rise <= 10_000.0
}

// As much of what the turn asks for as the limit and the bottle allow.
fn Reef.volume_for(self, turn: Turn) -> Volume {
  require turn.additive < @doser.additives.size
  claim if @asks_a_drop(turn) and @doser.is_ready(turn.additive, @now) { result > 0 }

  additive = @doser.additives[turn.additive]
  available = min(@doser.allowance(turn.additive, @now), additive.stock)
  wanted = turn.rise / additive.concentration() * @nominal_volume()
  proof if @asks_a_drop(turn) {
    a_drop_is_a_microliter(turn.rise, additive.strength, F64(@aquarium.size), @nominal_volume())
  }

  wanted.to_int_clamped(0, available)
}

proof fn a_drop_is_a_microliter(rise: F64, strength: F64, size: F64, nominal: F64) {
  require 1e-6 <= strength <= 1e4, 1e6 <= size <= 1e11, size * 0.49 <= nominal <= size
  require max(4.0 * strength * 100_000.0 / size, 1e-6) * 0.999 <= rise <= 10_000.0
  claim 1.0 <= rise / (strength * 100_000.0) * nominal <= 1e18
}

// What the tank should hold. Dosing goes by this, so that a lying sensor can't mislead it.
fn Reef.nominal_volume(self) -> F64 { F64(@aquarium.size - @change.owed) }

fn Reef.share_of_tank(self, volume: Volume) -> F64 { F64(volume) / @nominal_volume() }

// ## The simulation's settings

pub fn Reef.stock_fresh(edit self, volume: Volume) { @aquarium.stock_fresh(volume) }

pub fn Reef.stock_saltwater(edit self, volume: Volume) { @aquarium.stock_saltwater(volume) }

pub fn Reef.set_sensor(edit self, fault: Fault) { @aquarium.set_sensor(fault) }

pub fn Reef.set_evaporation(edit self, daily: Volume) { @aquarium.set_evaporation(daily) }

pub fn Reef.set_uptake(edit self, mineral: Mineral, daily: Level) {
  @aquarium.set_uptake(mineral, daily)
}
