// The terms that Reef's claims are written in, under the same headings as those claims in
// reef.stet. The server runs none of this.
part of reef

// ## The books

// The tank as the controller will find it in the next minute, before any pump runs.
pub fn Reef.at_next_audit(self) -> Aquarium {
  var aquarium = @aquarium
  aquarium.pass_minute(@now)
  aquarium
}

pub spec fn Reef.books_are_right(self) -> Bool { @books.allow(@aquarium.water.volume) }

spec fn Reef.has_booked_all_since(self, before: Reef) -> Bool {
  spilled = @aquarium.flows.spilled - before.aquarium.flows.spilled
  spilled >= 0 and if spilled == 0 and before.books_are_right() { @books_are_right() }
}

pub spec fn Reef.is_as_expected(self) -> Bool {
  @aquarium.sensor.fault is :honest
    and @aquarium.has_water_to_evaporate()
    and @books.expected.least <= @aquarium.daily_evaporation <= @books.expected.most
}

// The books' bounds have moved by no more than the pumps and the expected evaporation explain, and
// only that evaporation has made room for more fresh water.
pub spec fn Reef.has_kept_watch_since(self, before: Reef) -> Bool {
  pumped = @aquarium.flows.pumped() - before.aquarium.flows.pumped()
  least = (@now - before.now) * (before.books.expected.least / day)
  most = (@now - before.now) * before.books.expected.most.ceil_div(day)
  @aquarium.size == before.aquarium.size
    and @books.floor >= before.books.floor + pumped - most
    and @books.ceiling <= before.books.ceiling + pumped - least
    and @fresh_cap() <= before.fresh_cap() + most
}

// The books hold the sensor to the reading that it gave then, which was earlier in this minute.
pub spec fn Reef.holds_sensor_to(self, then: Aquarium) -> Bool {
  level = then.reading() + @aquarium.flows.pumped() - then.flows.pumped()
  @aquarium.size == then.size
    and @books.ceiling <= level <= @books.floor
    and @fresh_cap() <= then.flows.topped_off + room_for_fresh(then, then.reading())
}

// The total that the top-off could reach if no more evaporation were expected.
pub spec fn Reef.fresh_cap(self) -> Int {
  @aquarium.flows.topped_off + room_for_fresh(@aquarium, @books.floor)
}

// What it takes to go from that level to 0.5% over full, less the saltwater that's owed.
pub spec fn room_for_fresh(aquarium: Aquarium, level: Int) -> Int {
  owed = aquarium.flows.drained - aquarium.flows.filled
  max(aquarium.size + aquarium.size / 200 - level - owed, 0)
}

// ## The alarm

// The books have called the sensor's reading a lie.
pub spec fn Reef.has_reading_alarm(self) -> Bool {
  @alarm is some(alarm) and alarm.cause is :reads_low | :reads_high
}

// The sensor is within 0.5% of the tank of what the keeper saw. Only if no alarm is about the
// sensor or the salinity may the keeper skip looking.
pub spec fn Reef.may_reset(self, seen: Volume?) -> Bool {
  if seen is some(volume) {
    (@aquarium.reading() - volume).abs() * 200 <= @aquarium.size
  } else {
    not @has_reading_alarm() and @alarm?.cause != :salinity
  }
}

// ## Water changes

// The pumps have done a minute's work on that change, which is 0.5% of the tank: first the drain,
// and then the fill. A drain that runs dry gives up, and the fill then replaces only what it took.
pub spec fn Reef.has_worked_on(self, change: WaterChange, before: Aquarium) -> Bool {
  wanted = min(change.to_drain, before.size / 200)
  drained = min(wanted, before.water.volume - before.size / 10)
  filled = if change.to_drain > 0 {
    0
  } else {
    min(min(change.to_fill, before.size / 200), before.saltwater_stock)
  }

  @aquarium.flows.drained == before.flows.drained + drained
    and @aquarium.flows.filled == before.flows.filled + filled
    and @aquarium.saltwater_stock == before.saltwater_stock - filled
    and if drained == wanted {
      @change.to_drain == change.to_drain - drained and @change.to_fill == change.to_fill - filled
    } else {
      @change.to_drain == 0 and @change.to_fill == min(change.to_fill, @change.owed)
    }
}

// ## Additives and doses

// The books have counted the doses as water, and no other pump has run.
spec fn Reef.has_only_dosed_since(self, before: Reef) -> Bool {
  (flows, was) = (@aquarium.flows, before.aquarium.flows)
  flows.dosed >= was.dosed
    and flows == Flows { ..was, dosed: flows.dosed, spilled: flows.spilled }
    and @books.floor == before.books.floor + flows.dosed - was.dosed
    and @books.ceiling == before.books.ceiling + flows.dosed - was.dosed
    and @alarm == before.alarm
    and @change == before.change
}

pub spec fn Reef.has_target_using(self, name: Name) -> Bool {
  any plan in @planner.plans {
    plan.target is some(target) and @doser.calls(target.additive, name)
  }
}

// But for the shelf, all is as it was, including the history, the water and the estimates.
pub spec fn Reef.has_only_removed(self, before: Reef, name: Name) -> Bool {
  identical(self, Reef { ..before, doser: @doser }) and @doser.has_only_removed(before.doser, name)
}

// ## Overflow

// That volume, with all the drained water put back, is at most 105% of the tank.
spec fn Reef.is_within_105_percent(self, volume: Int) -> Bool {
  (volume + @aquarium.flows.drained - @aquarium.flows.filled) * 100 <= @aquarium.size * 105
}

// If there has been a dose, the sensor shows that it fitted.
spec fn Reef.has_left_room_since(self, before: Reef) -> Bool {
  (@doser.given.size == before.doser.given.size or @is_within_105_percent(@aquarium.reading()))
    and @has_not_flooded_since(before)
}

// With an honest sensor, the water and what's owed of it have stayed within 105%, or haven't risen.
pub spec fn Reef.has_not_flooded_since(self, before: Reef) -> Bool {
  (water, was) = (@aquarium.water.volume, before.aquarium.water.volume)
  before.aquarium.sensor.fault is not :honest
    or @is_within_105_percent(water)
    or water + @change.owed <= was + before.change.owed
}

// ## Tests and guards

// No automatic dose since then was of a mineral whose guard, as it stood, barred it at that minute.
pub spec fn Reef.has_heeded_guards_of(self, before: Reef) -> Bool {
  every i in before.doser.given.size..@doser.given.size {
    dose = @doser.given[i]
    dose.source is :manual
      or (@doser.additives.get(dose.additive) is some(additive)
        and not before.planner.plans[Int(additive.mineral)].is_barred_at(dose.at))
  }
}

// A test or a guard has left the alarm, the books, the pumps and the water as they were.
spec fn Reef.has_only_planned_since(self, before: Reef) -> Bool {
  identical(self, Reef { ..before, planner: @planner })
}

// ## Automatic doses

// Each mineral that was owed a dose has had one, unless there's no room for its full step.
spec fn Reef.has_given_doses_owed_by(self, before: Reef) -> Bool {
  every plan in before.planner.plans {
    if plan.target is some(target) and before.owes_dose(plan, target) {
      step = planner.full_step(plan.estimate, target, before.now - plan.last_turn)
      @has_served_since(before, target.additive, @dose_for(target.additive, step))
    }
  }
}

// The mineral's turn has come, no guard bars it, it needs a drop or more of an additive that the
// doser allows, and none that reacts with that one is ahead of it in line, unless that's barred.
spec fn Reef.owes_dose(self, plan: Plan, target: Target) -> Bool {
  plan.is_due(@now)
    and not plan.is_barred_at(@now)
    and @doser.is_ready(target.additive, @now)
    and planner.needs(plan.estimate, target, @rise_of_a_drop(target.additive))
    and every other in @planner.plans {
      if other.target is some(ahead) and other.goes_before(plan) and not other.is_barred_at(@now) {
        not @doser.reacts(ahead.additive, target.additive)
      }
    }
}

// A dose is rounded down to the microliter, and four leave room for that even in half a tank.
spec fn Reef.rise_of_a_drop(self, id: AdditiveId) -> F64 {
  strength = @doser.additives.get(id)?.strength else 0.0
  max(4.0 * strength * 100_000.0 / F64(@aquarium.size), 1e-6)
}

spec fn Reef.has_dosed_since(self, before: Reef, id: AdditiveId) -> Bool {
  any i in before.doser.given.size..@doser.given.size {
    @doser.given[i].additive == id and @doser.given[i].source is :auto
  }
}

// The additive has had a dose since then, or else one of that volume wouldn't fit.
spec fn Reef.has_served_since(self, before: Reef, id: AdditiveId, volume: Int) -> Bool {
  @has_dosed_since(before, id) or not @is_within_105_percent(@aquarium.reading() + volume)
}

// The volume that gives that rise, or the additive's daily limit if that's less.
spec fn Reef.dose_for(self, id: AdditiveId, rise: F64) -> Int {
  additive = @doser.additives.get(id) else return 0
  dose_of(rise, additive.strength, F64(@nominal_volume()), additive.daily_limit)
}

// The proofs only compare one of these with another, so `opaque` keeps the prover from searching
// through the float arithmetic at each use.
spec fn dose_of(rise: F64, strength: F64, water: F64, limit: Volume) -> Int {
  opaque
  (rise / (strength * 100_000.0) * water).to_int_clamped(0, limit)
}
