// Carries out a request for one tank, and returns the reply.
import shared_state { Table }
import ./planner { Target }
import ./protocol { Command, Query }
import ./reef { Reef }
import ./replies
import ./units

pub fn answer(reef: Reef, query: Query) -> Text {
  claim never panics

  match query {
    :status => replies.status(reef)
    :warnings => replies.warning_list(reef)
    :truth => replies.truth(reef)
    :additives => replies.additives(reef)
    :minerals => replies.minerals(reef)
    :history(after) => replies.history(reef, after)
  }
}

pub fn run(edit reef: Reef, command: Command) -> Text {
  // A command that's refused changes nothing.
  claim if fails { identical(reef, old reef) }

  // No command ends its connection, unless a running total or the clock passes 2^63, or the
  // library's tables that hold the history, the names and the reactions panic.
  claim never panics except [units.tally, units.later, Table.put, Table.remove]

  // Only `run` moves the clock, and only the reset of a sensor or salinity alarm wipes the books.
  claim reef.now == old reef.now + if command is :run(minutes) { minutes } else { 0 }
  claim (command is :reset_alarm(_) and succeeds and (old reef).is_volume_in_doubt())
    or reef.has_kept_watch_since(old reef)

  // The rules are judged by the keeper's settings, which only their own commands change.
  claim if succeeds { has_done(reef, old reef, command) }
  claim command is :set_limit(_, _) | :remove_additive(_)
    or reef.doser.has_limits_of(old reef.doser)
  claim command is :set_mixing_time(_) or reef.doser.mixing_time == old reef.doser.mixing_time
  claim command is :expect_evaporation(_) or reef.books.expected == old reef.books.expected

  // Only what's on the shelf is dosed, and only its own command puts an additive there.
  claim reef.doser.has_dosed_from_shelf_of(old reef.doser)
  claim reef.doser.has_doses_of(old reef.doser) and reef.doser.has_names_of(old reef.doser)
  claim (command is :add_additive(_) and succeeds)
    or reef.doser.has_added_nothing_since(old reef.doser)
  claim if command is :remove_additive(name) {
    succeeds == ((old reef.doser).has_on_shelf(name) and not (old reef).has_target_using(name))
  }

  // Consumption comes only from the keeper's tests, or the keeper's word.
  claim command is :enter_test(_, _) | :set_consumption(_, _)
    or reef.planner.has_learned_nothing_since(old reef.planner)

  // No automatic dose gets past a guard, and only these three commands change what a guard bars.
  claim reef.has_heeded_guards_of(old reef)
  claim command is :enter_test(_, _) | :set_guard(_, _, _) | :clear_guard(_)
    or reef.planner.is_guarded_as(old reef.planner)

  // With an honest sensor, only a manual dose can take the tank over 105%.
  claim command is :dose(_, _) or reef.has_not_flooded_since(old reef)

  // A mineral's test or guard leaves the others' held results alone, and a new guard keeps its own.
  claim every i, was in old reef.planner.plans {
    (command is :enter_test(mineral, _) | :clear_guard(mineral) and Int(mineral) == i)
      or identical(reef.planner.plans[i].held(), was.held())
  }

  claim command is not :enter_test(_, _) or succeeds

  // No other command clears an alarm, and no fresh water goes in while there's one.
  claim if command is :reset_alarm(seen) {
    succeeds == (old reef).may_reset(seen)
  } else {
    old reef.alarm is none or reef.alarm == old reef.alarm
  }

  claim old reef.alarm is none
    or reef.aquarium.flows.topped_off == old reef.aquarium.flows.topped_off

  // A failed salinity test keeps the fresh water out, until a reset forgives it.
  claim if old reef.salt_books.is_disputed {
    reef.aquarium.flows.topped_off == old reef.aquarium.flows.topped_off
      and (reef.salt_books.is_disputed
        or (command is :reset_alarm(_) and succeeds and (old reef).is_volume_in_doubt()))
  }

  match command {
    :run(minutes) => {
      for done in 0..minutes {
        invariant reef.now == old reef.now + done and reef.books.expected == old reef.books.expected

        reef.pass_minute()
      }

      return replies.status(reef)
    }
    :set_evaporation(daily) => reef.set_evaporation(daily)
    :set_uptake(mineral, daily) => reef.set_uptake(mineral, daily)
    :stock_fresh(volume) => reef.stock_fresh(volume)
    :stock_saltwater(volume) => reef.stock_saltwater(volume)
    :change_water(drain, fill) => reef.change_water(drain, fill)
    :set_sensor(fault) => reef.set_sensor(fault)
    :expect_evaporation(expected) => reef.expect_evaporation(expected)
    :reset_alarm(seen) => reef.reset_alarm(seen)
    :enter_salinity(level) => reef.enter_salinity(level)
    :add_additive(additive) => reef.add_additive(additive)
    :remove_additive(name) => reef.remove_additive(reef.doser.find(name))
    :set_limit(name, limit) => reef.set_limit(reef.doser.find(name), limit)
    :stock_additive(name, stock) => reef.stock_additive(reef.doser.find(name), stock)
    :dose(name, volume) => reef.dose(reef.doser.find(name), volume, :manual)
    :mark_reacting(a, b) => reef.mark_reacting(reef.doser.find(a), reef.doser.find(b))
    :set_mixing_time(minutes) => reef.set_mixing_time(minutes)
    :enter_test(mineral, level) => return replies.tested(reef.enter_test(mineral, level))
    :set_consumption(mineral, daily) => reef.set_consumption(mineral, daily)
    :set_target(mineral, level, name, pace) => {
      target = Target { level, additive: reef.doser.find(name), pace: pace else mineral.usual_pace }
      reef.set_target(mineral, target)
    }
    :clear_target(mineral) => reef.set_target(mineral, none)
    :set_guard(mineral, age, jump) => reef.set_guard(mineral, age, jump)
    :clear_guard(mineral) => reef.clear_guard(mineral)
  }

  "ok"
}

// What the commands that the rules depend on have to do, for the additives that they name.
spec fn has_done(reef: Reef, before: Reef, command: Command) -> Bool {
  (doser, additives) = (reef.doser, before.doser.additives)
  match command {
    :add_additive(additive) => doser.has_added(before.doser, additive)
    :remove_additive(name) => reef.has_only_removed(before, name)
    :set_limit(name, limit) => every id, was in additives {
      doser.additives.get(id)?.daily_limit == if was.name == name { limit } else { was.daily_limit }
    }
    :mark_reacting(a, b) => every i, first in additives {
      every j, second in additives {
        if first.name == a and second.name == b { doser.reacts(i, j) }
      }
    }
    :set_mixing_time(minutes) => doser.mixing_time == minutes
    :dose(name, volume) => doser.given.last() is some(dose)
      and doser.given == before.doser.given + [dose]
      and additives.get(dose.additive) is some(additive)
      and additive.name == name
      and dose.volume == volume
      and dose.at == before.now
      and dose.source is :manual
    :expect_evaporation(expected) => reef.books.expected == expected
    :reset_alarm(_) => reef.alarm is none
    :enter_salinity(level) => reef.salt_books.is_disputed
      or not before.salt_books.is_at_odds_with(level, before.aquarium.reading())
    :change_water(drain, fill) => reef.change.to_drain == before.change.to_drain + drain
      and reef.change.to_fill == before.change.to_fill + fill
    :enter_test(mineral, level) => reef.planner.plans[Int(mineral)].has_screened(
      before.planner.plans[Int(mineral)],
      before.now,
      level,
    )
    :set_guard(mineral, age, jump) => reef.planner.plans[Int(mineral)].guard is some(guard)
      and guard.age == age
      and guard.jump == jump
    :clear_guard(mineral) => reef.planner.plans[Int(mineral)].guard is none
    :set_consumption(mineral, daily) => reef.planner.plans[Int(mineral)].estimate.daily_use == daily
    :set_target(mineral, level, name, _) => reef.planner.plans[Int(mineral)].target is some(target)
      and target.level == level
      and additives.get(target.additive) is some(additive)
      and additive.name == name
    else => true
  }
}
