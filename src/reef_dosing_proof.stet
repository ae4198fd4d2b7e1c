// The steps of the proof that a mineral which is owed a dose gets one. The server runs none of it.
//
// `owes_dose`, in reef_terms.stet, is the promise, and speaks of minerals and targets. The proof
// carries it through one minute's list of turns:
// 1. The turn of a mineral that's owed a dose `is_clear_of_earlier_turns` as the minute starts.
// 2. Only earlier turns can be waiting, so when that turn is taken, it `is_clear_of_waiting`.
// 3. `take_turn` serves such a turn, and no later one undoes that.
part of reef

// ## A turn that nothing blocks

// The turn asks for a drop or more, which the limit, the bottle and the mixing time allow.
spec fn Reef.allows_turn(self, turn: Turn) -> Bool {
  @asks_a_drop(turn) and @doser.is_ready(turn.additive, @now)
}

spec fn Reef.asks_a_drop(self, turn: Turn) -> Bool {
  @rise_of_a_drop(turn.additive) * planner.left_after_rounding <= turn.rise <= 10_000.0
}

// That turn is allowed, and reacts with no earlier one that wants a dose.
spec fn Reef.is_clear_of_earlier_turns(self, turns: [Turn], j: Int) -> Bool {
  0 <= j < turns.size and @allows_turn(turns[j]) and every ahead in turns[..j] {
    ahead.rise == 0.0 or not @doser.reacts(ahead.additive, turns[j].additive)
  }
}

// That turn is allowed, and reacts with no additive that has had to wait.
spec fn Reef.is_clear_of_waiting(self, turn: Turn, waiting: [AdditiveId]) -> Bool {
  @allows_turn(turn) and every other in waiting { not @doser.reacts(other, turn.additive) }
}

// ## What holds after `done` of the minute's turns

// Doses have gone in, past no guard, and the guards, the labels and the limits are as they were.
spec fn Reef.has_only_taken_turns_since(self, start: Reef) -> Bool {
  @planner.is_guarded_as(start.planner)
    and @has_heeded_guards_of(start)
    and @doser.has_additives_of(start.doser)
    and @doser.has_limits_of(start.doser)
    and @has_only_dosed_since(start)
    and @aquarium.size == start.aquarium.size
}

// Each of those turns that started clear has been served.
spec fn Reef.has_served_turns(self, start: Reef, turns: [Turn], done: Int) -> Bool {
  every j, turn in turns {
    if j < done and start.is_clear_of_earlier_turns(turns, j) {
      @has_served_since(start, turn.additive, start.dose_for(turn.additive, turn.rise))
    }
  }
}

// Each of the rest that started clear still is.
spec fn Reef.keeps_turns_clear(
  self,
  start: Reef,
  turns: [Turn],
  done: Int,
  waiting: [AdditiveId],
) -> Bool {
  every j, turn in turns {
    if j >= done and start.is_clear_of_earlier_turns(turns, j) {
      @is_clear_of_waiting(turn, waiting)
    }
  }
}

// ## Lemmas

// A turn only adds doses and water, so an earlier dose stays given, and one that didn't fit still
// doesn't.
proof fn one_more_turn_is_served(start: Reef, before: Reef, after: Reef, turns: [Turn], done: Int) {
  require 0 <= done < turns.size and before.has_served_turns(start, turns, done)
  require before.has_only_taken_turns_since(start) and before.doser.has_doses_of(start.doser)
  require after.has_only_dosed_since(before) and after.doser.has_doses_of(before.doser)
  require after.aquarium.size == before.aquarium.size
  require after.aquarium.reading() >= before.aquarium.reading()

  spec turn = turns[done]

  require if start.is_clear_of_earlier_turns(turns, done) {
    after.has_served_since(before, turn.additive, before.dose_for(turn.additive, turn.rise))
  }

  claim after.has_served_turns(start, turns, done + 1)

  prove if start.is_clear_of_earlier_turns(turns, done) {
    before.dose_for(turn.additive, turn.rise) == start.dose_for(turn.additive, turn.rise)
  }
}

// A turn holds up only its own additive and those that react with it.
proof fn later_turns_stay_clear(
  start: Reef,
  before: Reef,
  after: Reef,
  turns: [Turn],
  done: Int,
  waited: [AdditiveId],
  waiting: [AdditiveId],
) {
  require 0 <= done < turns.size and before.keeps_turns_clear(start, turns, done, waited)
  require before.now == start.now and after.now == start.now
  require after.aquarium.size == start.aquarium.size and after.doser.has_additives_of(start.doser)
  require before.doser.has_reactions_of(start.doser) and after.doser.has_reactions_of(start.doser)

  spec turn = turns[done]

  require every j in done + 1..turns.size { turns[j].additive != turn.additive }
  require after.doser.is_as_ready_as(before.doser, turn.additive, start.now)
  require waiting == waited or waiting == waited + [turn.additive]
  require if turn.rise == 0.0 { waiting == waited and identical(after.doser, before.doser) }

  claim after.keeps_turns_clear(start, turns, done + 1, waiting)
}

proof fn served_turns_pay_what_is_owed(start: Reef, end: Reef, turns: [Turn]) {
  require identical(turns, start.planner.due_turns(start.now)[..])
  require end.has_only_taken_turns_since(start) and end.has_served_turns(start, turns, turns.size)
  claim end.has_given_doses_owed_by(start)

  prove every j, turn in turns {
    plan = start.planner.plans[Int(turn.mineral)]
    if plan.target is some(target) and start.owes_dose(plan, target) {
      start.is_clear_of_earlier_turns(turns, j)
    }
  }

  // No turn asks for more than a full step, so if its dose didn't fit, nor would that.
  prove every turn in turns {
    plan = start.planner.plans[Int(turn.mineral)]
    if plan.target is some(target) and start.owes_dose(plan, target) {
      start.dose_for(turn.additive, turn.rise)
        <= end.dose_for(turn.additive, planner.full_step(plan.estimate, target, turn.waited))
    }
  } by {
    plan = start.planner.plans[Int(turn.mineral)]
    if plan.target is some(target) and start.owes_dose(plan, target) {
      step = planner.full_step(plan.estimate, target, turn.waited)
      more_rise_takes_more(start, turn.additive, turn.rise, step)
    }
  }
}

proof fn a_drop_is_a_microliter(rise: F64, strength: F64, size: F64, nominal: F64) {
  require 1e-6 <= strength <= 1e4, 1e6 <= size <= 1e11, size * 0.49 <= nominal <= size
  require max(4.0 * strength * 100_000.0 / size, 1e-6) * planner.left_after_rounding
    <= rise
    <= 10_000.0
  claim 1.0 <= rise / (strength * 100_000.0) * nominal <= 1e18
}

proof fn more_rise_takes_more(reef: Reef, id: AdditiveId, rise: F64, more: F64) {
  claim if 0.0 <= rise <= more { reef.dose_for(id, rise) <= reef.dose_for(id, more) }

  if 0.0 <= rise <= more and reef.doser.additives.get(id) is some(additive) {
    (concentration, water) = (additive.strength * 100_000.0, F64(reef.nominal_volume()))
    prove 1e5 <= water <= 1e11 and 0.01 <= concentration <= 1e10
    prove rise / concentration <= more / concentration
    prove rise / concentration * water <= more / concentration * water
  }
}
