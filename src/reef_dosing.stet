// Automatic dosing. The planner says whose turn it is and what rise it wants. This sizes each dose,
// and gives it if there's room and no additive that it reacts with is in the way.
part of reef

const most_dosed_fullness_percent = 105  // No automatic dose takes the fullness over this.

fn Reef.dose_automatically(edit self) {
  claim @has_given_doses_owed_by(old self)
  claim @doser.has_additives_of(old @doser) and @doser.has_doses_of(old @doser)
  claim @has_only_dosed_since(old self)
  claim never panics except [units.tally, Table.put, Table.remove]
  claim @has_booked_all_since(old self)

  var waiting = List<AdditiveId>()
  turns = @planner.due_turns(@now)
  spec start = self
  for done, turn in turns {
    invariant @planner.is_guarded_as(start.planner) and @has_heeded_guards_of(start)
    invariant @doser.has_additives_of(start.doser) and @doser.has_limits_of(start.doser)
    invariant @has_only_dosed_since(start) and @aquarium.size == start.aquarium.size
    invariant every j in 0..done {
      if start.may_take(turns, j) {
        @has_served_since(
          start,
          turns[j].additive,
          start.dose_for(turns[j].additive, turns[j].rise),
        )
      }
    }

    invariant every j in done..turns.size {
      if start.may_take(turns, j) { @can_take(turns[j], waiting) }
    }

    prove every j in done + 1..turns.size { turns[j].additive != turn.additive }
    prove @dose_for(turn.additive, turn.rise) == start.dose_for(turn.additive, turn.rise)
    spec before = self
    @take_turn(turn, edit waiting)

    // This turn leaves the later ones ready, and undoes nothing for the earlier ones.
    prove @aquarium.flows.drained == before.aquarium.flows.drained
      and @aquarium.flows.filled == before.aquarium.flows.filled
      and @aquarium.size == before.aquarium.size
    prove every j in done + 1..turns.size {
      identical(@rise_of_a_drop(turns[j].additive), start.rise_of_a_drop(turns[j].additive))
    }

    prove every j in done + 1..turns.size {
      if start.may_take(turns, j) { @doser.is_ready(turns[j].additive, @now) }
    }

    prove if start.may_take(turns, done) {
      @has_served_since(start, turn.additive, start.dose_for(turn.additive, turn.rise))
    }

    prove every j in 0..done {
      if before.has_dosed_since(start, turns[j].additive) {
        @has_dosed_since(start, turns[j].additive)
      }
    }
  }

  prove every j, turn in turns {
    plan = start.planner.plans[Int(turn.mineral)]
    if plan.target is some(target) and start.owes_dose(plan, target) { start.may_take(turns, j) }
  }

  // No turn asks for more than a full step, so if its dose didn't fit, nor would that.
  prove every turn in turns {
    plan = start.planner.plans[Int(turn.mineral)]
    if plan.target is some(target) and start.owes_dose(plan, target) {
      start.dose_for(turn.additive, turn.rise)
        <= @dose_for(turn.additive, planner.full_step(plan.estimate, target, turn.waited))
    }
  } by {
    plan = start.planner.plans[Int(turn.mineral)]
    if plan.target is some(target) and start.owes_dose(plan, target) {
      step = planner.full_step(plan.estimate, target, turn.waited)
      more_rise_takes_more(start, turn.additive, turn.rise, step)
    }
  }
}

fn Reef.take_turn(edit self, turn: Turn, edit waiting: List<AdditiveId>) {
  proved require @doser.additives.has(turn.additive)
  proved require @doser.additives[turn.additive].mineral == turn.mineral
  proved require turn.rise == 0.0 or not @planner.plans[Int(turn.mineral)].is_barred_at(@now)
  claim if turn.rise == 0.0 { waiting == old waiting and identical(@doser, old @doser) }
  claim if (old self).can_take(turn, old waiting) {
    @has_served_since(old self, turn.additive, (old self).dose_for(turn.additive, turn.rise))
  }

  claim @aquarium.reading() >= (old @aquarium).reading()
  claim waiting == old waiting or waiting == old waiting + [turn.additive]
  claim @doser.is_as_ready_as(old @doser, turn.additive, @now)
  claim @doser.has_additives_of(old @doser) and @doser.has_doses_of(old @doser)
  claim @has_only_dosed_since(old self)

  // The controller asks only for doses that the doser allows.
  claim Reef.dose never failed
  claim never panics except [units.tally, Table.put, Table.remove]
  claim @has_booked_all_since(old self)

  volume = @volume_for(turn)
  if volume > 0 and @has_room_for(volume) {
    // Going ahead of an additive that this one reacts with could keep that one waiting forever.
    must_yield = waiting.any(other => @doser.reacts(other, turn.additive))
    if must_yield or @doser.mixing_wait(turn.additive, @now) > 0 {
      return waiting.push(turn.additive)
    }

    @dose(turn.additive, volume, :auto) catch _ { panic("the doser refused what it had allowed") }
  }

  @planner.end_turn(turn.mineral, @now)
}

// As much of what the turn asks for as the limit and the bottle allow.
fn Reef.volume_for(self, turn: Turn) -> Volume {
  proved require @doser.additives.has(turn.additive)
  claim if @asks_a_drop(turn) and @doser.is_ready(turn.additive, @now) { result > 0 }
  claim if turn.rise == 0.0 { result == 0 }

  additive = @doser.additives[turn.additive]
  available = min(@doser.allowance(turn.additive, @now), additive.stock)
  wanted = turn.rise / additive.concentration() * F64(@nominal_volume())
  proof if @asks_a_drop(turn) {
    a_drop_is_a_microliter(
      turn.rise,
      additive.strength,
      F64(@aquarium.size),
      F64(@nominal_volume()),
    )
  }

  wanted.to_int_clamped(0, available)
}

// What the sensor would read once all the drained water was back.
pub fn Reef.fullness(self) -> Int { @aquarium.reading() + @change.owed }

fn Reef.has_room_for(self, volume: Volume) -> Bool {
  (@fullness() + volume) * 100 <= @aquarium.size * most_dosed_fullness_percent
}
