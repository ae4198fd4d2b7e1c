// Automatic dosing. The planner says whose turn it is and what rise it wants. This sizes each dose,
// and gives it if there's room and no additive that it reacts with is in the way.
part of reef

const most_dosed_fullness_percent = 105  // No automatic dose takes the fullness over this.

// Takes each turn that's due this minute, the longest wait first.
fn Reef.dose_automatically(edit self) {
  claim @has_given_doses_owed_by(old self)
  claim @doser.has_additives_of(old @doser) and @doser.has_doses_of(old @doser)
  claim @has_only_dosed_since(old self)
  claim never panics except [units.tally, Table.put, Table.remove]
  claim @has_booked_all_since(old self)

  var waiting = List<AdditiveId>()
  turns = @planner.due_turns(@now)
  spec start = self
  for done, turn in turns {
    invariant @has_only_taken_turns_since(start)

    // The turns so far have been served, and the rest still can be.
    invariant @has_served_turns(start, turns, done)
    invariant @keeps_turns_clear(start, turns, done, waiting)

    spec before = self
    spec waited = waiting
    @take_turn(turn, edit waiting)
    proof one_more_turn_is_served(start, before, self, turns, done)
    proof later_turns_stay_clear(start, before, self, turns, done, waited, waiting)
  }

  proof served_turns_pay_what_is_owed(start, self, turns)
}

// Gives the turn's dose, or puts its additive in `waiting` to try again next minute. A turn with
// nothing to give, or no room for it, just passes.
fn Reef.take_turn(edit self, turn: Turn, edit waiting: List<AdditiveId>) {
  proved require @doser.additives.has(turn.additive)
  proved require @doser.additives[turn.additive].mineral == turn.mineral
  proved require turn.rise == 0.0 or not @planner.plans[Int(turn.mineral)].is_barred_at(@now)
  claim if turn.rise == 0.0 { waiting == old waiting and identical(@doser, old @doser) }
  claim if (old self).is_clear_of_waiting(turn, old waiting) {
    @has_served_since(old self, turn.additive, (old self).dose_for(turn.additive, turn.rise))
  }

  claim @aquarium.reading() >= (old @aquarium).reading()
  claim waiting == old waiting or waiting == old waiting + [turn.additive]
  claim @doser.is_as_ready_as(old @doser, turn.additive, @now)
  claim @doser.has_additives_of(old @doser) and @doser.has_doses_of(old @doser)
  claim @has_only_dosed_since(old self)

  // The controller asks only for doses that the doser allows.
  claim Reef.dose never failed
  claim never panics except [units.tally, Table.put, Table.remove]
  claim @has_booked_all_since(old self)

  volume = @volume_for(turn)
  if volume > 0 and @has_room_for(volume) {
    // Going ahead of an additive that this one reacts with could keep that one waiting forever.
    must_yield = waiting.any(other => @doser.reacts(other, turn.additive))
    if must_yield or @doser.mixing_wait(turn.additive, @now) > 0 {
      return waiting.push(turn.additive)
    }

    @dose(turn.additive, volume, :auto) catch _ { panic("the doser refused what it had allowed") }
  }

  @planner.end_turn(turn.mineral, @now)
}

// As much of what the turn asks for as the limit and the bottle allow.
fn Reef.volume_for(self, turn: Turn) -> Volume {
  proved require @doser.additives.has(turn.additive)
  claim if @asks_a_drop(turn) and @doser.is_ready(turn.additive, @now) { result > 0 }
  claim if turn.rise == 0.0 { result == 0 }

  additive = @doser.additives[turn.additive]
  available = min(@doser.allowance(turn.additive, @now), additive.stock)
  wanted = turn.rise / additive.concentration() * F64(@nominal_volume())
  proof if @asks_a_drop(turn) {
    a_drop_is_a_microliter(
      turn.rise,
      additive.strength,
      F64(@aquarium.size),
      F64(@nominal_volume()),
    )
  }

  wanted.to_int_clamped(0, available)
}

// What the sensor would read once all the drained water was back.
pub fn Reef.fullness(self) -> Int { @aquarium.reading() + @change.owed }

fn Reef.has_room_for(self, volume: Volume) -> Bool {
  (@fullness() + volume) * 100 <= @aquarium.size * most_dosed_fullness_percent
}
