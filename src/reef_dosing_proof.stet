// The steps of the proof that a mineral which is owed a dose gets one. What that means is in
// reef_terms.stet, under "Automatic doses". The server runs none of this.
part of reef

spec fn Reef.can_take(self, turn: Turn, waiting: [AdditiveId]) -> Bool {
  @asks_a_drop(turn)
    and @doser.is_ready(turn.additive, @now)
    and every other in waiting { not @doser.reacts(other, turn.additive) }
}

// As `can_take`, but before the minute's first turn, when any of those ahead might have to wait.
spec fn Reef.may_take(self, turns: [Turn], j: Int) -> Bool {
  0 <= j < turns.size
    and @asks_a_drop(turns[j])
    and @doser.is_ready(turns[j].additive, @now)
    and every ahead in turns[..j] {
      ahead.rise == 0.0 or not @doser.reacts(ahead.additive, turns[j].additive)
    }
}

spec fn Reef.asks_a_drop(self, turn: Turn) -> Bool {
  @rise_of_a_drop(turn.additive) * 0.999 <= turn.rise <= 10_000.0
}

proof fn a_drop_is_a_microliter(rise: F64, strength: F64, size: F64, nominal: F64) {
  require 1e-6 <= strength <= 1e4, 1e6 <= size <= 1e11, size * 0.49 <= nominal <= size
  require max(4.0 * strength * 100_000.0 / size, 1e-6) * 0.999 <= rise <= 10_000.0
  claim 1.0 <= rise / (strength * 100_000.0) * nominal <= 1e18
}

proof fn more_rise_takes_more(reef: Reef, id: AdditiveId, rise: F64, more: F64) {
  claim if 0.0 <= rise <= more { reef.dose_for(id, rise) <= reef.dose_for(id, more) }

  if 0.0 <= rise <= more and reef.doser.additives.get(id) is some(additive) {
    (concentration, water) = (additive.strength * 100_000.0, F64(reef.nominal_volume()))
    prove 1e5 <= water <= 1e11 and 0.01 <= concentration <= 1e10
    prove rise / concentration <= more / concentration
    prove rise / concentration * water <= more / concentration * water
  }
}
