// How far, and for how long, the controller believes one mineral's tests.
import ./estimate { Estimate }
import ./units { are_apart, day, hour, Level, Minute }

pub type Age = Int where hour <= it <= 366 * day
pub type Jump = F64 where 0.001 <= it <= 10_000.0

// A result that isn't believed yet. It has been high if it, or any that it's held in place of, was
// above the estimate when it was entered.
pub data Held { level: Level, has_been_high: Bool }

pub data Guard { age: Age, jump: Jump, held: Held? }

// Holds a result that's far from the estimate, unless it confirms the one that's already held.
pub fn Guard.screen(edit self, estimate: Estimate, level: Level) {
  is_confirmed = @held is some(held) and not are_apart(held.level, level, @jump)
  @held = if estimate.level is some(expected)
      and are_apart(expected, level, @jump)
      and not is_confirmed {
    Held { level, has_been_high: level > expected or @held?.has_been_high == true }
  } else {
    none
  }
}

// No accepted test is young enough to dose by.
pub fn Guard.has_expired(self, estimate: Estimate, now: Minute) -> Bool {
  tested_at = estimate.tested_at else return true
  now - tested_at >= @age
}

pub fn Guard.minutes_left(self, estimate: Estimate, now: Minute) -> Int {
  claim (result == 0) == @has_expired(estimate, now)

  tested_at = estimate.tested_at else return 0
  max(@age - (now - tested_at), 0)
}

// After a high result the tank may be overdosed already, and a low one that isn't believed doesn't
// show otherwise.
pub fn Guard.pauses_dosing(self, estimate: Estimate, now: Minute) -> Bool {
  @has_expired(estimate, now) or (@held is some(held) and held.has_been_high)
}
