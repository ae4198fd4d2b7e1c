// How far, and for how long, the controller believes one mineral's tests.
import ./estimate { Estimate }
import ./units { day, hour, Minute }

pub type Age = Int where hour <= it <= 366 * day
pub type Jump = F64 where 0.001 <= it <= 10_000.0

pub data Guard { age: Age, jump: Jump }

// The minutes until the last accepted test is too old to dose by.
pub fn Guard.minutes_left(self, estimate: Estimate, now: Minute) -> Int {
  tested_at = estimate.tested_at else return 0
  max(@age - (now - tested_at), 0)
}

pub fn Guard.pauses_dosing(self, estimate: Estimate, now: Minute) -> Bool {
  @minutes_left(estimate, now) == 0
}
