// Follows the three minerals. It never reads the level sensor.
import ./estimate { Estimate }
import ./units { Level, Minute }
import ./water { Mineral }

pub data Plan { mineral: Mineral, estimate: Estimate = Estimate() }

// The plans are in the order of `Mineral.all`.
pub type Planner { pub readonly plans: List<Plan> }

pub fn Planner.new() -> Planner {
  Planner { plans: Mineral.all.map(mineral => Plan { mineral }) }
}

// ## Keeping the estimates

pub fn Planner.enter_test(edit self, mineral: Mineral, now: Minute, level: Level) {
  @plans[Int(mineral)].estimate.enter_test(now, level)
}

pub fn Planner.pass_minute(edit self) {
  for edit plan in @plans { plan.estimate.pass_minute() }
}

pub fn Planner.record_dose(edit self, mineral: Mineral, rise: F64) {
  @plans[Int(mineral)].estimate.record_rise(rise)
}

// Records that this share of the tank is now new saltwater.
pub fn Planner.record_saltwater(edit self, now: Minute, share: F64) {
  for edit plan in @plans {
    plan.estimate.record_new_water(now, share, plan.mineral.in_saltwater)
  }
}
