// Follows the three minerals, and proposes doses for them. The doser decides what's safe to give.
import ./doser { AdditiveId }
import ./estimate { Estimate }
import ./units { day, hour, Level, Minute }
import ./water { Mineral }

// `pace` is the most that dosing may raise the level in a day.
pub data Target { level: Level, additive: AdditiveId, pace: Level }

pub data Plan {
  mineral: Mineral,
  estimate: Estimate = Estimate(),
  target: Target? = none,
  last_turn: Minute = 0,
}

// A mineral's chance to be dosed. It may need no rise at all.
pub data Turn { mineral: Mineral, additive: AdditiveId, rise: F64, waited: Int }

// The plans are in the order of `Mineral.all`.
pub type Planner { pub readonly plans: List<Plan> }
  claim @plans.size == Mineral.all.size
  claim every i, plan in @plans { Int(plan.mineral) == i }

pub fn Planner.new() -> Planner {
  Planner { plans: Mineral.all.map(mineral => Plan { mineral }) }
}

// ## Keeping the estimates

pub fn Planner.enter_test(edit self, mineral: Mineral, now: Minute, level: Level) {
  @plans[Int(mineral)].estimate.enter_test(now, level)
}

pub fn Planner.pass_minute(edit self) {
  for edit plan in @plans { plan.estimate.pass_minute() }
}

pub fn Planner.record_dose(edit self, mineral: Mineral, rise: F64) {
  @plans[Int(mineral)].estimate.record_rise(rise)
}

// Records that this share of the tank is now new saltwater.
pub fn Planner.record_saltwater(edit self, now: Minute, share: F64) {
  for edit plan in @plans {
    plan.estimate.record_new_water(now, share, plan.mineral.in_saltwater)
  }
}

// ## Dosing

pub fn Planner.set_target(edit self, mineral: Mineral, now: Minute, target: Target?) {
  edit plan = @plans[Int(mineral)]
  if plan.target is none { plan.last_turn = now }
  plan.target = target
}

// A turn is due an hour after the last. The one that has waited longest comes first.
pub fn Planner.due_turns(self, now: Minute) -> List<Turn> {
  claim every turn in result { @plans[Int(turn.mineral)].target?.additive == turn.additive }

  var turns = List<Turn>()
  for plan in @plans {
    target = plan.target else continue
    waited = now - plan.last_turn
    if waited < hour { continue }
    rise = wanted_rise(plan.estimate, target, waited)
    turns.push(Turn { mineral: plan.mineral, additive: target.additive, rise, waited })
  }

  turns.sort_by(turn => -turn.waited)
  turns
}

pub fn Planner.end_turn(edit self, mineral: Mineral, now: Minute) {
  @plans[Int(mineral)].last_turn = now
}

// Replaces what was consumed during the wait, and takes a step toward the target. However long the
// wait was, one dose covers a day at most.
fn wanted_rise(estimate: Estimate, target: Target, waited: Int) -> F64 {
  level = estimate.level else return 0.0
  daily = (estimate.daily_use else 0.0) + target.pace
  (target.level - level).clamp(0.0, daily * F64(min(waited, day)) / F64(day))
}
