// What the keeper should see to before going away. A warning is worked out when it's asked for, and
// the controller never acts on one.
import ./doser { Additive }
import ./planner { Plan, Target }
import ./reef { Reef }
import ./units { are_apart, Level, TankSize }
import ./water { Mineral }

const least_bottle_days = 7.0
const least_fresh_days = 3
const overfull_percent = 102

// How far an estimate may be from its target.
table leeway(mineral: Mineral) -> Level {
  :alkalinity => 1.0
  :calcium    => 20.0
  :magnesium  => 50.0
}

// A need is in whole microliters. It's a float because a consumption has no cap.
pub type Warning =
  | held(mineral: Mineral, level: Level)
  | stale(Mineral)
  | consumption(Mineral)
  | off_target(Mineral)
  | limit(mineral: Mineral, need: F64)
  | bottle(mineral: Mineral, days_left: F64)
  | overfull
  | fresh(days_left: Int)

pub fn of(reef: Reef) -> List<Warning> {
  var found = List<Warning>()
  for plan in reef.planner.plans {
    if plan.held() is some(held) { found.push(:held(plan.mineral, held.level)) }
    if plan.target is some(target) { found.append(of_target(reef, plan, target)) }
  }

  if reef.fullness() * 100 > reef.aquarium.size * overfull_percent { found.push(:overfull) }

  (stock, most) = (reef.aquarium.fresh_stock, reef.books.expected.most)
  if stock < least_fresh_days * most { found.push(:fresh(stock / most)) }
  found
}

fn of_target(reef: Reef, plan: Plan, target: Target) -> List<Warning> {
  require reef.doser.additives.has(target.additive)

  (mineral, estimate) = (plan.mineral, plan.estimate)
  var found = List<Warning>()
  has_expired = plan.guard is some(guard) and guard.has_expired(estimate, reef.now)
  if estimate.tested_at is none or has_expired { found.push(:stale(mineral)) }
  if estimate.daily_use is none { found.push(:consumption(mineral)) }
  if estimate.level is some(level) and are_apart(level, target.level, leeway(mineral)) {
    found.push(:off_target(mineral))
  }

  additive = reef.doser.additives[target.additive]
  need = days_need(estimate.daily_use, additive, reef.aquarium.size)
  if F64(additive.daily_limit) < need { found.push(:limit(mineral, need)) }
  if additive.stock == 0 {
    found.push(:bottle(mineral, 0.0))
  } else if F64(additive.stock) < least_bottle_days * need {
    found.push(:bottle(mineral, (F64(additive.stock) / need).floor()))
  }

  found
}

// What replaces a day's consumption in a full tank.
fn days_need(daily_use: F64?, additive: Additive, size: TankSize) -> F64 {
  daily = daily_use else return 0.0
  (daily * F64(size) / additive.concentration()).round()
}
