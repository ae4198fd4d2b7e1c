// Follows the three minerals, and proposes doses for them. The doser decides what's safe to give.
import ./doser { AdditiveId }
import ./estimate { Crowding, Estimate }
import ./guard { Age, Guard, Held, Jump }
import ./units { are_apart, day, hour, Level, Minute }
import ./water { Mineral }

// `pace` is the most that dosing may raise the level in a day.
pub data Target { level: Level, additive: AdditiveId, pace: Level }

pub data Plan {
  mineral: Mineral,
  estimate: Estimate = Estimate(),
  target: Target? = none,
  guard: Guard? = none,
  last_turn: Minute = 0,
}

pub fn Plan.held(self) -> Held? { @guard?.held }

fn Plan.is_paused(self, now: Minute) -> Bool {
  @guard is some(guard) and guard.pauses_dosing(@estimate, now)
}

// By that minute, the mineral's guard has no test that's young enough, or else it has held a high
// result since the last that it accepted.
pub spec fn Plan.is_barred_at(self, minute: Minute) -> Bool {
  @guard is some(guard)
    and (not (@estimate.tested_at is some(at) and minute - at < guard.age)
      or guard.held?.has_been_high == true)
}

// The result is over the jump from the estimate, and from any result that's already held.
pub spec fn Plan.doubts(self, level: Level) -> Bool {
  @guard is some(guard)
    and @estimate.level is some(expected)
    and are_apart(expected, level, guard.jump)
    and if guard.held is some(held) { are_apart(held.level, level, guard.jump) }
}

// A doubted result is held, and the estimate knows nothing of it. Any other is the new level.
pub spec fn Plan.has_screened(self, before: Plan, now: Minute, level: Level) -> Bool {
  @guard?.age == before.guard?.age
    and identical(@guard?.jump, before.guard?.jump)
    and if before.doubts(level) {
      identical(@estimate, before.estimate)
        and @held() is some(held)
        and held.level == level
        and before.estimate.level is some(expected)
        and held.has_been_high == (level > expected or before.held()?.has_been_high == true)
    } else {
      @held() is none and @estimate.level == level and @estimate.tested_at == now
    }
}

pub spec fn Plan.is_due(self, now: Minute) -> Bool {
  @target is not none and now - @last_turn >= 60
}

pub spec fn Plan.goes_before(self, other: Plan) -> Bool {
  @last_turn < other.last_turn
    or (@last_turn == other.last_turn and Int(@mineral) < Int(other.mineral))
}

// By its estimate, the mineral is at least that far below its target, and the pace allows that much
// in an hour.
pub spec fn needs(estimate: Estimate, target: Target, rise: F64) -> Bool {
  estimate.level is some(level)
    and 0.0 <= level <= 10_000.0
    and 0.0 <= (estimate.daily_use else 0.0) <= 1e20
    and 1e-6 <= rise <= 10_000.0
    and level <= target.level - rise
    and rise * 24.0 <= target.pace
}

// The consumption and the pace over that many minutes, or a day if that's less.
pub spec fn full_step(estimate: Estimate, target: Target, waited: Int) -> F64 {
  ((estimate.daily_use else 0.0) + target.pace) * F64(min(waited, day)) / F64(day)
}

// Working out an hour's share of the pace in floats can round it down, so the claims only ask that
// a turn wants this much of the rise that's needed. The dosing itself doesn't use it.
pub const left_after_rounding = 0.999

// A mineral's chance to be dosed. It may need no rise at all.
pub data Turn { mineral: Mineral, additive: AdditiveId, rise: F64, waited: Int }

pub spec fn Turn.is_for(self, plan: Plan, now: Minute) -> Bool {
  plan.is_due(now)
    and plan.target is some(target)
    and target.additive == @additive
    and @waited == now - plan.last_turn
    and if plan.is_barred_at(now) {
      @rise == 0.0
    } else {
      every rise: F64 {
        if needs(plan.estimate, target, rise) {
          rise * left_after_rounding <= @rise <= 10_000.0
            and 0.0 <= @rise <= full_step(plan.estimate, target, @waited)
        }
      }
    }
}

// The plans are in the order of `Mineral.all`.
pub type Planner { pub readonly plans: List<Plan> }
  claim @plans.size == Mineral.all.size
  claim every i, plan in @plans { Int(plan.mineral) == i }
  claim every method except [enter_test, set_consumption] { @has_learned_nothing_since(old self) }
  claim every method except [enter_test, set_guard, clear_guard] { @is_guarded_as(old self) }

pub fn Planner.new() -> Planner {
  Planner { plans: Mineral.all.map(mineral => Plan { mineral }) }
}

// ## Keeping the estimates

// What became of a test. One that's skipped sets the level, but measures no consumption.
pub type TestOutcome = accepted | skipped | held

pub fn Planner.enter_test(
  edit self,
  mineral: Mineral,
  now: Minute,
  level: Level,
  is_fair: Bool,
) -> TestOutcome {
  edit plan = @plans[Int(mineral)]
  if edit plan.guard is some(guard) { guard.screen(plan.estimate, level) }
  if plan.held() is not none { return :held }

  plan.estimate.enter_test(now, level, is_fair, mineral.least_span)
  if is_fair { :accepted } else { :skipped }
}

pub fn Planner.set_consumption(edit self, mineral: Mineral, now: Minute, daily: Level) {
  @plans[Int(mineral)].estimate.set_consumption(now, daily)
}

pub spec fn Planner.has_learned_nothing_since(self, before: Planner) -> Bool {
  every i, was in before.plans { @plans[i].estimate.has_learned_nothing_since(was.estimate) }
}

pub spec fn Planner.counts_no_test(self) -> Bool {
  every plan in @plans { plan.estimate.log.samples.is_empty() }
}

// The targets and the turns are as they were, and no mineral needs any less.
pub spec fn Planner.is_as_needy_as(self, before: Planner) -> Bool {
  every i, was in before.plans {
    identical(@plans[i].target, was.target)
      and @plans[i].last_turn == was.last_turn
      and @plans[i].estimate.has_only_fallen_from(was.estimate)
  }
}

pub fn Planner.pass_minute(edit self, crowding: Crowding) {
  claim @is_as_needy_as(old self)

  for edit plan in @plans { plan.estimate.pass_minute(crowding) }
}

pub fn Planner.record_dose(edit self, mineral: Mineral, rise: F64) {
  @plans[Int(mineral)].estimate.record_rise(rise)
}

// Records that this share of the tank is now new saltwater.
pub fn Planner.record_saltwater(edit self, now: Minute, share: F64) {
  for edit plan in @plans {
    plan.estimate.record_new_water(now, share, plan.mineral.in_saltwater)
  }
}

pub fn Planner.record_alarm(edit self) {
  claim @is_as_needy_as(old self) and @counts_no_test()

  for edit plan in @plans { plan.estimate.record_alarm() }
}

// ## Guards

// The guards, the held results and the times of the last accepted tests are as they were.
pub spec fn Planner.is_guarded_as(self, before: Planner) -> Bool {
  every i, was in before.plans {
    identical(@plans[i].guard, was.guard) and @plans[i].estimate.tested_at == was.estimate.tested_at
  }
}

pub spec fn Planner.has_no_test_after(self, now: Minute) -> Bool {
  every plan in @plans { (plan.estimate.tested_at else 0) <= now }
}

// That mineral has that guard, and nothing else has changed.
pub spec fn Planner.has_only_guarded(
  self,
  before: Planner,
  mineral: Mineral,
  guard: Guard?,
) -> Bool {
  every i, was in before.plans {
    identical(@plans[i], if i == Int(mineral) { Plan { ..was, guard } } else { was })
  }
}

pub fn Planner.set_guard(edit self, mineral: Mineral, age: Age, jump: Jump) {
  edit plan = @plans[Int(mineral)]
  plan.guard = Guard { age, jump, held: plan.held() }
}

pub fn Planner.clear_guard(edit self, mineral: Mineral) { @plans[Int(mineral)].guard = none }

// ## Dosing

pub fn Planner.set_target(edit self, mineral: Mineral, now: Minute, target: Target?) {
  edit plan = @plans[Int(mineral)]
  if plan.target is none { plan.last_turn = now }
  plan.target = target
}

// A turn is due an hour after the last. The one that has waited longest comes first.
pub fn Planner.due_turns(self, now: Minute) -> List<Turn> {
  claim every turn in result { turn.is_for(@plans[Int(turn.mineral)], now) }
  claim every plan in @plans {
    if plan.is_due(now) {
      any turn in result { turn.mineral == plan.mineral }
    }
  }

  claim every i, turn in result {
    every ahead in result[..i] {
      ahead.mineral != turn.mineral
        and @plans[Int(ahead.mineral)].goes_before(@plans[Int(turn.mineral)])
    }
  }

  var turns = List<Turn>()
  for done, plan in @plans {
    // Each plan so far that's due has its turn.
    invariant every seen in @plans[..done] {
      if seen.is_due(now) {
        any turn in turns { turn.mineral == seen.mineral }
      }
    }

    invariant every i, turn in turns {
      every ahead in turns[..i] { Int(ahead.mineral) < Int(turn.mineral) }
    }

    target = plan.target else continue
    waited = now - plan.last_turn
    if waited < hour { continue }

    // A paused mineral still takes its turns, or its next dose would make up for the wait.
    rise = if plan.is_paused(now) { 0.0 } else { wanted_rise(plan.estimate, target, waited) }
    turns.push(Turn { mineral: plan.mineral, additive: target.additive, rise, waited })
  }

  turns.sort_by(turn => -turn.waited)
  turns
}

pub fn Planner.end_turn(edit self, mineral: Mineral, now: Minute) {
  @plans[Int(mineral)].last_turn = now
}

// Replaces what was consumed during the wait, and takes a step toward the target. However long the
// wait was, one dose covers a day at most.
fn wanted_rise(estimate: Estimate, target: Target, waited: Int) -> F64 {
  claim every rise: F64 {
    if waited >= 60 and needs(estimate, target, rise) {
      rise * left_after_rounding <= result <= 10_000.0
        and 0.0 <= result <= full_step(estimate, target, waited)
    }
  }

  level = estimate.level else return 0.0
  daily = (estimate.daily_use else 0.0) + target.pace
  (target.level - level).clamp(0.0, daily * F64(min(waited, day)) / F64(day))
}
