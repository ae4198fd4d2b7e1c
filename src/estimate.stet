// What the controller believes about one mineral, from the keeper's tests and its own additions.
import ./units { day, hour, Level, Minute }

// Of the tests that the new one can be compared with, consumption is measured from the latest
// that's this old, or else from the first.
const preferred_span = 7 * day

const agreement = 0.02  // Two results that are this close confirm each other.

// If one result is over four times another, either may be a typo.
fn are_comparable(a: Level, b: Level) -> Bool { a <= 4.0 * b and b <= 4.0 * a }

// How many times faster than in a full tank the corals bring a level down. They take the same
// amount from less water, and up to half of it can be drained.
pub type Crowding = F64 where 1.0 <= it <= 2.001

// A past test, carried forward through the doses and water changes since. It uses no estimate of
// consumption, so a poor estimate doesn't skew the next.
data Sample {
  at: Minute,
  entered: Level,             // the result, as the keeper sent it
  unconsumed: F64,            // what the level would be now if the corals had taken nothing
  minutes_erased: F64 = 0.0,  // the minutes' consumption that fills undid, less what drains added
}

fn Sample.is_ripe(self, now: Minute) -> Bool { now - @at >= preferred_span }

// How many minutes' consumption since this test still shows in the water.
fn Sample.minutes_showing(self, now: Minute) -> F64 { F64(now - @at) - @minutes_erased }

// A kit's error is divided by the minutes that show, so there have to be enough of those too.
fn Sample.spans(self, now: Minute, minutes: Int) -> Bool {
  now - @at >= minutes and @minutes_showing(now) >= F64(minutes)
}

// A level that rose unexplained is a test's error, since corals give nothing back.
fn Sample.daily_use_to(self, now: Minute, level: Level) -> F64 {
  max(@unconsumed - level, 0.0) * F64(day) / @minutes_showing(now)
}

fn Sample.record_rise(edit self, rise: F64) { @unconsumed += rise }

fn Sample.record_new_water(edit self, now: Minute, share: F64, new_level: F64) {
  @unconsumed += (new_level - @unconsumed) * share
  @minutes_erased += @minutes_showing(now) * share
}

// What it takes to correct the previous test, if that was a fair sample.
data Undo {
  test: Sample,         // a copy of its sample, which is carried forward in the same way
  earlier_use: F64?,    // the daily use without it
  run_started: Minute,  // when a test last didn't replace the one before
}

// A test within the hour corrects the previous one. But a probe that reports every minute would
// then leave no samples, so once an hour one stays, if the next confirms it.
fn Undo.applies_to(self, now: Minute, level: Level) -> Bool {
  is_confirmed = (@test.unconsumed - level).abs() <= level * agreement
  now - @test.at < hour and not (is_confirmed and now - @run_started >= hour)
}

pub type Estimate {
  pub readonly level: F64? = none,
  pub readonly daily_use: F64? = none,
  pub readonly tested_at: Minute? = none,  // the last test, whether or not it was a fair sample
  told_at: Minute = 0,                     // when the keeper last set the daily use
  samples: List<Sample> = [],
  undo: Undo? = none,
  pub readonly is_interrupted: Bool = false,  // An alarm has gone off since the last sample.
}

pub fn Estimate.new() -> Estimate { Estimate {} }

// Every test sets the level, but one from water that's concentrated or diluted isn't a fair sample,
// since the return to normal would pass for consumption.
pub fn Estimate.enter_test(edit self, now: Minute, level: Level, is_fair: Bool, least_span: Int) {
  proved require least_span > 0
  claim @has_learned_fairly(old self, now, level, least_span)
  claim is_fair or @is_interrupted == old @is_interrupted

  var run_started = now
  if @undo is some(undo) and undo.applies_to(now, level) {
    _ = @samples.pop()
    @daily_use = undo.earlier_use
    run_started = undo.run_started
  }

  @level = level
  @tested_at = now
  @undo = none
  if not is_fair { return }

  test = Sample { at: now, entered: level, unconsumed: level }
  @undo = Undo { test, earlier_use: @daily_use, run_started }
  if @is_interrupted { @samples.clear() }
  @is_interrupted = false
  @samples.retain(sample => sample.at >= @told_at)
  if @baseline_for(now, level) is some(baseline) and baseline.spans(now, least_span) {
    @daily_use = baseline.daily_use_to(now, level)
  }

  @samples.push(test)
  @forget_superseded(now)
}

fn Estimate.baseline_for(self, now: Minute, level: Level) -> Sample? {
  claim if result is some(found) {
    are_comparable(found.entered, level) and any sample in @samples { identical(sample, found) }
  }

  @samples.last_where(sample => sample.is_ripe(now) and are_comparable(sample.entered, level))
    else @samples.first_where(sample => are_comparable(sample.entered, level))
}

// An old test is still the baseline for a result that passes over all the later ripe ones. So it's
// only forgotten once those cover every result that it could be compared with.
fn Estimate.forget_superseded(edit self, now: Minute) {
  claim every sample in @samples {
    any was in old @samples { sample.is_same_test_as(was) }
  }

  latest = @samples.find_last_where(sample => sample.is_ripe(now)) else return
  var low = @samples[latest].entered, high = low  // They cover what any result in this range would.
  for i in reverse 0..latest {
    entered = @samples[i].entered
    if low <= entered <= high {
      _ = @samples.remove(i)
    } else if are_comparable(entered, low) or are_comparable(entered, high) {
      low = min(low, entered)
      high = max(high, entered)
    }
  }
}

// This didn't come from the previous test, so correcting that one doesn't take it back. The corals
// may have changed, so the tests from earlier minutes stop counting.
pub fn Estimate.set_consumption(edit self, now: Minute, daily: Level) {
  @told_at = now
  @daily_use = daily
  if edit @undo is some(undo) { undo.earlier_use = daily }
}

// Anything may happen to the water during an alarm, so no later test is measured from the samples
// so far. They stay until the next one, since the last may yet be corrected.
pub fn Estimate.record_alarm(edit self) { @is_interrupted = true }

pub spec fn Estimate.has_only_fallen_from(self, before: Estimate) -> Bool {
  identical(@daily_use, before.daily_use)
    and if before.level is some(was)
        and 0.0 <= was <= 10_000.0
        and 0.0 <= (@daily_use else 0.0) <= 1e20 {
          @level is some(level) and 0.0 <= level <= was
        }
}

pub fn Estimate.pass_minute(edit self, crowding: Crowding) {
  claim @has_only_fallen_from(old self)
  claim @has_learned_nothing_since(old self)

  if @daily_use is some(daily) {
    @level = @level.map(level => max(level - daily / F64(day) * crowding, 0.0))
  }

  // A drain can be left for a year, but it raises the alarm after a day, and then no sample counts.
  if crowding > 1.0 and not @is_interrupted {
    for edit sample in @samples { sample.minutes_erased -= crowding - 1.0 }
  }
}

pub fn Estimate.record_rise(edit self, rise: F64) {
  claim @has_learned_nothing_since(old self)

  @level = @level.map(level => level + rise)
  for edit sample in @samples { sample.record_rise(rise) }
  if edit @undo is some(undo) { undo.test.record_rise(rise) }
}

// Records that `share` of the tank is now new water, which has `new_level`.
pub fn Estimate.record_new_water(edit self, now: Minute, share: F64, new_level: F64) {
  claim @has_learned_nothing_since(old self)

  @level = @level.map(level => level + (new_level - level) * share)
  for edit sample in @samples { sample.record_new_water(now, share, new_level) }
  if edit @undo is some(undo) { undo.test.record_new_water(now, share, new_level) }
}

// ## Terms for the claims on how consumption is learned

// The consumption is the same, and no test has begun to count toward a later one.
pub spec fn Estimate.has_learned_nothing_since(self, before: Estimate) -> Bool {
  identical(@daily_use, before.daily_use)
    and identical(@use_after_undo(), before.use_after_undo())
    and @told_at == before.told_at
    and (@is_interrupted or not before.is_interrupted)
    and @samples.size == before.samples.size
    and every i, sample in @samples { sample.is_same_test_as(before.samples[i]) }
}

// That's the consumption as of that minute, with no other to go back to, and the level and the
// tests are as they were.
pub spec fn Estimate.has_been_told(self, before: Estimate, now: Minute, daily: Level) -> Bool {
  undo = before.undo.map(undo => Undo { ..undo, earlier_use: daily })
  identical(self, Estimate { ..before, daily_use: daily, undo, told_at: now })
}

// Only the new test has begun to count. The consumption is one that was known already, or else was
// worked out from a test that still counted, and that:
// - was at least that span earlier, both by the clock and after allowing for water changes
// - wasn't from before the keeper last set a consumption
// - had a result within four times the new one, either way.
pub spec fn Estimate.has_learned_fairly(
  self,
  before: Estimate,
  now: Minute,
  level: Level,
  span: Int,
) -> Bool {
  is_measured = @daily_use is some(daily) and any sample in before.samples {
    now - sample.at >= span
      and sample.minutes_showing(now) >= F64(span)
      and sample.at >= before.told_at
      and not (sample.entered > 4.0 * level or level > 4.0 * sample.entered)
      and identical(daily, sample.daily_use_to(now, level))
  }

  (before.knows(@daily_use) or (is_measured and not before.is_interrupted))
    and before.knows(@use_after_undo())
    and @told_at == before.told_at
    and every sample in @samples {
      @is_interrupted or (sample.at == now and sample.entered == level) or before.counts(sample)
    }
}

spec fn Estimate.knows(self, daily: F64?) -> Bool {
  identical(daily, @daily_use) or identical(daily, @use_after_undo())
}

// What the consumption would go back to, if the previous test were corrected.
spec fn Estimate.use_after_undo(self) -> F64? {
  if @undo is some(undo) { undo.earlier_use } else { @daily_use }
}

spec fn Estimate.counts(self, other: Sample) -> Bool {
  not @is_interrupted and any sample in @samples { sample.is_same_test_as(other) }
}

spec fn Sample.is_same_test_as(self, other: Sample) -> Bool {
  @at == other.at and @entered == other.entered
}
