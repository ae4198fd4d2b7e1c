// What the controller believes about one mineral, from the keeper's tests and its own additions.
import ./test_log { Sample, TestLog }
import ./units { day, hour, Level, Minute }

const agreement = 0.02  // Two results that are this close confirm each other.

// How many times faster than in a full tank the corals bring a level down. They take the same
// amount from less water, and up to half of it can be drained.
pub type Crowding = F64 where 1.0 <= it <= 2.001

pub type Estimate {
  pub readonly level: F64? = none,
  pub readonly daily_use: F64? = none,
  pub readonly tested_at: Minute? = none,  // the last test, whether or not it was a fair sample
  pub readonly log: TestLog = TestLog(),
  undo: Undo? = none,
}

// What it takes to correct the previous test, if that was a fair sample.
data Undo {
  test: Sample,         // a copy, since the test can be corrected even once the log forgets it
  earlier_use: F64?,    // the daily use without it
  run_started: Minute,  // when a test last didn't replace the one before
}

// A test within the hour corrects the previous one. But a probe that reports every minute would
// then leave no samples, so once an hour one stays, if the next confirms it.
fn Undo.applies_to(self, now: Minute, level: Level) -> Bool {
  is_confirmed = (@test.unconsumed - level).abs() <= level * agreement
  now - @test.at < hour and not (is_confirmed and now - @run_started >= hour)
}

pub fn Estimate.new() -> Estimate { Estimate {} }

// ## Tests

// Every test sets the level, but one from water that's concentrated or diluted isn't a fair sample,
// since the return to normal would pass for consumption.
pub fn Estimate.enter_test(edit self, now: Minute, level: Level, is_fair: Bool, least_span: Int) {
  proved require least_span > 0
  claim @has_learned_fairly(old self, now, level, least_span)

  // An unfair test adds nothing to the log, and takes out at most the one that it corrects.
  claim is_fair or old @log.samples.size - 1 <= @log.samples.size <= old @log.samples.size

  var run_started = now
  if @undo is some(undo) and undo.applies_to(now, level) {
    @log.forget_latest()
    @daily_use = undo.earlier_use
    run_started = undo.run_started
  }

  @level = level
  @tested_at = now
  @undo = none
  if not is_fair { return }

  test = Sample { at: now, entered: level, unconsumed: level }
  @undo = Undo { test, earlier_use: @daily_use, run_started }
  @daily_use = @log.measure(now, level, least_span) else @daily_use
  @log.add(test)
}

// ## What stops the tests so far from counting

// The corals may have changed, so the tests from earlier minutes stop counting. This consumption
// didn't come from the previous test, so correcting that one doesn't take it back.
pub fn Estimate.set_consumption(edit self, now: Minute, daily: Level) {
  @log.forget_before(now)
  @daily_use = daily
  if edit @undo is some(undo) { undo.earlier_use = daily }
}

// Anything may happen to the water during an alarm, so no later test is measured from those so far.
pub fn Estimate.record_alarm(edit self) { @log.forget_all() }

// ## Following the water

pub fn Estimate.pass_minute(edit self, crowding: Crowding) {
  claim @has_only_fallen_from(old self)
  claim @has_learned_nothing_since(old self)

  if @daily_use is some(daily) {
    @level = @level.map(level => max(level - daily / F64(day) * crowding, 0.0))
  }

  // This runs every minute, so it leaves the log alone when there's nothing to add. A drain can be
  // left for a year, but it raises the alarm after a day, which empties the log.
  if crowding > 1.0 { @log.record_extra_minutes(crowding - 1.0) }
}

pub fn Estimate.record_rise(edit self, rise: F64) {
  claim @has_learned_nothing_since(old self)

  @level = @level.map(level => level + rise)
  @log.record_rise(rise)
  if edit @undo is some(undo) { undo.test.record_rise(rise) }
}

// Records that `share` of the tank is now new water, which has `new_level`.
pub fn Estimate.record_new_water(edit self, now: Minute, share: F64, new_level: F64) {
  claim @has_learned_nothing_since(old self)

  @level = @level.map(level => level + (new_level - level) * share)
  @log.record_new_water(now, share, new_level)
  if edit @undo is some(undo) { undo.test.record_new_water(now, share, new_level) }
}

// ## Terms for the claims

pub spec fn Estimate.has_only_fallen_from(self, before: Estimate) -> Bool {
  identical(@daily_use, before.daily_use)
    and if before.level is some(was)
        and 0.0 <= was <= 10_000.0
        and 0.0 <= (@daily_use else 0.0) <= 1e20 {
          @level is some(level) and 0.0 <= level <= was
        }
}

// The consumption is the same, and no test has begun to count toward a later one.
pub spec fn Estimate.has_learned_nothing_since(self, before: Estimate) -> Bool {
  identical(@daily_use, before.daily_use)
    and identical(@use_after_undo(), before.use_after_undo())
    and (@log.samples.is_empty() or @log.has_tests_of(before.log))
}

// That's the consumption as of that minute, with no other to go back to. Just the tests from
// earlier minutes have stopped counting, and all else is as it was.
pub spec fn Estimate.has_been_told(self, before: Estimate, now: Minute, daily: Level) -> Bool {
  undo = before.undo.map(undo => Undo { ..undo, earlier_use: daily })
  identical(self, Estimate { ..before, daily_use: daily, undo, log: @log })
    and identical(@log.samples, before.log.samples.filter(sample => sample.at >= now))
}

// Only the new test has begun to count. The consumption is one that was known already, or else was
// measured from a test that still counted.
pub spec fn Estimate.has_learned_fairly(
  self,
  before: Estimate,
  now: Minute,
  level: Level,
  span: Int,
) -> Bool {
  is_measured = @daily_use is some(daily) and before.log.supports(daily, now, level, span)
  (before.knows(@daily_use) or is_measured)
    and before.knows(@use_after_undo())
    and every sample in @log.samples {
      (sample.at == now and sample.entered == level) or before.log.counts(sample)
    }
}

spec fn Estimate.knows(self, daily: F64?) -> Bool {
  identical(daily, @daily_use) or identical(daily, @use_after_undo())
}

// What the consumption would go back to, if the previous test were corrected.
spec fn Estimate.use_after_undo(self) -> F64? {
  if @undo is some(undo) { undo.earlier_use } else { @daily_use }
}
