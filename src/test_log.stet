// One mineral's past tests, and how its consumption is measured from them.
import ./units { day, Level, Minute }

// Of the tests that the new one can be compared with, consumption is measured from the latest
// that's this old, or else from the first.
const preferred_span = 7 * day

// If one result is over four times another, either may be a typo.
fn are_comparable(a: Level, b: Level) -> Bool { a <= 4.0 * b and b <= 4.0 * a }

// ## One test

// A past test, carried forward through the doses and water changes since. It uses no estimate of
// consumption, so a poor estimate doesn't skew the next.
pub data Sample {
  at: Minute,
  entered: Level,             // the result, as the keeper sent it
  unconsumed: F64,            // what the level would be now if the corals had taken nothing
  minutes_erased: F64 = 0.0,  // the minutes' consumption that fills undid, less what drains added
}

pub fn Sample.record_rise(edit self, rise: F64) { @unconsumed += rise }

pub fn Sample.record_new_water(edit self, now: Minute, share: F64, new_level: F64) {
  @unconsumed += (new_level - @unconsumed) * share
  @minutes_erased += @minutes_showing(now) * share
}

fn Sample.is_ripe(self, now: Minute) -> Bool { now - @at >= preferred_span }

// How many minutes' consumption since this test still shows in the water.
fn Sample.minutes_showing(self, now: Minute) -> F64 { F64(now - @at) - @minutes_erased }

// A kit's error is divided by the minutes that show, so there have to be enough of those too.
fn Sample.spans(self, now: Minute, minutes: Int) -> Bool {
  now - @at >= minutes and @minutes_showing(now) >= F64(minutes)
}

// A level that rose unexplained is a test's error, since corals give nothing back.
fn Sample.daily_use_to(self, now: Minute, level: Level) -> F64 {
  max(@unconsumed - level, 0.0) * F64(day) / @minutes_showing(now)
}

// ## The log

// The tests that count toward a measurement, oldest first. One that stops counting is removed.
pub type TestLog { pub readonly samples: List<Sample> = [] }

pub fn TestLog.new() -> TestLog { TestLog {} }

// The daily use that a new result gives, if there's a test to measure it from.
pub fn TestLog.measure(self, now: Minute, level: Level, least_span: Int) -> F64? {
  proved require least_span > 0
  claim if result is some(daily) { @supports(daily, now, level, least_span) }

  baseline = try @baseline_for(now, level)
  if baseline.spans(now, least_span) { baseline.daily_use_to(now, level) } else { none }
}

fn TestLog.baseline_for(self, now: Minute, level: Level) -> Sample? {
  claim if result is some(found) {
    are_comparable(found.entered, level) and any sample in @samples { identical(sample, found) }
  }

  @samples.last_where(sample => sample.is_ripe(now) and are_comparable(sample.entered, level))
    else @samples.first_where(sample => are_comparable(sample.entered, level))
}

pub fn TestLog.add(edit self, test: Sample) {
  claim every sample in @samples { sample.is_same_test_as(test) or (old self).counts(sample) }

  @samples.push(test)
  @forget_superseded(test.at)
}

// ## Following the water

pub fn TestLog.record_rise(edit self, rise: F64) {
  claim @has_tests_of(old self)

  for edit sample in @samples { sample.record_rise(rise) }
}

pub fn TestLog.record_new_water(edit self, now: Minute, share: F64, new_level: F64) {
  claim @has_tests_of(old self)

  for edit sample in @samples { sample.record_new_water(now, share, new_level) }
}

// In a drained tank, a minute lowers the level by this many more minutes' consumption.
pub fn TestLog.record_extra_minutes(edit self, minutes: F64) {
  claim @has_tests_of(old self)

  for edit sample in @samples { sample.minutes_erased -= minutes }
}

// ## Forgetting

pub fn TestLog.forget_all(edit self) { @samples.clear() }

pub fn TestLog.forget_before(edit self, minute: Minute) {
  @samples.retain(sample => sample.at >= minute)
}

// The latest test is only ever forgotten along with all the rest, so if it has gone already, this
// removes no other in its place.
pub fn TestLog.forget_latest(edit self) { _ = @samples.pop() }

// Saves memory, and changes no measurement. An old test is still the baseline for a result that
// passes over all the later ripe ones, so it's only forgotten once no result could do that.
fn TestLog.forget_superseded(edit self, now: Minute) {
  claim every sample in @samples { (old self).counts(sample) }

  latest = @samples.find_last_where(sample => sample.is_ripe(now)) else return
  var later = Spread { lowest: @samples[latest].entered, highest: @samples[latest].entered }
  for i in reverse 0..latest {
    entered = @samples[i].entered
    if later.covers(entered) { _ = @samples.remove(i) } else { later.extend_to(entered) }
  }
}

// The lowest and highest of some results, where each is comparable with the next one up. So all
// that's comparable with a level between the two is comparable with one of those results as well.
data Spread { lowest: Level, highest: Level }

fn Spread.covers(self, level: Level) -> Bool { @lowest <= level <= @highest }

// A result that's too far from both ends is left out, since it would leave a gap.
fn Spread.extend_to(edit self, level: Level) {
  if are_comparable(level, @lowest) or are_comparable(level, @highest) {
    @lowest = min(@lowest, level)
    @highest = max(@highest, level)
  }
}

// ## Terms for the claims

// That consumption was worked out from a test in the log, which:
// - was at least that span earlier, both by the clock and after allowing for water changes
// - had a result within four times the new one, either way.
pub spec fn TestLog.supports(self, daily: F64, now: Minute, level: Level, span: Int) -> Bool {
  any sample in @samples {
    now - sample.at >= span
      and sample.minutes_showing(now) >= F64(span)
      and not (sample.entered > 4.0 * level or level > 4.0 * sample.entered)
      and identical(daily, sample.daily_use_to(now, level))
  }
}

pub spec fn TestLog.counts(self, test: Sample) -> Bool {
  any sample in @samples { sample.is_same_test_as(test) }
}

pub spec fn TestLog.has_tests_of(self, before: TestLog) -> Bool {
  @samples.size == before.samples.size
    and every i, sample in @samples { sample.is_same_test_as(before.samples[i]) }
}

spec fn Sample.is_same_test_as(self, other: Sample) -> Bool {
  @at == other.at and @entered == other.entered
}
