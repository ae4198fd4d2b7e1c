import random
import ./script { dosed_tank_after, lime, mag, Script, sealed_tank_after, soda, tank_after }
import ./water { Mineral }

const span = Mineral.alkalinity.least_span

type Pause = Int where 0 <= it <= 3 * day

// Each test is an hour and a level.
fn use_after(tests: [(Int, Level)]) -> F64? {
  var estimate = Estimate()
  for (hours, level) in tests { estimate.enter_test(hours * hour, level, true, span) }
  estimate.daily_use
}

// ## The level

test "the estimate follows the tank between tests" {
  var tank = tank_after([])
  expect tank.mineral_line(:alkalinity).contains("level=unknown daily_use=unknown")
  tank.run(["test t alkalinity 8", "run t 2d", "test t alkalinity 7", "run t 1d"])
  expect tank.mineral_line(:alkalinity).contains("level=6.500 daily_use=0.500")
}

test "the estimate follows a drained tank, whose level falls faster" {
  var tank = sealed_tank_after(["test t alkalinity 8", "run t 2d"])
  tank.run(["test t alkalinity 7", "drain t 100L", "run t 1d"])
  expect (tank.mineral_number(:alkalinity, "level") - tank.number("truth t", "alkalinity")).abs()
    < 0.002
}

// ## Measuring consumption

test "consumption takes two tests, the least span apart" {
  expect use_after([(0, 8.0)]) is none
  expect use_after([(0, 8.0), (0, 7.0), (47, 6.0)]) is none
  expect use_after([(0, 8.0), (48, 6.0)]) == 1.0
}

test "the least span is 2 days for alkalinity, and 5 for calcium and magnesium" {
  (mineral, first, minutes, second, daily): (Mineral, Int, Int, Int, Text) = each(
    (:alkalinity, 8, 2_880, 7, "0.500"),
    (:calcium, 420, 7_200, 400, "4.000"),
    (:magnesium, 1_350, 7_200, 1_340, "2.000"),
  )

  for (wait, expected) in [(minutes - 1, "unknown"), (minutes, daily[..])] {
    var tank = tank_after(["test t {mineral.name} {first}", "run t {wait}m"])
    expect tank.send("test t {mineral.name} {second}") == "ok"
    expect tank.mineral_field(mineral, "daily_use") == expected
  }
}

test "a level that rises by itself isn't negative consumption" {
  expect use_after([(0, 8.0), (48, 9.0)]) == 0.0
}

test "consumption is averaged over the last week" {
  expect use_after([(0, 20.0), (24, 10.0), (8 * 24 - 1, 7.0), (8 * 24, 6.5)]) == 0.5
}

test "doses and water changes aren't mistaken for less consumption" {
  var tank = tank_after([soda, "test t alkalinity 8", "run t 4d"])
  tank.run(["change t 50L", "run t 1d", "dose t soda 40ml", "run t 1d"])
  tank.test_water()
  expect (tank.mineral_number(:alkalinity, "daily_use") - 0.5).abs() < 0.005
}

test "a test has no age limit" {
  var tank = tank_after(["stock t fresh 1000L", "test t alkalinity 8", "run t 1d"])
  tank.run(["test t alkalinity 80", "run t 99d", "test t alkalinity 3"])
  expect tank.mineral_line(:alkalinity).contains("level=3.000 daily_use=0.050")
}

test "a probe that reports every minute still gets an estimate, from few samples" {
  var estimate = Estimate()
  for now in 0..10 * day {
    estimate.enter_test(now, 20.0 - F64(now) / F64(day), true, span)
  }

  expect estimate.daily_use?.to_fixed(6) == "1.000000"

  // One an hour. Each is higher than all that follow, so some result would be measured from it.
  expect estimate.log.samples.size <= 10 * 24
}

test "a level that's held steady needs little more than a week's samples" {
  var estimate = Estimate()
  wobble = each(0.0, 0.01)
  for hours in 0..60 * 24 {
    estimate.enter_test(hours * hour, 8.0 + wobble * F64(hours % 5), true, span)
    expect estimate.log.samples.size <= 7 * 24 + if wobble == 0.0 { 2 } else { 5 }
  }
}

// ## Correcting a typo

test "a retest within the hour corrects a typo" {
  expect use_after([(0, 80.0), (0, 8.0), (48, 0.7), (48, 7.0)]) == 0.5
  expect use_after([(0, 18.0), (0, 8.0), (48, 4.0), (48, 7.0)]) == 0.5
}

test "a typo can be corrected for an hour, even if another test came just before it" {
  var tank = tank_after(["test t alkalinity 8", "run t 50m", "test t alkalinity 80", "run t 20m"])
  for _ in 0..2 {
    tank.test_water()
    tank.run(["run t 2d"])
  }

  expect (tank.mineral_number(:alkalinity, "daily_use") - 0.5).abs() < 0.01
}

type Gap = Int where 0 <= it <= 130
type Gaps = List<Gap> where it.size <= 6
type Delay = Int where 0 <= it < hour

fn true_level(now: Minute) -> Level { 8.0 - 0.5 * F64(now) / F64(day) }

test "a corrected typo leaves no trace, whatever tests came before it" (gaps: Gaps, delay: Delay) {
  var estimate = Estimate(), now = 0
  for gap in gaps {
    estimate.enter_test(now, true_level(now), true, span)
    now += gap
  }

  estimate.enter_test(now, true_level(now) * each(0.1, 0.95, 1.05, 10.0), true, span)
  now += delay
  estimate.enter_test(now, true_level(now), true, span)

  // An hourly test for nine days gives each earlier one its turn as the baseline.
  for _ in 0..9 * 24 {
    now += hour
    estimate.enter_test(now, true_level(now), true, span)
    expect estimate.daily_use is none or estimate.daily_use?.to_fixed(6) == "0.500000"
  }
}

test "a typo can be corrected across an alarm, and the correction isn't measured across it" {
  var tank = tank_after(["test t alkalinity 8", "run t 2d", "test t alkalinity 7", "run t 2d"])
  tank.run(["test t alkalinity 2.5", "run t 10m", "test t salinity 30", "run t 49m"])
  expect tank.mineral_field(:alkalinity, "daily_use") == "1.375"

  is_reset = each(false, true)
  if is_reset { tank.look_and_reset() }
  expect tank.send("test t alkalinity 5") == if is_reset { "ok" } else { "ok consumption=skipped" }
  expect tank.mineral_line(:alkalinity).contains("level=5.000 daily_use=0.500")

  // The next test is measured from the correction only if that came after the reset.
  tank.look_and_reset()
  tank.run(["run t 2d", "test t alkalinity 3.6"])
  expect tank.mineral_field(:alkalinity, "daily_use") == if is_reset { "0.700" } else { "0.500" }
}

test "a probe's result confirms the previous one only after allowing for what has gone in since" {
  (level, samples) = each((9.0, 2), (8.0, 1))
  var estimate = Estimate()
  for now in [0, 30] { estimate.enter_test(now, 8.0, true, span) }
  if each(true, false) {
    estimate.record_rise(1.0)
  } else {
    estimate.record_new_water(40, 0.5, 10.0)
  }

  estimate.enter_test(hour, level, true, span)
  expect estimate.log.samples.size == samples
}

test "a skipped test still takes back a typo, and only that" {
  var estimate = Estimate()
  for (days, level) in [(0, 8.0), (2, 7.0), (4, 2.6)] {
    estimate.enter_test(days * day, level, true, span)
  }

  for _ in 0..3 { estimate.enter_test(4 * day, 6.0, false, span) }
  expect estimate.daily_use == 0.5

  estimate.enter_test(9 * day, 2.625, true, span)
  expect estimate.daily_use == 0.625
}

// ## Results that are over four times apart

test "a typo that's corrected after the hour isn't measured from" {
  var tank = dosed_tank_after(["guard t alkalinity 14d 1", "test t alkalinity 80", "run t 1h"])
  expect tank.send("test t alkalinity 8") == "ok result=held"
  expect tank.send("test t alkalinity 8") == "ok"
  tank.run(["run t 2d", "test t alkalinity 7.98"])
  expect tank.mineral_field(:alkalinity, "daily_use") == "0.500"
  tank.run(["run t 3d"])
  expect tank.field("truth t", "alkalinity") == "7.958"
}

test "a fall to a quarter gives a consumption, and any further sets only the level" {
  var tank = tank_after(["test t alkalinity 8", "run t 2d"])
  expect tank.send("test t alkalinity 1.999") == "ok"
  expect tank.mineral_line(:alkalinity).contains("level=1.999 daily_use=unknown")
  tank.run(["test t alkalinity 2"])
  expect tank.mineral_line(:alkalinity).contains("level=2.000 daily_use=3.000")
}

test "a test that's passed over leaves the older one to measure from, and still counts later" {
  tests: List<(Int, Level)> = [(0, 10.0), (24, 80.0), (25, 9.0), (8 * 24, 73.0)]
  expect use_after(tests) == 1.0
  expect use_after(tests + [(8 * 24, 6.0)]) == 0.5
}

// Results that are within four times some of the others, exactly four times, and further.
const far_results: List<F64> = [
  0.0, 0.1, 0.5, 0.8, 1.9, 2.0, 7.0, 8.0, 8.5, 30.0, 32.0, 80.0, 600.0,
]

type Wait = Int where 1 <= it <= 5 * 24  // in hours, so that no test corrects another
type Events = List<(Wait, u8)> where it.size <= 40

// The rules for choosing a test, with none ever forgotten. `dosed` is the rise from all the doses
// so far.
data Logged { at: Minute, entered: F64, dosed: F64 }

fn measure_from(log: [Logged], new: Logged) -> F64? {
  rest = log.filter(was => not (was.entered > new.entered * 4.0 or was.entered < new.entered / 4.0))
  from = rest.last_where(was => new.at - was.at >= 7 * day) else try rest.first()
  if new.at - from.at < 2 * day { return none }
  max(from.entered + new.dosed - from.dosed - new.entered, 0.0) * F64(day) / F64(new.at - from.at)
}

test "consumption is measured as from a log of every test, whatever the results" (events: Events) {
  var estimate = Estimate(), log = List<Logged>(), now = 0, dosed = 0.0
  var expected: F64? = none
  for (hours, event) in events {
    now += hours * hour
    match Int(event) % 16 {
      pick if pick < far_results.size => {
        new = Logged { at: now, entered: far_results[pick], dosed }
        estimate.enter_test(now, new.entered, true, span)
        expected = measure_from(log, new) else expected
        log.push(new)
      }
      13 | 14 => {
        estimate.record_rise(16.0)
        dosed += 16.0
      }
      else => {
        estimate.set_consumption(now, 0.25)
        expected = 0.25
        log.clear()
      }
    }

    expect (estimate.daily_use is none) == (expected is none)
    expect ((estimate.daily_use else 0.0) - (expected else 0.0)).abs() < 1e-9
  }
}

// ## Alarms, and water that isn't at its level

test "a test during an alarm, or over 0.5% from full, sets only the level" {
  var tank = tank_after(["additive t kalk calcium 0.008 6L 6L", "test t alkalinity 8", "run t 2d"])
  tank.run([each("dose t kalk 1000.001ml", "sensor t stuck 198.999L", "test t salinity 30")])
  expect tank.send("test t alkalinity 7") == "ok consumption=skipped"
  expect tank.mineral_line(:alkalinity).contains("level=7.000 daily_use=unknown")
}

test "the top-off that ends an outage isn't mistaken for consumption" {
  var tank = tank_after([lime, "stock t fresh 0L", "run t 3d"])
  tank.test_water()
  tank.run(["stock t fresh 200L", "reset t", "run t 5d"])
  tank.test_water()
  tank.run(["target t calcium 420 lime", "run t 7d"])
  expect tank.number("truth t", "calcium") <= 421.0
}

test "a water change during an alarm isn't mistaken for consumption" {
  var tank = tank_after([mag, "target t magnesium 1350 mag", "test t magnesium 1350"])
  tank.run(["stock t fresh 0L", "run t 3d", "change t 100L", "run t 4h"])
  tank.run(["stock t fresh 200L", "reset t", "run t 2d"])
  expect tank.send("test t magnesium 1317") == "ok"
  expect tank.mineral_line(:magnesium).contains("level=1317.000 daily_use=unknown")
  tank.run(["run t 7d"])
  expect 1_348.0 <= tank.number("truth t", "magnesium") <= 1_350.0
}

test "the consumption outlasts an alarm, until two tests after the reset give another" {
  var tank = tank_after(["test t alkalinity 8", "run t 2d", "test t alkalinity 7"])
  tank.run(["stock t fresh 0L", "run t 1d", "stock t fresh 50L", "reset t", "run t 1d"])
  expect tank.mineral_line(:alkalinity).contains("level=6.000 daily_use=0.500")
  tank.run(["test t alkalinity 6.5"])
  expect tank.mineral_field(:alkalinity, "daily_use") == "0.500"
  tank.run(["run t 2d", "test t alkalinity 5.1"])
  expect tank.mineral_field(:alkalinity, "daily_use") == "0.700"
}

test "an alarm parts two tests even if it's reset in the same minute" {
  var tank = tank_after(["test t alkalinity 8", "test t salinity 30", "reset t 200L"])
  tank.run(["run t 2d", "test t alkalinity 7"])
  expect tank.mineral_field(:alkalinity, "daily_use") == "unknown"
}

type Tenths = Int where 50 <= it <= 90
type Series = List<(Pause, Tenths)> where it.size <= 4

fn enter_after(edit tank: Script, pause: Pause, tenths: Tenths) {
  tank.run(["run t {pause}m", "test t alkalinity {F64(tenths) / 10.0}"])
}

fn live_through(edit tank: Script, cause: Str, upset: Str, remedy: Str) {
  tank.run([upset])
  expect tank.field("run t 25h", "alarm") == cause
  tank.run([remedy])
  tank.look_and_reset()
  expect tank.field("run t 1h", "alarm") == "none"
}

test "no test before an alarm has a say in a consumption measured after it" (
  before: Series,
  after: Series,
) {
  (cause, upset, remedy): (Text, Text, Text) = each(
    ("reads_low", "sensor t stuck 150L", "sensor t honest"),
    ("reads_high", "sensor t stuck 220L", "sensor t honest"),
    ("salinity", "test t salinity 30", "sensor t honest"),
    ("no_fresh_water", "stock t fresh 0L", "stock t fresh 200L"),
    ("unfinished_change", "drain t 1L", "fill t 1L"),
  )

  // The twin lives through the same days, but isn't tested until after the alarm.
  var tank = tank_after([]), twin = tank_after([])
  for (pause, tenths) in before {
    enter_after(edit tank, pause, tenths)
    twin.run(["run t {pause}m"])
  }

  learned = tank.mineral_field(:alkalinity, "daily_use")
  live_through(edit tank, cause, upset, remedy)
  live_through(edit twin, cause, upset, remedy)
  for (pause, tenths) in after {
    enter_after(edit tank, pause, tenths)
    enter_after(edit twin, pause, tenths)
    measured = twin.mineral_field(:alkalinity, "daily_use")
    expect tank.mineral_field(:alkalinity, "daily_use")
      == if measured == "unknown" { learned } else { measured }
  }
}

type Hours = Int where 1 <= it <= 48
type Percent = Int where 1 <= it <= 100

// Enters true results, and expects the true consumption, to within 1% of seawater's level over the
// least span.
fn check_consumption(edit tank: Script) {
  tank.test_water()
  for mineral in Mineral.all {
    if tank.mineral_field(mineral, "daily_use").to_float() is some(daily) {
      days = F64(mineral.least_span / day)
      expect (daily - mineral.usual_uptake).abs() * days <= mineral.in_saltwater / 100.0
    }
  }
}

test "true results give the true consumption, whatever happens to the water level" (
  percent: Percent,
  hours: Hours,
) {
  (upset, remedy): (Text, Text) = each(
    ("stock t fresh 0L", "stock t fresh 200L"),
    ("sensor t stuck 200L", "sensor t honest"),
    ("dose t kalk {60 * percent}ml", "bottle t kalk 0L"),
    ("drain t {percent}L", "fill t {percent}L"),
  )

  // Without a test before it, the one during the upset is what later ones would be measured from.
  var tank = tank_after(["additive t kalk calcium 0.008 6L 6L"])
  if each(true, false) { tank.test_water() }
  tank.run(["run t 1d", upset, "run t {hours}h"])
  check_consumption(edit tank)

  // A mended sensor's reading jumps, which can raise one more alarm.
  tank.run([remedy])
  for _ in 0..2 {
    tank.run(["run t 1m"])
    tank.look_and_reset()
  }

  // The largest dose takes two days to evaporate, and the longest span is five more.
  for _ in 0..7 {
    tank.run(["run t 1d"])
    check_consumption(edit tank)
  }

  expect not tank.send("minerals t").contains("unknown")
}

// ## A consumption that the keeper sets

test "a known consumption is dosed for from the first test on" {
  var tank = dosed_tank_after([])
  expect tank.mineral_line(:alkalinity).contains("level=unknown daily_use=0.500")
  expect tank.mineral_field(:calcium, "daily_use") == "unknown"
  tank.run(["test t alkalinity 8"])
  expect tank.send("run t 7d").ends_with("owed_ml=0.000")
  expect tank.field("truth t", "alkalinity") == "7.982"
}

test "a known consumption outlasts a corrected typo, until a test gives another" {
  var tank = dosed_tank_after(["test t alkalinity 8", "consumption t alkalinity 0.3"])
  tank.run(["test t alkalinity 8.1"])
  expect tank.mineral_line(:alkalinity).contains("level=8.100 daily_use=0.300")
  tank.run(["run t 2d", "test t alkalinity 7.6"])
  expect tank.mineral_field(:alkalinity, "daily_use") == "0.494"
}

test "a correction isn't measured from before the consumption was set, and doesn't take it back" {
  var tank = tank_after(["test t alkalinity 8", "run t 2d", "test t alkalinity 2.7"])
  tank.run(["consumption t alkalinity 0.3", "test t alkalinity 7"])
  expect tank.mineral_field(:alkalinity, "daily_use") == "0.300"

  tank.run(["test t salinity 30", "test t alkalinity 7.1"])
  expect tank.mineral_field(:alkalinity, "daily_use") == "0.300"
}

test "a test doesn't undo the consumption that has just been set" {
  var tank = tank_after(["additive t soda alkalinity 0.05 100ml 10L", "target t alkalinity 8 soda"])
  tank.run(["guard t alkalinity 14d 1", "uptake t alkalinity 1.5", "consumption t alkalinity 1.5"])
  tank.run(["test t alkalinity 8", "run t 7d", "uptake t alkalinity 0.3"])
  tank.run(["consumption t alkalinity 0.3", "test t alkalinity 7.946"])
  expect tank.mineral_line(:alkalinity).contains("level=7.946 daily_use=0.300")
  tank.run(["run t 7d"])
  expect tank.field("truth t", "alkalinity") == "7.984"
}

test "a test still counts if the consumption is set in its own minute, but not in the next" {
  var tank = tank_after(["test t alkalinity 8", "consumption t alkalinity 2"])
  tank.run(["run t 2d", "test t alkalinity 7"])
  expect tank.mineral_field(:alkalinity, "daily_use") == "0.500"
  tank.run(["run t 1m", "consumption t alkalinity 2", "run t 2d", "test t alkalinity 6"])
  expect tank.mineral_field(:alkalinity, "daily_use") == "2.000"
  tank.run(["run t 2d", "test t alkalinity 5"])
  expect tank.mineral_field(:alkalinity, "daily_use") == "0.500"
}

// ## Water changes between two tests

test "a test at any minute of the largest change still measures consumption" {
  var tank = tank_after(["run t 95m", "change t 100L"])
  for _ in 0..210 {
    expect tank.send("test t alkalinity 8") == "ok"
    tank.run(["run t 1m"])
  }
}

test "a drain that's left for hours doesn't inflate the consumption" {
  var tank = tank_after(["test t alkalinity 8", "drain t 100L", "run t 22h"])
  tank.run(["fill t 100L", "run t 30h"])
  tank.test_water()
  expect (tank.mineral_number(:alkalinity, "daily_use") - 0.5).abs() < 0.005
}

test "a water change takes its share off the span so far" {
  var tank = tank_after(["test t calcium 420", "run t 3d", "change t 20L", "run t 2d"])
  tank.run(["test t calcium 403.5"])
  expect tank.mineral_field(:calcium, "daily_use") == "unknown"
  tank.run(["run t 2d", "test t calcium 396.5"])
  expect tank.mineral_field(:calcium, "daily_use") == "3.508"
}

test "changing half the tank halves the span so far" {
  (hours, expected) = each((23, "unknown"), (25, "0.500"))
  var tank = sealed_tank_after(["test t alkalinity 8", "run t 44h"])
  tank.run(["change t 100L", "run t 200m", "run t {hours}h"])
  tank.test_water()
  expect tank.mineral_field(:alkalinity, "daily_use") == expected
}

test "a drain makes more consumption show, but the clock still has to reach the least span" {
  var tank = sealed_tank_after(["test t alkalinity 8", "run t 25h"])
  tank.run(["drain t 100L", "run t 22h"])
  expect tank.send("test t alkalinity 6.6") == "ok"
  expect tank.mineral_field(:alkalinity, "daily_use") == "unknown"
}

test "if the week-old test falls short, an older one isn't tried in its place" {
  var tank = tank_after(["test t calcium 420", "run t 20d", "test t calcium 350", "run t 7d"])
  tank.run(["change t 70L", "run t 3h", "test t calcium 300"])
  expect tank.mineral_field(:calcium, "daily_use") == "3.500"
}

// ## A kit's error

test "a kit's ordinary error over half a day doesn't overdose" {
  var tank = tank_after([mag, "target t magnesium 1350 mag", "test t magnesium 1360", "run t 12h"])
  expect tank.send("test t magnesium 1340") == "ok"
  expect tank.mineral_line(:magnesium).contains("level=1340.000 daily_use=unknown")
  tank.run(["run t 7d"])
  expect tank.number("truth t", "magnesium").to_fixed(1) == "1358.2"
}

test "big water changes don't turn a kit's error into an overdose" {
  var tank = tank_after([mag, "stock t saltwater 300L", "target t magnesium 1350 mag"])
  tank.run(["test t magnesium 1350", "run t 108h"])
  for _ in 0..3 { tank.run(["change t 100L", "run t 4h"]) }
  expect tank.send("test t magnesium 1330") == "ok"
  expect tank.mineral_line(:magnesium).contains("level=1330.000 daily_use=unknown")
  tank.run(["run t 7d"])
  expect tank.field("truth t", "magnesium") == "1367.291"
}

// Enters a result that's off by that share of seawater's level, which is 1% at most. At worst two
// results are off in opposite ways, and each is rounded, and that's spread over the least span.
fn check_kit_error(edit tank: Script, mineral: Mineral, error: F64) {
  level = tank.number("truth t", mineral.name) + mineral.in_saltwater * error
  tank.run(["test t {mineral.name} {level.to_fixed(3)}"])
  days = if mineral is :alkalinity { 2.0 } else { 5.0 }
  if tank.mineral_field(mineral, "daily_use").to_float() is some(daily) {
    expect (daily - mineral.usual_uptake).abs() <= mineral.in_saltwater * 0.02 / days + 0.002
  }
}

type KitError = Int where -10 <= it <= 10  // in thousandths of seawater's level
type Results = List<(Pause, KitError)> where it.size <= 5

test "a kit's error is spread over days, however the tests are timed" (results: Results) {
  mineral = each(Mineral.all)
  var tank = sealed_tank_after([])
  for (pause, error) in results {
    tank.run(["run t {pause}m"])
    check_kit_error(edit tank, mineral, F64(error) / 1_000.0)
  }
}

test "a kit's error is spread over days, however the water is changed" (seed: u64) {
  mineral = each(Mineral.all)
  var rng = random.new(seed)
  var tank = sealed_tank_after(["stock t saltwater 2000L"])
  for _ in 0..4 {
    check_kit_error(edit tank, mineral, [-0.01, 0.01][rng.below(2)])

    // The next test may come while the pumps are still running.
    tank.run(["run t {rng.below(2 * mineral.least_span)}m"])
    for _ in 0..rng.below(4) {
      tank.run(["run t 202m", "change t {rng.below(101)}L", "run t {rng.below(240)}m"])
    }
  }
}
