import ./script { tank_after }

test "an honest sensor raises no alarm in a year of water changes" {
  var tank = tank_after(["stock t fresh 2000L", "stock t saltwater 9000L"])
  tank.run(["evaporation t {each(2, 3, 4)}L"])
  for week in 1..=52 { tank.run(["change t {week}L", "run t 7d"]) }
  expect tank.field("status t", "alarm") == "none"
}

type QuietDays = Int where 0 <= it <= 30
type LowLiters = Int where 0 <= it <= 199
type HighLiters = Int where 200 <= it <= 300

test "a sensor that sticks low is caught before it adds 1% of the tank" (
  days: QuietDays,
  reading: LowLiters,
) {
  var tank = tank_after(["run t {days}d", "sensor t stuck {reading}.8L"])
  expect tank.field("run t 10m", "alarm") == "reads_low"
  expect tank.number("truth t", "water_l") < 202.0
}

test "a sensor that sticks high is caught within a day" (days: QuietDays, reading: HighLiters) {
  var tank = tank_after(["run t {days}d", "sensor t stuck {reading}L"])
  expect tank.field("run t 1d", "alarm") == "reads_high"
}

test "a quiet month earns no credit for a flood" {
  var tank = tank_after(["run t 30d", "sensor t stuck 199.8L"])
  expect tank.send("run t 1d").contains("alarm=reads_low alarm_minute=43205")
  expect tank.field("status t", "topped_off_l") == "91.000"
}

test "a sensor that doesn't notice a drain is caught at once" {
  var tank = tank_after(["sensor t stuck 200L", "change t 20L"])
  expect tank.field("run t 2m", "alarm") == "reads_high"
}

test "a drift is caught when the fresh water leaves the expected range" {
  for (drift, alarm) in [("-1.2L", "reads_low"), ("1.2L", "reads_high"), ("-0.9L", "none")] {
    var tank = tank_after(["sensor t drift {drift}"])
    expect tank.field("run t 6d", "alarm") == alarm
  }
}

test "the keeper says how much evaporation to expect" {
  var tank = tank_after(["evaporation t 9L", "expect t 8L 10L"])
  expect tank.field("run t 5d", "alarm") == "none"
  expect tank.send("expect t 4L 2L") == "err range"
  tank.run(["expect t 2L 4L"])
  expect tank.field("run t 1d", "alarm") == "reads_low"
}

test "the bound on fresh water is nearly reached, so it isn't a loose one" {
  // Ten days allow 40 liters and the margin one more.
  var tank = tank_after(["sensor t drift -1.09L", "run t 10d"])
  expect tank.send("status t").contains("alarm=none")
  expect tank.field("status t", "topped_off_l") == "40.800"
}

test "a reset takes the keeper's word for the volume, even if it only repeats the sensor's" {
  var tank = tank_after(["sensor t drift -2L", "run t 8d"])
  expect tank.field("status t", "alarm") == "reads_low"
  tank.run(["reset t {tank.field("status t", "sensor_l")}L", "run t 4h"])
  expect tank.send("status t").contains("alarm=none")
  expect 216.0 < tank.number("truth t", "water_l") < 216.5
}

test "the books can't see a spill, so a large one is blamed on an honest sensor" {
  var tank = tank_after(["additive t kalk calcium 0.001 50L 50L", "dose t kalk 22L"])
  expect tank.field("truth t", "water_l") == "220.000"
  expect tank.field("truth t", "spilled_l") == "2.000"
  expect tank.send("run t 1m").contains("alarm=reads_low alarm_minute=0 sensor_l=219.997")
}

// In deciliters, what's pumped before a minute and how far the reading then moves.
type Deciliters = Int where -12 <= it <= 12

test "two bounds judge a reading as every earlier reading would" (
  minutes: List<(Deciliters, Deciliters)>,
) {
  var books = Books(200_000_000)
  books.set_expected(Evaporation { least: 144_000_000, most: 432_000_000 })  // 1 to 3 a minute

  var level = 2_000, unexplained: List<Int> = [2_000], pumped = 0
  for (added, moved) in minutes {
    pumped += added
    level = (level + added + moved).clamp(0, 2_200)
    unexplained.push(level - pumped)

    var verdict = Verdict.plausible
    for then, earlier in unexplained {
      (gone, span) = (earlier - (level - pumped), unexplained.size - 1 - then)
      if gone > 3 * span + 10 { verdict = :reads_low }
      if gone < span - 10 and verdict is :plausible { verdict = :reads_high }
    }

    books.record_pumped(added * 100_000)
    expect books.audit_minute(level * 100_000) == verdict
  }
}
