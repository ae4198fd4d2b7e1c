import ./script { tank_after }

test "fresh water replaces what evaporates, and holds the salinity" {
  var tank = tank_after(["run t 10d"])
  expect tank.send("status t").contains("topped_off_l=30.000 fresh_l=170.000")
  expect tank.send("truth t").starts_with("ok water_l=200.000 salinity=35.000")
}

test "the pump can add only what the reservoir holds" {
  var tank = tank_after(["stock t fresh 4.9L", "run t 10d"])
  expect tank.send("status t").contains("topped_off_l=4.900 fresh_l=0.000")
  expect tank.send("truth t").starts_with("ok water_l=174.900 salinity=40.023")
}

test "the alarm outlasts its cause, and holds the pump until it's reset" {
  var tank = tank_after(["sensor t stuck 150L", "run t 1m", "sensor t honest"])
  expect tank.send("run t 2879m")
    .contains("alarm=reads_low alarm_minute=0 sensor_l=194.000 top_off=locked topped_off_l=0.000")

  tank.look_and_reset()
  expect tank.send("run t 1d")
    .contains("alarm=none sensor_l=200.000 top_off=idle topped_off_l=9.000")
}

test "a script that keeps resetting doesn't hide a stuck sensor" {
  var tank = tank_after(["sensor t stuck 200L"])
  for _ in 0..2 {
    for _ in 0..12 { tank.run(["reset t 200L", "run t 1h"]) }
    expect tank.field("status t", "alarm") == "none"
    expect tank.field("run t 1h", "alarm") == "reads_high"
  }
}

test "a sensor that lies during a water change gets no fresh water for it" {
  var tank = tank_after(["drain t 20L", "run t 1h"])
  tank.run([each("sensor t stuck 179L", "sensor t stuck 0L", "sensor t drift -1L")])
  for _ in 0..48 { tank.run(["reset t {tank.field("run t 1h", "sensor_l")}L"]) }
  expect tank.field("status t", "topped_off_l") == "0.000"
}

test "an empty fresh water reservoir raises the alarm once water is needed" {
  var tank = tank_after(["stock t fresh 0L"])
  expect tank.field("run t 1h", "alarm") == "none"
  expect tank.field("run t 239h", "alarm") == "no_fresh_water"

  // Ten days' water in one go makes sense to the books.
  tank.run(["stock t fresh 50L", "reset t"])
  expect tank.send("run t 1d").contains("alarm=none sensor_l=200.000")
}

test "a drain that's never refilled raises the alarm each day" {
  var tank = tank_after(["drain t 5L"])
  for _ in 0..2 {
    expect tank.field("run t 1d", "alarm") == "none"
    expect tank.field("run t 1m", "alarm") == "unfinished_change"
    tank.run(["reset t"])
  }

  tank.run(["fill t 5L"])
  expect tank.field("run t 3d", "alarm") == "none"
}

test "resetting another alarm doesn't excuse the sensor" {
  var tank = tank_after(["stock t fresh 0L", "run t 1d", "sensor t stuck 200L", "run t 1m"])
  expect tank.field("status t", "alarm") == "no_fresh_water"
  tank.run(["reset t"])
  expect tank.field("run t 1m", "alarm") == "reads_high"
}

test "a reset doesn't believe the sensor that it has just called a liar" {
  var tank = tank_after(["sensor t drift -16L"])
  expect tank.send("run t 1d").contains("alarm=reads_low alarm_minute=95")
  expect tank.send("reset t") == "err unchecked"
  expect tank.send("reset t 198.2L") == "err sensor"
  expect tank.send("run t 3h").contains("alarm=reads_low alarm_minute=95")
  expect tank.field("status t", "topped_off_l") == "1.200"

  tank.run(["sensor t honest", "reset t 197.824L"])
  expect tank.send("run t 3h").contains("alarm=none sensor_l=199.849")
  expect tank.field("status t", "topped_off_l") == "3.600"
}

test "a reset's volume may be 0.5% of the tank from the reading, and no more" {
  var tank = tank_after(["sensor t stuck 184L", "run t 1m"])
  for volume in ["185.001L", "182.999L", "185.000001L", "182.999999L"] {
    expect tank.send("reset t {volume}") == "err sensor"
  }

  expect tank.send("reset t {each("185L", "183L")}") == "ok"
  expect tank.field("status t", "alarm") == "none"
}

test "other alarms need no volume, but one that's sent is checked, even with no alarm" {
  var tank = tank_after(["stock t fresh 0L"])
  expect tank.field("run t 3h", "alarm") == "no_fresh_water"
  tank.run(["stock t fresh 50L"])
  expect tank.send("reset t 190L") == "err sensor"
  expect tank.field("status t", "alarm") == "no_fresh_water"
  expect tank.send(each("reset t", "reset t 199.6L")) == "ok"
  expect tank.field("run t 1h", "alarm") == "none"
  expect tank.send("reset t") == "ok"
  expect tank.send("reset t 190L") == "err sensor"
}

type Deciliters = Int where 1 <= it <= 200
type Wait = Int where 1 <= it <= 180

test "a keeper who tells the truth can't flood the tank by resetting" (
  error: Deciliters,
  wait: Wait,
) {
  lie = each("stuck {200_000 - 100 * error}ml", "drift -{100 * error}ml")
  var tank = tank_after(["sensor t {lie}"])
  tests_salinity = each(false, true)
  for _ in 0..day / wait {
    tank.run(["run t {wait}m"])
    if tests_salinity { tank.run(["test t salinity 30", "test t salinity 40"]) }
    _ = tank.send("reset t")
    _ = tank.send("reset t {tank.field("truth t", "water_l")}L")

    // A reset lets the sensor be 0.5% off, and the books another 0.5% and a day's doubt, of 1%.
    expect tank.number("truth t", "water_l") <= 204.0
  }
}
