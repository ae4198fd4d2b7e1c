import ./script { Script, tank_after }

// Enters the tank's true salinity, and returns the alarm.
fn alarm_after_test(edit tank: Script) -> Text {
  salinity = tank.field("truth t", "salinity")
  tank.run(["test t salinity {salinity}"])
  tank.field("status t", "alarm")
}

test "a salinity test catches a drift that passes for evaporation" {
  var tank = tank_after(["sensor t drift {each("-0.5L", "0.5L")}", "run t 5d"])
  expect alarm_after_test(edit tank) == "none"
  expect tank.field("run t 5d", "alarm") == "none"
  expect alarm_after_test(edit tank) == "salinity"
}

test "a salty tank raises no alarm if its honest sensor explains it" {
  var tank = tank_after(["evaporation t 40L", "expect t 30L 50L", "drain t 50L", "run t 20h"])
  expect tank.number("truth t", "salinity") > 44.0
  expect alarm_after_test(edit tank) == "none"

  // Draining that brine takes out more salt than the new water brings.
  tank.run(["drain t 50L", "fill t 100L", "run t 1d"])
  expect tank.number("truth t", "salinity") < 33.0
  expect alarm_after_test(edit tank) == "none"
}

test "after a reset, the next salinity test is believed and the rest are held to it" {
  var tank = tank_after(["test t salinity 33", "reset t 200L", "test t salinity 33"])
  expect tank.field("status t", "alarm") == "none"
  tank.run(["test t salinity 32"])
  expect tank.field("status t", "alarm") == "salinity"
}

test "a salinity alarm's reset needs a volume, and doesn't call a mended sensor a liar" {
  var tank = tank_after(["sensor t drift -0.9L", "run t 7d", "test t salinity 33.9"])
  expect tank.field("status t", "alarm") == "salinity"
  expect tank.send("reset t") == "err unchecked"
  expect tank.send("reset t 206.2L") == "err sensor"

  tank.run(["sensor t honest", "reset t 206.2L"])
  expect tank.send("run t 1d").contains("alarm=none sensor_l=203.200")
  expect tank.field("status t", "topped_off_l") == "27.200"
}

test "a salinity test may be off by 2% either way, and no more" {
  (level, alarm) = each((34.29, "salinity"), (34.31, "none"), (35.69, "none"), (35.71, "salinity"))
  var tank = tank_after(["test t salinity {level}"])
  expect tank.field("status t", "alarm") == alarm
}

test "a reset forgives the salt only if the alarm was about the sensor or the salinity" {
  for (line, cause, after_test) in [
    ("evaporation t 6L", "reads_low", "none"),
    ("evaporation t 0L", "reads_high", "none"),
    ("stock t fresh 0L", "no_fresh_water", "salinity"),
    ("drain t 1L", "unfinished_change", "salinity"),
  ] {
    var tank = tank_after([line])
    expect tank.field("run t 2d", "alarm") == cause
    tank.look_and_reset()
    tank.run(["test t salinity 30"])
    expect tank.field("status t", "alarm") == after_test
  }
}

test "a failed salinity test that was hidden is forgiven once its own alarm is reset" {
  var tank = tank_after(["drain t 1L", "run t 2d", "test t salinity 30", "fill t 1L", "reset t"])
  expect tank.field("run t 1h", "alarm") == "salinity"
  tank.look_and_reset()
  expect tank.field("run t 1d", "alarm") == "none"
  expect tank.field("status t", "topped_off_l") == "9.000"  // three days' evaporation
}

type Liters = Int where 0 <= it <= 100
type Minutes = Int where 0 <= it <= 250
type Rounds = List<(Liters, Minutes)> where it.size <= 8

test "a true salinity test never contradicts an honest sensor, even during a change" (
  rounds: Rounds,
) {
  var tank = tank_after(["stock t saltwater 1000L", "additive t kalk calcium 0.008 5L 20L"])
  for (liters, minutes) in rounds {
    // These are refused if half the tank is owed, or the limit is reached.
    _ = tank.send("change t {liters}L")
    _ = tank.send("dose t kalk {20 * liters}ml")
    tank.run(["run t {minutes}m"])
    expect alarm_after_test(edit tank) != "salinity"
  }
}

test "a salinity test that fails during another alarm isn't forgiven by that alarm's reset" {
  var tank = tank_after(["sensor t drift -0.9L", "stock t fresh 40L", "run t 11d"])
  expect alarm_after_test(edit tank) == "no_fresh_water"
  tank.run(["stock t fresh 200L", "reset t"])
  expect tank.field("run t 5d", "alarm") == "salinity"
  expect tank.field("status t", "topped_off_l") == "40.000"
}
