import ./script { Script, tank_after }

// Enters the tank's true salinity, and returns the alarm.
fn alarm_after_test(edit tank: Script) -> Text {
  salinity = tank.field("truth t", "salinity")
  tank.run(["test t salinity {salinity}"])
  tank.field("status t", "alarm")
}

test "a salinity test catches a drift that passes for evaporation" {
  var tank = tank_after(["sensor t drift {each("-0.5L", "0.5L")}", "run t 5d"])
  expect alarm_after_test(edit tank) == "none"
  expect tank.field("run t 5d", "alarm") == "none"
  expect alarm_after_test(edit tank) == "salinity"
}

test "a salty tank raises no alarm if its honest sensor explains it" {
  var tank = tank_after(["evaporation t 40L", "expect t 30L 50L", "drain t 50L", "run t 20h"])
  expect tank.number("truth t", "salinity") > 44.0
  expect alarm_after_test(edit tank) == "none"

  // Draining that brine takes out more salt than the new water brings.
  tank.run(["drain t 50L", "fill t 100L", "run t 1d"])
  expect tank.number("truth t", "salinity") < 33.0
  expect alarm_after_test(edit tank) == "none"
}

test "after a reset, the next salinity test is believed and the rest are held to it" {
  var tank = tank_after(["test t salinity 33", "reset t", "test t salinity 33"])
  expect tank.field("status t", "alarm") == "none"
  tank.run(["test t salinity 32"])
  expect tank.field("status t", "alarm") == "salinity"
}
