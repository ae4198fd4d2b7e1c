import ./script { tank_after }

test "a change drains and then fills, with no fresh water in between" {
  var tank = tank_after(["change t 40L"])
  expect tank.send("run t 40m").contains("sensor_l=159.916 top_off=paused topped_off_l=0.000")
  expect tank.field("status t", "owed_ml") == "40000.000"
  expect tank.send("run t 40m").contains("sensor_l=199.833 top_off=idle topped_off_l=0.000")
  expect tank.field("status t", "saltwater_l") == "160.000"
}

test "a change moves the minerals toward those of new saltwater" {
  var tank = tank_after(["evaporation t 0L", "run t 4d", "uptake t alkalinity 0"])
  tank.run(["change t 50L", "run t 2h"])
  expect tank.send("truth t").starts_with("ok water_l=200.000 salinity=35.000 alkalinity=6.500")
}

test "fresh water waits for the last drop of saltwater, and then replaces only evaporation" {
  var tank = tank_after(["drain t 20L", "fill t 19999.999ml"])
  expect tank.send("run t 12h").contains("top_off=paused topped_off_l=0.000")

  tank.run(["fill t 0.001ml"])
  expect tank.send("run t 12h").contains("sensor_l=200.000 top_off=idle topped_off_l=3.000")
}

test "a change that would strand the corals or flood the floor is refused" {
  var tank = tank_after(["drain t 60L", "run t 10m", "stock t saltwater 50L"])
  expect tank.send(each("drain t 41L", "change t 41L")) == "err too_low"
  expect tank.send("fill t 61L") == "err overfill"
  expect tank.send("fill t 50L") == "ok"
  expect tank.send("fill t 1L") == "err empty"
}

test "a change with too little saltwater doesn't drain either" {
  var tank = tank_after(["stock t saltwater 5L"])
  expect tank.send("change t 20L") == "err empty"
  expect tank.field("run t 1h", "owed_ml") == "0.000"
}

test "a fill whose reservoir is emptied goes on when it's restocked" {
  var tank = tank_after(["change t 20L", "stock t saltwater 5L"])
  expect tank.field("run t 2h", "owed_ml") == "15000.000"
  tank.run(["stock t saltwater 50L"])
  expect tank.field("run t 15m", "owed_ml") == "0.000"
}

test "a drain needs no saltwater, even while a fill is waiting for some" {
  var tank = tank_after(["change t 20L", "stock t saltwater 0L"])
  expect tank.send("drain t 1L") == "ok"
}

test "a drain that runs dry is repaid only what it took" {
  var tank = tank_after(["stock t fresh 0L", "evaporation t 170L", "run t 1d", "evaporation t 0L"])
  tank.run(["change t 50L", "run t 2h"])
  expect tank.send("status t").contains("saltwater_l=190.000 owed_ml=0.000")
  expect tank.field("truth t", "water_l") == "30.000"
}
