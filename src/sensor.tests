import ./script { sealed_tank_after, tank_after }

test "a sensor that's stuck at full lets the tank grow salty" {
  var tank = tank_after(["sensor t stuck 200L"])
  expect tank.field("run t 5d", "sensor_l") == "200.000"
  expect tank.send("truth t").starts_with("ok water_l=185.000 salinity=37.838")

  tank.run(["sensor t honest"])
  expect tank.field("status t", "sensor_l") == "185.000"
}

test "a sensor that drifts low has the tank diluted" {
  var tank = tank_after(["sensor t drift -0.5L"])
  expect tank.field("run t 20d", "sensor_l") == "200.000"
  expect tank.send("truth t").starts_with("ok water_l=210.000 salinity=33.333")
}

test "a drift that's sent again starts from the true level" {
  var tank = sealed_tank_after(["sensor t drift 0.5L"])
  expect tank.field("run t 1d", "sensor_l") == "200.500"
  tank.run(["sensor t drift 0.5L"])
  expect tank.field("status t", "sensor_l") == "200.000"
  expect tank.send("run t 12h").contains("alarm=none sensor_l=200.250")
}

test "a reading stays on the sensor's scale" {
  for (fault, reading) in [
    ("stuck 999L", "220.000"),
    ("drift 1000000L", "220.000"),
    ("drift -1000000L", "0.000"),
  ] {
    var tank = tank_after(["sensor t {fault}"])
    expect tank.field("run t 1h", "sensor_l") == reading
  }
}
