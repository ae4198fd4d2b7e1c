import ./script { tank_after }

test "fresh water replaces what evaporates, and holds the salinity" {
  var tank = tank_after(["run t 10d"])
  expect tank.send("status t").contains("topped_off_l=30.000 fresh_l=170.000")
  expect tank.send("truth t").starts_with("ok water_l=200.000 salinity=35.000")
}

test "the pump can add only what the reservoir holds" {
  var tank = tank_after(["stock t fresh 4.9L", "run t 10d"])
  expect tank.send("status t").contains("topped_off_l=4.900 fresh_l=0.000")
  expect tank.send("truth t").starts_with("ok water_l=174.900 salinity=40.023")
}
