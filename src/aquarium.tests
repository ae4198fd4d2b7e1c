import ./script { tank_after }

fn aquarium_after(days: Int, daily_evaporation: Volume) -> Aquarium {
  var aquarium = Aquarium(200 * liter)
  aquarium.set_evaporation(daily_evaporation)
  for minute in 0..days * day { aquarium.pass_minute(minute) }
  aquarium
}

test "evaporation makes the water saltier" {
  aquarium = aquarium_after(5, 5 * liter)
  expect aquarium.water.volume == 175 * liter
  expect aquarium.water.salinity() == 40.0
}

test "a tank never dries out" {
  expect aquarium_after(2, 1_000 * liter).water.volume == 20 * liter
}

test "corals consume minerals until there are none" {
  var tank = tank_after(["evaporation t 0L", "uptake t calcium 10", "run t 2d"])
  expect tank.send("truth t")
    .contains("salinity=35.000 alkalinity=7.000 calcium=400.000 magnesium=1349.400")

  tank.run(["run t 30d"])
  expect tank.field("truth t", "alkalinity") == "0.000"
}

test "water over the brim spills, and takes its salt with it" {
  var aquarium = Aquarium(200 * liter)
  for _ in 0..100 { _ = aquarium.pump_fresh() }
  expect aquarium.flows.spilled == 0 and aquarium.water.salt == Water.saltwater(200 * liter).salt

  for _ in 0..50 { _ = aquarium.pump_fresh() }
  expect aquarium.flows.spilled == 10 * liter and aquarium.water.volume == 220 * liter
  expect aquarium.water.salinity().to_fixed(1) == "30.4"
}
