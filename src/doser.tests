import ./script { lime, soda, tank_after }

test "a dose goes from its bottle into the water" {
  var tank = tank_after([soda, "dose t soda 20ml"])
  expect tank.send("truth t").starts_with("ok water_l=200.020 salinity=34.997 alkalinity=8.499")
  expect tank.send("additives t").contains("limit_ml=100.000 allowed_ml=80.000 stock_ml=4980.000")
}

test "the limit can be reached exactly, and each additive has its own" {
  var tank = tank_after([soda, lime, "dose t soda 60ml"])
  expect tank.send("dose t soda 40.001ml") == "err limit"
  tank.run(["dose t soda 40ml", "dose t lime 100ml"])
  expect tank.send("dose t soda 0.001ml") == "err limit"
}

test "a dose counts for 24 hours, and midnight doesn't renew the limit" {
  var tank = tank_after([soda, "run t 23h", "dose t soda 100ml", "run t 1439m"])
  expect tank.send("dose t soda 1ml") == "err limit"
  tank.run(["run t 1m", "dose t soda 100ml"])
}

test "a new limit or a new bottle doesn't forget the day's doses" {
  var tank = tank_after([soda, "dose t soda 60ml", "limit t soda 50ml", "bottle t soda 1L"])
  expect tank.field("additives t", "allowed_ml") == "0.000"
  expect tank.send(soda) == "err exists"
  tank.run(["limit t soda 70ml"])
  expect tank.field("additives t", "allowed_ml") == "10.000"
}

test "a dose needs an additive, a volume and enough in the bottle" {
  var tank = tank_after([soda, "bottle t soda 5ml"])
  expect tank.send("dose t lime 1ml") == "err no_additive"
  expect tank.send("dose t soda 0ml") == "err range"
  expect tank.send("dose t soda 6ml") == "err empty"
}

test "the books count a large dose as water" {
  var tank = tank_after(["additive t kalk calcium 0.008 5L 20L", "dose t kalk 3L"])
  expect tank.send("run t 1d")
    .contains("alarm=none sensor_l=200.000 top_off=idle topped_off_l=0.000")
}

test "a tank has room for 16 additives, and 1,000 manual doses a day" {
  var tank = tank_after([soda])
  for i in 1..16 { tank.run(["additive t a{i} calcium 1 1ml 1ml"]) }
  expect tank.send(lime) == "err quota"

  for _ in 0..1_000 { tank.run(["dose t soda 0.001ml"]) }
  expect tank.send("dose t soda 0.001ml") == "err quota"
  tank.run(["run t 1d", "dose t soda 0.001ml"])
}

test "additives that react wait for the mixing time, in either order" {
  (first, second) = each(("soda", "lime"), ("lime", "soda"))
  var tank = tank_after([soda, lime, "react t soda lime", "dose t {first} 1ml"])
  expect tank.send("dose t {second} 1ml") == "err mixing"
  tank.run(["run t 29m"])
  expect tank.send("dose t {second} 1ml") == "err mixing"
  tank.run(["run t 1m", "dose t {second} 1ml"])
}

test "the wait runs from the latest dose, and holds up no other additive" {
  var tank = tank_after([soda, lime, "additive t mag magnesium 0.5 1L 1L", "react t soda lime"])
  tank.run(["dose t lime 1ml", "run t 20m", "dose t lime 1ml", "run t 5m", "dose t mag 1ml"])
  expect tank.field("additives t", "wait_minutes") == "25"
}

test "a new reaction or a longer mixing time covers the doses already given" {
  var tank = tank_after([soda, lime, "dose t lime 1ml", "run t 23h", "dose t soda 1ml"])
  tank.run(["react t lime soda", "mixing t 24h"])
  expect tank.send("dose t soda 1ml") == "err mixing"
  expect tank.field("additives t", "wait_minutes") == "60"
}

test "a reaction takes two additives, and mixing takes a minute to a day" {
  var tank = tank_after([soda])
  expect tank.send("react t soda soda") == "err same"
  expect tank.send("react t soda lime") == "err no_additive"
  expect tank.send(each("mixing t 0m", "mixing t 1441m")) == "err range"
}
