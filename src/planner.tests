import ./script { dosed_tank_after, lime, mag, Script, sealed_tank_after, soda, tank_after }

// A tank at 7 dKH and 413 ppm of calcium. Only alkalinity's consumption is known yet.
fn tested_tank() -> Script {
  var tank = tank_after([soda, lime, "react t soda lime"])
  tank.test_water()
  tank.run(["run t 2d"])
  tank.test_water()
  tank
}

fn is_near(edit tank: Script, mineral: Str, level: F64, tolerance: F64) -> Bool {
  (tank.number("truth t", mineral) - level).abs() <= tolerance
}

test "a correction is spread over days, and then the target is held" {
  var tank = tested_tank()
  tank.run(["target t alkalinity 9 soda"])
  for level in [7.5, 8.0, 8.5, 9.0, 9.0, 9.0] {
    tank.run(["run t 1d"])
    expect is_near(edit tank, "alkalinity", level, 0.05)
  }
}

test "the keeper can set the pace, or turn dosing off" {
  var tank = tested_tank()
  tank.run(["target t alkalinity 9 soda 0.1", "run t 5d"])
  expect is_near(edit tank, "alkalinity", 7.5, 0.05)
  expect tank.mineral_line(:alkalinity).contains("target=9.000 additive=soda pace=0.100")

  tank.run(["target t alkalinity off", "run t 2d"])
  expect is_near(edit tank, "alkalinity", 6.5, 0.05)
}

test "nothing is dosed before a test, or above the target" {
  var tank = tank_after([soda, "target t alkalinity 6 soda", "run t 1d"])
  tank.test_water()
  tank.run(["run t 1d"])
  expect tank.send("history t") == "ok lines=0"
}

test "a target's additive has to supply its mineral" {
  var tank = tested_tank()
  expect tank.send("target t calcium 430 soda") == "err wrong_mineral"
}

test "manual and automatic doses share the limit" {
  var tank = tested_tank()
  tank.run(["limit t soda 30ml", "dose t soda 29ml", "target t alkalinity 12 soda", "run t 23h"])
  expect tank.send("history t 1")
    == "ok lines=1\nnumber=2 minute=2940 additive=soda ml=1.000 source=auto"
  expect tank.send("dose t soda 0.001ml") == "err limit"
}

test "an automatic dose waits for a manual one to mix, and the other way round" {
  var tank = tested_tank()
  tank.run(["target t alkalinity 9 soda", "run t 50m", "dose t lime 1ml", "run t 31m"])
  expect tank.field("history t 1", "minute") == "2960"
  expect tank.send("dose t lime 1ml") == "err mixing"
}

test "additives that react take turns, however long they take to mix" {
  var tank = tested_tank()
  tank.run(["run t 3d"])
  tank.test_water()
  tank.run(["mixing t {each(1, 30, 31, 60, 90, 720)}m"])
  tank.run(["target t alkalinity 8 soda", "target t calcium 440 lime", "run t 10d"])

  // Each is within a day's consumption of its target.
  expect is_near(edit tank, "alkalinity", 8.0, 0.5)
  expect is_near(edit tank, "calcium", 440.0, 3.5)
}

test "an additive that's kept waiting holds up only those it reacts with" {
  var tank = tested_tank()
  tank.run([mag, "mixing t 24h", "dose t lime 1ml"])
  tank.run(["target t alkalinity 9 soda", "target t magnesium 1400 mag", "run t 1d"])
  expect tank.send("history t").count("additive=mag") == 23
}

test "an empty bottle isn't made up for in one dose" {
  var tank = tested_tank()
  tank.run(["bottle t soda 0ml", "target t alkalinity 7 soda", "run t 4d"])
  tank.run(["bottle t soda 1L", "run t 1d"])
  expect is_near(edit tank, "alkalinity", 5.5, 0.05)
}

test "sending the same target again doesn't delay or hurry it" {
  var once = tested_tank(), often = tested_tank()
  once.run(["target t alkalinity 9 soda", "run t 1d"])
  for _ in 0..48 { often.run(["target t alkalinity 9 soda", "run t 30m"]) }
  expect often.send("history t") == once.send("history t")
}

test "weekly tests keep up with growing corals and water changes" {
  var tank = tested_tank()
  tank.run(["target t alkalinity 8.5 soda"])
  for week in 1..=8 {
    tank.run(["uptake t alkalinity 0.{50 + 3 * week}", "change t 20L", "run t 7d"])
    expect is_near(edit tank, "alkalinity", 8.5, 0.3)
    tank.test_water()
  }
}

test "a turn that needs less than a microliter is passed over" {
  var tank = tested_tank()
  tank.run(["additive t acid alkalinity 100 1ml 1ml", "target t alkalinity 9 acid", "run t 1d"])
  expect tank.send("history t") == "ok lines=0"

  tank.run(["target t alkalinity 9 acid 12", "run t 1h"])
  expect tank.field("history t", "ml") == "0.010"
}

test "a dose that waited for days makes up for only one" {
  var tank = tested_tank()
  tank.run(["mixing t 24h", "target t alkalinity 12 soda"])
  for _ in 0..6 { tank.run(["dose t lime 1ml", "run t 12h"]) }
  tank.run(["run t 721m"])

  // A day's consumption and a day's climb come to 1 dKH.
  expect tank.send("history t 6")
    == "ok lines=1\nnumber=7 minute=7920 additive=soda ml=40.000 source=auto"
}

test "a mineral falls short, with a warning, rather than its doses overflow the tank" {
  var tank = tank_after(["additive t kalk alkalinity 0.0011 5L 500L", "uptake t alkalinity 2"])
  tank.run(["consumption t alkalinity 2", "test t alkalinity 8", "target t alkalinity 8 kalk"])
  expect tank.field("run t 60d", "alarm") == "none"
  expect tank.field("truth t", "spilled_l") == "0.000"
  expect 209.0 <= tank.number("truth t", "water_l") <= 210.0
  expect tank.send("warnings t")
    == "ok lines=2\nwarning=off_target mineral=alkalinity\nwarning=overfull"
}

// A tank that loses no water, and asks for 1 L of kalk at each turn, after a manual dose.
fn filled_tank(extra: Str) -> Script {
  var tank = sealed_tank_after([lime])
  tank.run(["additive t kalk alkalinity 0.002 100L 100L", "test t alkalinity 1"])
  tank.run(["additive t water magnesium 0.000001 20L 20L", "dose t water {extra}"])
  tank.run(["target t alkalinity 100 kalk 24"])
  tank
}

test "an automatic dose may reach 105% with what's owed, and isn't cut down to fit" {
  (extra, doses) = each(("9L", "1"), ("9.000001L", "0"))
  var tank = filled_tank(extra)
  if each(false, true) {
    // Half the water needs half the dose, so the pace is doubled.
    tank.run(["drain t 100L", "target t alkalinity off", "run t 100m"])
    tank.run(["target t alkalinity 100 kalk 48"])
  }

  tank.run(["run t 5h"])
  expect tank.field("history t 1", "lines") == doses
}

test "it's the dose that the limit and the bottle allow that has to fit" {
  var tank = filled_tank("9.5L")
  tank.run(["{each("limit", "bottle")} t kalk 500ml", "run t 61m"])
  expect tank.field("history t 1", "ml") == "500.000"
}

test "a mineral that's near its target gets the small dose that fits" {
  var tank = filled_tank("9.5L")
  tank.run(["target t alkalinity 1.25 kalk 24", "run t 61m"])
  expect tank.number("history t 1", "ml").to_fixed(0) == "250"
}

test "a turn that passes for lack of room holds up no other additive, and isn't made up for" {
  var tank = filled_tank("9.5L")
  tank.run(["react t kalk lime", "mixing t 2h", "test t calcium 400", "target t calcium 420 lime"])
  tank.run(["dose t lime 1ml", "run t 10h"])
  expect tank.send("history t 2").count("additive=lime") == 9
  expect not tank.send("history t").contains("kalk")

  tank.run(["target t calcium off", "mixing t 1m", "sensor t stuck 200L", "run t 1m"])
  expect tank.send("history t 11")
    == "ok lines=1\nnumber=12 minute=600 additive=kalk ml=1000.000 source=auto"
}

test "doses in the same minute share the room" {
  var tank = filled_tank("8.5L")
  tank.run(["additive t weak calcium 0.002 100L 100L", "test t calcium 1"])
  tank.run(["target t calcium 100 weak 24", "run t 5h"])
  expect tank.field("truth t", "water_l") == "209.500"
}

test "a sensor that's stuck high stops the doses until it's mended, though the alarm stays on" {
  var tank = dosed_tank_after(["test t alkalinity 8", "sensor t stuck 210L"])
  expect tank.send("run t 1d").contains("alarm=reads_high alarm_minute=0")
  expect tank.send("history t") == "ok lines=0"
  tank.check_warnings(["overfull"])

  tank.run(["sensor t honest"])
  expect tank.field("run t 1m", "alarm") == "reads_high"
  expect tank.send("history t")
    == "ok lines=1\nnumber=1 minute=1440 additive=soda ml=1.666 source=auto"
}

test "a dose of over 5% of the tank is never given, and no warning says why" {
  var tank = tank_after(["additive t kalk alkalinity 0.0001 100L 500L"])
  tank.run(["consumption t alkalinity 0", "test t alkalinity 7", "target t alkalinity 8 kalk 24"])
  tank.run(["run t 1d"])
  expect tank.send("history t") == "ok lines=0"
  tank.check_warnings([])

  tank.run(["limit t kalk 10L", "run t 1m"])
  expect tank.send("history t")
    == "ok lines=1\nnumber=1 minute=1440 additive=kalk ml=10000.000 source=auto"
}
