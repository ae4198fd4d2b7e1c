import ./script { dosed_tank_after, lime, Script, tank_after }

fn alkalinity_line(edit tank: Script) -> Text { tank.send("minerals t").lines()[1] }

fn last_dose(edit tank: Script) -> Text {
  tank.send("history t").lines().last() else panic("no reply")
}

test "dosing pauses when the test is too old, and then catches up only at the pace" {
  var tank = dosed_tank_after(["test t alkalinity 8", "run t 1d", "guard t alkalinity 2d 1"])
  tank.run(["run t 1439m"])
  expect alkalinity_line(edit tank).ends_with("pace=0.500 jump=1.000 minutes_left=1")
  tank.run(["run t 1m", "run t 3d"])
  expect last_dose(edit tank).starts_with("number=47 minute=2820 ")
  expect tank.send("dose t soda 1ml") == "ok"

  tank.run(["test t alkalinity 6.5", "run t 61m"])
  expect tank.field("history t 48", "lines") == "2"
  for (after, minute) in [(48, "7200"), (49, "7260")] {
    expect tank.field("history t {after}", "minute") == minute
    expect tank.field("history t {after}", "source") == "auto"
    expect tank.number("history t {after}", "ml").to_fixed(2) == "1.67"
  }
}

test "a guard's age runs from any test, even one that skipped consumption" {
  var tank = tank_after(["guard t alkalinity 1h 0.001"])
  expect alkalinity_line(edit tank).ends_with("target=off jump=0.001 minutes_left=0")
  tank.run(["test t salinity 30", "run t 2h"])
  expect tank.send("test t alkalinity 8") == "ok consumption=skipped"
  tank.run(["run t 10m"])
  tank.look_and_reset()
  expect tank.field("minerals t", "minutes_left") == "50"
  tank.run(["run t 51m"])
  expect tank.field("minerals t", "minutes_left") == "0"
}

test "a longer age, or no guard, lets the dosing go on" {
  var tank = dosed_tank_after(["test t alkalinity 8", "guard t alkalinity 1h 1", "run t 1d"])
  expect tank.send("history t") == "ok lines=0"
  tank.run([each("guard t alkalinity 2d 1", "guard t alkalinity off"), "run t 1m"])
  expect last_dose(edit tank) == "number=1 minute=1440 additive=soda ml=1.666 source=auto"
}

test "a paused mineral holds up no other additive" {
  var tank = dosed_tank_after([lime, "react t soda lime", "mixing t 24h", "dose t lime 1ml"])
  tank.run(["test t alkalinity 7", "guard t alkalinity 5h 1"])
  tank.run(["test t calcium 400", "target t calcium 420 lime", "run t 1d"])

  // Soda is first in line until its test is five hours old, and then lime goes in every hour.
  expect tank.field("history t 1", "minute") == "300"
  expect tank.send("history t 1").count("additive=lime") == 19
  expect not tank.send("history t").contains("soda")
}

test "a test is held only if it's over the jump from the estimate, and isn't the first" {
  var tank = dosed_tank_after(["guard t alkalinity 7d 1"])
  expect tank.send("test t alkalinity 8.3") == "ok"
  expect tank.send("test t alkalinity 7.3") == "ok"
  expect tank.send("test t alkalinity 6.299") == "ok result=held"
  expect tank.field("minerals t", "level") == "7.300"
}

test "a low result that's held changes nothing, and the dosing goes on" {
  var tank = dosed_tank_after(["guard t alkalinity 14d 1", "test t alkalinity 8", "run t 3d"])
  expect tank.send("test t alkalinity 5.3") == "ok result=held"
  expect alkalinity_line(edit tank).contains("level=7.979 daily_use=0.500")
  expect tank.field("minerals t", "minutes_left") == "15840"
  tank.run(["run t 7d"])
  expect tank.field("truth t", "alkalinity") == "7.980"
}

test "a high result pauses the dosing, and is believed when the next test agrees with it" {
  var tank = dosed_tank_after(["guard t alkalinity 7d 1", "test t alkalinity 8"])
  tank.run(["uptake t alkalinity 0", "run t 3d"])
  expect tank.send("test t alkalinity 9.5") == "ok result=held"
  tank.run(["run t 1d"])
  expect last_dose(edit tank).starts_with("number=71 minute=4260 ")

  expect tank.send("test t alkalinity 12") == "ok result=held"
  tank.run(["guard t alkalinity 7d 1"])
  expect tank.send("test t alkalinity 9.5") == "ok result=held"
  expect tank.send("test t alkalinity 9.5") == "ok"
  expect alkalinity_line(edit tank).contains("level=9.500 daily_use=0.000")
  expect tank.field("minerals t", "minutes_left") == "10080"
}

test "a result is held during an alarm too, and outlasts the reset but not its guard" {
  var tank = dosed_tank_after(["guard t alkalinity 7d 1", "test t alkalinity 8"])
  tank.run(["stock t fresh 0L"])
  expect tank.field("run t 3h", "alarm") == "no_fresh_water"
  expect tank.send("test t alkalinity 10") == "ok result=held"
  tank.run(["stock t fresh 50L", "reset t"])
  for limits in ["59m 1", "7d 0"] {
    expect tank.send("guard t alkalinity {limits}") == "err range"
  }

  tank.run(["guard t alkalinity off"])
  expect alkalinity_line(edit tank)
    == "mineral=alkalinity level=7.979 daily_use=0.500 target=8.000 additive=soda pace=0.500"
  tank.run(["guard t alkalinity 7d 1"])
  expect tank.send("test t alkalinity 10") == "ok result=held"
}

test "a result stays high or low as it was when entered, wherever the estimate goes" {
  var high = dosed_tank_after(["guard t alkalinity 14d 1", "test t alkalinity 8"])
  high.run(["test t alkalinity 9.1", "dose t soda 80ml", "run t 7d"])
  expect not high.send("history t").contains("auto")

  var low = dosed_tank_after(["guard t alkalinity 14d 1", "test t alkalinity 8"])
  low.run([
    "test t alkalinity 6.9",
    "bottle t soda 0ml",
    "run t 4d",
    "bottle t soda 1L",
    "run t 1h",
  ])
  expect low.field("history t", "source") == "auto"
}

test "a held result corrects no typo, and doesn't stop the next test from doing so" {
  var tank = tank_after(["guard t alkalinity 7d 2", "test t alkalinity 8", "run t 2d"])
  tank.run(["test t alkalinity 6.1", "test t salinity 30"])
  expect tank.send("test t alkalinity 70") == "ok result=held"
  expect tank.field("minerals t", "daily_use") == "0.950"
  expect tank.send("test t alkalinity 7") == "ok consumption=skipped"
  expect tank.field("minerals t", "daily_use") == "unknown"
}
