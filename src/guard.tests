import ./script { dosed_tank_after, lime, Script, tank_after }

fn alkalinity_line(edit tank: Script) -> Text { tank.send("minerals t").lines()[1] }

fn last_dose(edit tank: Script) -> Text {
  tank.send("history t").lines().last() else panic("no reply")
}

test "dosing pauses when the test is too old, and then catches up only at the pace" {
  var tank = dosed_tank_after(["test t alkalinity 8", "run t 1d", "guard t alkalinity 2d 1"])
  tank.run(["run t 1439m"])
  expect alkalinity_line(edit tank).ends_with("pace=0.500 jump=1.000 minutes_left=1")
  tank.run(["run t 1m", "run t 3d"])
  expect last_dose(edit tank).starts_with("number=47 minute=2820 ")
  expect tank.send("dose t soda 1ml") == "ok"

  tank.run(["test t alkalinity 6.5", "run t 61m"])
  expect tank.field("history t 48", "lines") == "2"
  for (after, minute) in [(48, "7200"), (49, "7260")] {
    expect tank.field("history t {after}", "minute") == minute
    expect tank.field("history t {after}", "source") == "auto"
    expect tank.number("history t {after}", "ml").to_fixed(2) == "1.67"
  }
}

test "a guard's age runs from any test, even one that skipped consumption" {
  var tank = tank_after(["guard t alkalinity 1h 0.001"])
  expect alkalinity_line(edit tank).ends_with("target=off jump=0.001 minutes_left=0")
  tank.run(["test t salinity 30", "run t 2h"])
  expect tank.send("test t alkalinity 8") == "ok consumption=skipped"
  tank.run(["run t 10m"])
  tank.look_and_reset()
  expect tank.field("minerals t", "minutes_left") == "50"
  tank.run(["run t 51m"])
  expect tank.field("minerals t", "minutes_left") == "0"
}

test "a longer age, or no guard, lets the dosing go on" {
  var tank = dosed_tank_after(["test t alkalinity 8", "guard t alkalinity 1h 1", "run t 1d"])
  expect tank.send("history t") == "ok lines=0"
  tank.run([each("guard t alkalinity 2d 1", "guard t alkalinity off"), "run t 1m"])
  expect last_dose(edit tank) == "number=1 minute=1440 additive=soda ml=1.666 source=auto"
}

test "a paused mineral holds up no other additive" {
  var tank = dosed_tank_after([lime, "react t soda lime", "mixing t 24h", "dose t lime 1ml"])
  tank.run(["test t alkalinity 7", "guard t alkalinity 5h 1"])
  tank.run(["test t calcium 400", "target t calcium 420 lime", "run t 1d"])

  // Soda is first in line until its test is five hours old, and then lime goes in every hour.
  expect tank.field("history t 1", "minute") == "300"
  expect tank.send("history t 1").count("additive=lime") == 19
  expect not tank.send("history t").contains("soda")
}
