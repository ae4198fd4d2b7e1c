// The warning of a held result is tested with the holding, in guard.tests.
import ./script { dosed_tank_after, lime, mag, Script, soda, tank_after }

test "a target with no test is stale, and only a guard makes an old test so" {
  var tank = dosed_tank_after([])
  tank.check_warnings(["stale mineral=alkalinity"])
  tank.run(["test t alkalinity 8", "run t 7d"])
  tank.check_warnings([])
}

test "a guarded mineral goes stale at its age, and then falls off its target" {
  var tank = dosed_tank_after(["test t alkalinity 8", "run t 1d", "guard t alkalinity 2d 1"])
  expect tank.send("run t 1439m").ends_with("owed_ml=0.000")
  expect tank.send("run t 1m").ends_with("owed_ml=0.000 warnings=1")
  expect tank.send("run t 3d").ends_with("warnings=2")
  tank.check_warnings(["stale mineral=alkalinity", "off_target mineral=alkalinity"])
  tank.run(["target t alkalinity off"])
  tank.check_warnings([])
}

test "each mineral may be so far from its target either way, as it's printed" {
  (mineral, target, near, far): (Text, Text, Text, Text) = each(
    ("alkalinity", "8.3 soda", "7.2996", "7.2994"),
    ("alkalinity", "7.3 soda", "8.3004", "8.3006"),
    ("calcium", "420 lime", "400", "399.999"),
    ("calcium", "420 lime", "440", "440.001"),
    ("magnesium", "1350 mag", "1300", "1299.999"),
    ("magnesium", "1350 mag", "1400", "1400.001"),
  )

  var tank = tank_after([soda, lime, mag, "target t {mineral} {target}"])
  tank.run(["consumption t {mineral} 0", "test t {mineral} {near}"])
  tank.check_warnings([])
  tank.run(["test t {mineral} {far}"])
  tank.check_warnings(["off_target mineral={mineral}"])
}

test "the limit has to cover a day, the bottle a week and the fresh water three days" {
  var tank = dosed_tank_after(["test t alkalinity 8"])
  tank.run(["bottle t soda 140ml", "limit t soda 20ml", "stock t fresh 12L"])
  tank.check_warnings([])

  tank.run(["bottle t soda 139.999ml", "limit t soda 19.999ml", "stock t fresh 11.999L"])
  tank.check_warnings([
    "limit mineral=alkalinity need_ml=20.000",
    "bottle mineral=alkalinity days_left=6",
    "fresh days_left=2",
  ])
  expect tank.field("status t", "alarm") == "none"

  tank.run(["target t alkalinity off"])
  tank.check_warnings(["fresh days_left=2"])
}

test "a day's need is for a full tank, to the nearest microliter" {
  (daily, need) = each(("0.500012", "20.000"), ("0.500013", "20.001"))
  var tank = dosed_tank_after(["test t alkalinity 8", "drain t 50L", "run t 1h"])
  tank.run(["consumption t alkalinity {daily}", "limit t soda 0ml"])
  tank.check_warnings(["limit mineral=alkalinity need_ml={need}"])
}

test "when nothing is needed, any limit will do, and any bottle that isn't empty" {
  var tank = tank_after([soda, "target t alkalinity 8 soda", "test t alkalinity 8"])
  var others: List<Str> = ["consumption mineral=alkalinity"]
  if each(false, true) {
    tank.run(["consumption t alkalinity 0"])
    others.clear()
  }

  tank.run(["limit t soda 0ml", "bottle t soda 0.001ml", "expect t 0L 0L", "stock t fresh 0L"])
  tank.check_warnings(others)
  tank.run(["bottle t soda 0ml"])
  others.push("bottle mineral=alkalinity days_left=0")
  tank.check_warnings(others)
}

test "warnings go by mineral, then by kind, with the fresh water last" {
  var tank = tank_after([lime, mag, "stock t fresh 3L", "target t magnesium 1350 mag"])
  tank.run(["target t calcium 420 lime", "test t calcium 300", "guard t calcium 1h 5", "run t 1h"])
  tank.run(["test t calcium 200", "consumption t calcium 30", "bottle t lime 300ml"])
  tank.check_warnings([
    "held mineral=calcium result=200.000",
    "stale mineral=calcium",
    "off_target mineral=calcium",
    "limit mineral=calcium need_ml=150.000",
    "bottle mineral=calcium days_left=2",
    "stale mineral=magnesium",
    "consumption mineral=magnesium",
    "fresh days_left=0",
  ])
}

test "an estimate that's too large to count in thousandths is far from any level" {
  var tank = Script { reef: Reef(1_000_000) }
  tank.run(["additive t weak calcium 0.000001 1L 1L", "test t calcium 0"])
  tank.run(["additive t strong calcium 10000 1000000L 1000000L", "guard t calcium 366d 1"])
  for _ in 0..10 {
    tank.run(["bottle t strong 1000000L", "dose t strong 1000000L", "run t 1d"])
  }

  tank.run(["consumption t calcium 10000", "target t calcium 10000 weak", "test t calcium 1"])
  tank.check_warnings([
    "held mineral=calcium result=1.000",
    "off_target mineral=calcium",
    "limit mineral=calcium need_ml=100000000.000",
    "bottle mineral=calcium days_left=0",
    "overfull",
  ])
}

test "an overfull tank is a warning, and gets no automatic dose, even while it's drained" {
  var tank = dosed_tank_after(["test t alkalinity 8", "additive t kalk calcium 0.001 20L 100L"])
  tank.run(["dose t kalk 4L"])
  tank.check_warnings([])
  expect tank.send("dose t kalk 7L") == "ok"
  tank.check_warnings(["overfull"])

  tank.run(["drain t 20L", "run t 7h"])
  tank.check_warnings(["overfull"])
  expect not tank.send("history t").contains("source=auto")
  tank.run(["run t 3h"])
  expect tank.field("history t 2", "additive") == "soda"
}

test "the sensor's reading and what's owed may come to 102%, with or without a target" {
  var tank = tank_after(["evaporation t 0L", "drain t 10L", "run t 10m", "stock t fresh 0L"])
  tank.run(["sensor t stuck 194L"])
  tank.check_warnings(["fresh days_left=0"])
  tank.run(["sensor t stuck 194.000001L"])
  tank.check_warnings(["overfull", "fresh days_left=0"])
}

test "a target is a warning until its consumption is known, even if that's 0" {
  var tank = tank_after([soda, "target t alkalinity 8 soda"])
  if each(false, true) { tank.run(["guard t alkalinity 14d 1"]) }
  tank.check_warnings(["stale mineral=alkalinity", "consumption mineral=alkalinity"])
  tank.run(["test t alkalinity 8"])
  tank.check_warnings(["consumption mineral=alkalinity"])
  expect tank.send("run t 7d").ends_with("warnings=1")
  tank.run(["consumption t alkalinity 0"])
  tank.check_warnings([])
}

test "a consumption that's set late ends its warning, but only a test lowers the estimate" {
  var tank = tank_after([soda, "target t alkalinity 8 soda", "test t alkalinity 8", "run t 7d"])
  tank.run(["consumption t alkalinity 0.5"])
  tank.check_warnings([])
  expect tank.mineral_line(:alkalinity).contains("level=8.000 daily_use=0.500")
  expect tank.field("truth t", "alkalinity") == "4.500"
  tank.run(["test t alkalinity 4.5"])
  tank.check_warnings(["off_target mineral=alkalinity"])
}

// What a keeper may do before going away, with a perfect kit and a true consumption.
type Chore = enter_test | set_consumption | guard | wait(Hours) | alarm | reset | change_water
type Hours = Int where 1 <= it <= 72
type Chores = List<Chore> where it.size <= 8

test "a tank that's tested and left stays near its target, unless it shows a warning" (
  chores: Chores,
) {
  var tank = tank_after([soda, "target t alkalinity 8 soda"])
  for chore in chores {
    match chore {
      :enter_test => tank.test_water()
      :set_consumption => tank.run(["consumption t alkalinity 0.5"])
      :guard => tank.run(["guard t alkalinity 5d 1"])
      :wait(hours) => tank.run(["run t {hours}h"])
      :alarm => tank.run(["test t salinity 30", "run t 1m"])
      :reset => tank.look_and_reset()
      :change_water => tank.run(["change t 20L", "run t 1h"])
    }
  }

  // The top-off has time to finish, and the second test confirms one that's held.
  tank.look_and_reset()
  tank.run(["run t 8h"])
  for _ in 0..2 { tank.test_water() }

  for _ in 0..7 {
    if tank.send("run t 1d").contains("warnings=") { return }

    // An estimate may be 1 dKH off target unremarked, and is itself a little off.
    expect (tank.number("truth t", "alkalinity") - 8.0).abs() <= 1.1
  }
}
