import decimal
import ./script { dosed_tank_after, lime, Script, tank_after }
import ./water { Mineral }

fn last_dose(edit tank: Script) -> Text {
  tank.send("history t").lines().last() else panic("no reply")
}

test "dosing pauses when the test is too old, and then catches up only at the pace" {
  var tank = dosed_tank_after(["test t alkalinity 8", "run t 1d", "guard t alkalinity 2d 1"])
  tank.run(["run t 1439m"])
  expect tank.mineral_line(:alkalinity).ends_with("pace=0.500 jump=1.000 minutes_left=1")
  tank.run(["run t 1m", "run t 3d"])
  expect last_dose(edit tank).starts_with("number=47 minute=2820 ")
  expect tank.send("dose t soda 1ml") == "ok"

  tank.run(["test t alkalinity 6.5", "run t 61m"])
  expect tank.field("history t 48", "lines") == "2"
  for (after, minute) in [(48, "7200"), (49, "7260")] {
    expect tank.field("history t {after}", "minute") == minute
    expect tank.field("history t {after}", "source") == "auto"
    expect tank.number("history t {after}", "ml").to_fixed(2) == "1.67"
  }
}

test "a guard's age runs from any test, even one that skipped consumption" {
  var tank = tank_after(["guard t alkalinity 1h 0.001"])
  expect tank.mineral_line(:alkalinity).ends_with("target=off jump=0.001 minutes_left=0")
  tank.run(["test t salinity 30", "run t 2h"])
  expect tank.send("test t alkalinity 8") == "ok consumption=skipped"
  tank.run(["run t 10m"])
  tank.look_and_reset()
  expect tank.mineral_field(:alkalinity, "minutes_left") == "50"
  tank.run(["run t 51m"])
  expect tank.mineral_field(:alkalinity, "minutes_left") == "0"
}

test "a longer age, or no guard, lets the dosing go on" {
  var tank = dosed_tank_after(["test t alkalinity 8", "guard t alkalinity 1h 1", "run t 1d"])
  expect tank.send("history t") == "ok lines=0"
  tank.run([each("guard t alkalinity 2d 1", "guard t alkalinity off"), "run t 1m"])
  expect last_dose(edit tank) == "number=1 minute=1440 additive=soda ml=1.666 source=auto"
}

test "a paused mineral holds up no other additive" {
  var tank = dosed_tank_after([lime, "react t soda lime", "mixing t 24h", "dose t lime 1ml"])
  tank.run(["test t alkalinity 7", "guard t alkalinity 5h 1"])
  tank.run(["test t calcium 400", "target t calcium 420 lime", "run t 1d"])

  // Soda is first in line until its test is five hours old, and then lime goes in every hour.
  expect tank.field("history t 1", "minute") == "300"
  expect tank.send("history t 1").count("additive=lime") == 19
  expect not tank.send("history t").contains("soda")
}

test "a test is held only if it's over the jump from the estimate, and isn't the first" {
  var tank = dosed_tank_after(["guard t alkalinity 7d 1"])
  expect tank.send("test t alkalinity 8.3") == "ok"
  expect tank.send("test t alkalinity 7.3") == "ok"
  expect tank.send("test t alkalinity 6.299") == "ok result=held"
  expect tank.mineral_field(:alkalinity, "level") == "7.300"
}

test "a low result that's held changes nothing, and is a warning even with no target" {
  var tank = dosed_tank_after(["guard t alkalinity 14d 1", "test t alkalinity 8", "run t 3d"])
  expect tank.send("test t alkalinity 5.3") == "ok result=held"
  expect tank.mineral_line(:alkalinity).contains("level=7.979 daily_use=0.500")
  expect tank.mineral_field(:alkalinity, "minutes_left") == "15840"
  tank.check_warnings(["held mineral=alkalinity result=5.300"])

  // The dosing goes on.
  tank.run(["run t 7d"])
  expect tank.field("truth t", "alkalinity") == "7.980"
  tank.run(["target t alkalinity off"])
  tank.check_warnings(["held mineral=alkalinity result=5.300"])
}

test "a high result pauses the dosing, and is believed when the next test agrees with it" {
  var tank = dosed_tank_after(["guard t alkalinity 7d 1", "test t alkalinity 8"])
  tank.run(["uptake t alkalinity 0", "run t 3d"])
  expect tank.send("test t alkalinity 9.5") == "ok result=held"
  tank.run(["run t 1d"])
  expect last_dose(edit tank).starts_with("number=71 minute=4260 ")

  expect tank.send("test t alkalinity 12") == "ok result=held"
  tank.run(["guard t alkalinity 7d 1"])
  tank.check_warnings(["held mineral=alkalinity result=12.000"])
  expect tank.send("test t alkalinity 9.5") == "ok result=held"
  expect tank.send("test t alkalinity 9.5") == "ok"
  expect tank.mineral_line(:alkalinity).contains("level=9.500 daily_use=0.000")
  expect tank.mineral_field(:alkalinity, "minutes_left") == "10080"
  tank.check_warnings(["off_target mineral=alkalinity"])
}

test "a result is held during an alarm too, and outlasts the reset but not its guard" {
  var tank = dosed_tank_after(["guard t alkalinity 7d 1", "test t alkalinity 8"])
  tank.run(["stock t fresh 0L"])
  expect tank.field("run t 3h", "alarm") == "no_fresh_water"
  expect tank.send("test t alkalinity 10") == "ok result=held"
  tank.run(["stock t fresh 50L", "reset t"])
  for limits in ["59m 1", "7d 0"] {
    expect tank.send("guard t alkalinity {limits}") == "err range"
  }

  tank.check_warnings(["held mineral=alkalinity result=10.000"])
  tank.run(["guard t alkalinity off"])
  tank.check_warnings([])
  expect tank.mineral_line(:alkalinity)
    == "mineral=alkalinity level=7.979 daily_use=0.500 target=8.000 additive=soda pace=0.500"
  tank.run(["guard t alkalinity 7d 1"])
  expect tank.send("test t alkalinity 10") == "ok result=held"
}

test "a result stays high or low as it was when entered, wherever the estimate goes" {
  var high = dosed_tank_after(["guard t alkalinity 14d 1", "test t alkalinity 8"])
  high.run(["test t alkalinity 9.1", "dose t soda 80ml", "run t 7d"])
  expect not high.send("history t").contains("auto")

  var low = dosed_tank_after(["guard t alkalinity 14d 1", "test t alkalinity 8"])
  low.run([
    "test t alkalinity 6.9",
    "bottle t soda 0ml",
    "run t 4d",
    "bottle t soda 1L",
    "run t 1h",
  ])
  expect low.field("history t", "source") == "auto"
}

test "a low result that's held in place of a high one doesn't end the pause" {
  var tank = tank_after(["additive t soda alkalinity 0.5 100ml 2L", "target t alkalinity 8 soda"])
  tank.run(["consumption t alkalinity 0.5", "guard t alkalinity 7d 1", "test t alkalinity 8"])
  for level in [10, 1] {
    expect tank.send("test t alkalinity {level}") == "ok result=held"
  }

  tank.run(["run t 1d"])
  expect tank.send("history t") == "ok lines=0"
  expect tank.send("warnings t") == "ok lines=1\nwarning=held mineral=alkalinity result=1.000"

  expect tank.send("test t alkalinity 7.5") == "ok"
  tank.run(["run t 1m"])
  expect tank.send("history t")
    == "ok lines=1\nnumber=1 minute=1440 additive=soda ml=0.166 source=auto"
}

test "that pause outlasts more held results and a new guard, and leaves no trace once it ends" {
  var tank = dosed_tank_after(["guard t alkalinity 7d 1", "test t alkalinity 8"])
  for level in [10, 1, 10, 1, 4] {
    expect tank.send("test t alkalinity {level}") == "ok result=held"
  }

  tank.run(["guard t alkalinity 14d 1", "run t 1d"])
  expect tank.send("history t") == "ok lines=0"

  expect tank.send(each("test t alkalinity 4", "guard t alkalinity off")) == "ok"
  tank.run(["guard t alkalinity 14d 1"])
  expect tank.send("test t alkalinity 1") == "ok result=held"
  tank.run(["run t 1m"])
  expect last_dose(edit tank).starts_with("number=1 minute=1440 ")
}

test "a wider jump doesn't accept a held result, but the next test is compared by it" {
  var tank = tank_after(["guard t alkalinity 7d 1", "test t alkalinity 8"])
  expect tank.send("test t alkalinity 10") == "ok result=held"
  tank.run(["guard t alkalinity 7d 3"])
  expect tank.mineral_field(:alkalinity, "level") == "8.000"
  tank.check_warnings(["held mineral=alkalinity result=10.000"])

  expect tank.send("test t alkalinity 12.5") == "ok"
  expect tank.mineral_field(:alkalinity, "level") == "12.500"
  tank.check_warnings([])
}

test "a held result corrects no typo, and doesn't stop the next test from doing so" {
  var tank = tank_after(["guard t alkalinity 7d 2", "test t alkalinity 8", "run t 2d"])
  tank.run(["test t alkalinity 6.1", "test t salinity 30"])
  expect tank.send("test t alkalinity 70") == "ok result=held"
  expect tank.mineral_field(:alkalinity, "daily_use") == "0.950"
  expect tank.send("test t alkalinity 7") == "ok consumption=skipped"
  expect tank.mineral_field(:alkalinity, "daily_use") == "unknown"
}

// ## Against an unguarded twin
//
// The twin gets only the tests that the rules accept, and its additive's limit is 0 in the minutes
// that they pause. So it shows what dosing as usual would be, with no trace of a held result.

type Pick = Int where 0 <= it <= 1       // alkalinity or calcium
type Quarters = Int where -9 <= it <= 9  // from the estimate, in quarters of a dKH or a ppm
type Hours = Int where 1 <= it <= 72
type Wait = Int where 0 <= it <= 2 * day

type Step =
  | wait(Wait)
  | enter(Pick, Quarters)
  | guard(Pick, Hours, Quarters)
  | unguard(Pick)
  | set_consumption(Pick)
  | dose(Pick)
  | alarm
  | reset

type Steps = List<Step> where it.size <= 30

// One mineral's guard, from the rules alone. Levels are in thousandths.
data Model {
  mineral: Mineral,
  additive: Text,
  limits: (Int, Int)? = none,  // the age and the jump
  tested_at: Int? = none,
  held: Int? = none,
  awaits_test: Bool = false,  // A high result was held, and no test has been accepted since.
}

fn Model.accepts(edit self, estimate: Int?, level: Int, now: Int) -> Bool {
  if @limits is some((_, jump)) and estimate is some(expected) and (level - expected).abs() > jump {
    if not (@held is some(earlier) and (level - earlier).abs() <= jump) {
      @held = level
      if level > expected { @awaits_test = true }
      return false
    }
  }

  @held = none
  @awaits_test = false
  @tested_at = now
  true
}

// The first minute in which the mineral is paused, if nothing else is sent.
fn Model.paused_from(self) -> Int {
  (age, _) = @limits else return Int.max_value()
  tested_at = @tested_at else return 0
  if @awaits_test { 0 } else { tested_at + age }
}

data Twins { guarded: Script, plain: Script, models: List<Model>, now: Int = 0 }

fn Twins.send_both(edit self, line: Str) { expect @guarded.send(line) == @plain.send(line) }

fn Twins.wait(edit self, minutes: Int) {
  end = @now + minutes
  @guarded.run(["run t {minutes}m"])
  while @now < end {
    var next = end
    for model in @models {
      is_paused = model.paused_from() <= @now
      @plain.run(["limit t {model.additive} {if is_paused { 0 } else { 100 }}ml"])
      if not is_paused { next = min(next, model.paused_from()) }
    }

    @plain.run(["run t {next - @now}m"])
    @now = next
  }

  for model in @models { @plain.run(["limit t {model.additive} 100ml"]) }
}

fn Twins.enter(edit self, pick: Pick, quarters: Quarters) {
  estimate = decimal.read(@plain.mineral_field(@models[pick].mineral, "level"), 3)
  level = max((estimate else [7_000, 410_000][pick]) + 250 * quarters, 0)
  line = "test t {@models[pick].mineral.name} {decimal.text(level, 3)}"
  if @models[pick].accepts(estimate, level, @now) {
    @send_both(line)
  } else {
    expect @guarded.send(line) == "ok result=held"
  }
}

fn Twins.take_step(edit self, step: Step) {
  match step {
    :wait(minutes) => @wait(minutes)
    :enter(pick, quarters) => @enter(pick, quarters)
    :guard(pick, hours, quarters) => {
      jump = max(250 * (quarters.abs() / 2), 1)
      @guarded.run(["guard t {@models[pick].mineral.name} {hours}h {decimal.text(jump, 3)}"])
      @models[pick].limits = (60 * hours, jump)
    }
    :unguard(pick) => {
      @guarded.run(["guard t {@models[pick].mineral.name} off"])
      @models[pick].limits = none
      @models[pick].held = none
      @models[pick].awaits_test = false
    }
    :set_consumption(pick) => @send_both("consumption t {@models[pick].mineral.name} 0.7")
    :dose(pick) => @send_both("dose t {@models[pick].additive} 30ml")
    :alarm => @send_both("test t salinity 30")
    :reset => @send_both("reset t {@plain.field("truth t", "water_l")}L")
  }
}

fn Twins.check(edit self) {
  for query in ["history t", "truth t"] { @send_both(query) }
  expect @guarded.send("status t").cut_text(" warnings=").0
    == @plain.send("status t").cut_text(" warnings=").0

  warnings = @guarded.send("warnings t")
  for model in @models {
    var line = @plain.mineral_line(model.mineral)
    var is_stale = model.tested_at is none
    if model.limits is some((age, jump)) {
      left = model.tested_at.map(at => max(at + age - @now, 0)) else 0
      line.add(" jump={decimal.text(jump, 3)} minutes_left={left}")
      is_stale = left == 0
    }

    expect @guarded.mineral_line(model.mineral) == line
    expect warnings.contains("stale mineral={model.mineral.name}") == is_stale
    if model.held is some(level) {
      expect warnings.contains("held mineral={model.mineral.name} result={decimal.text(level, 3)}")
    } else {
      expect not warnings.contains("held mineral={model.mineral.name}")
    }
  }
}

test "a guard only holds results and pauses doses, whatever is sent" (steps: Steps) {
  tank = dosed_tank_after([lime, "react t soda lime", "mixing t 90m", "target t calcium 430 lime"])
  models: List<Model> = [
    Model { mineral: :alkalinity, additive: "soda" },
    Model { mineral: :calcium, additive: "lime" },
  ]
  var twins = Twins { guarded: tank, plain: tank, models }
  if each(true, false) {
    for step in [Step.guard(0, 60, 8), :guard(1, 30, 4), :enter(0, 0), :enter(1, 0)] {
      twins.take_step(step)
    }
  }

  for step in steps {
    twins.take_step(step)
    twins.check()
  }
}
