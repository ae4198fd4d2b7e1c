// Sends a careless script's commands, and checks the rules from the replies alone.
import random
import ./script { lime, Script, SeenDose, soda, tank_after, value_of }

// What a keeper would know from the commands that were accepted, and from the history.
data Notebook {
  limits: Map<Text, Int> = Map.of_pairs([("soda", 100_000), ("lime", 100_000)]),
  mixing: Int = 30,
  doses: List<SeenDose> = [],
}

fn Notebook.check_new_doses(edit self, edit tank: Script) {
  for dose in tank.doses_after(@doses.size) {
    @doses.push(dose)

    var total = 0
    for seen in @doses {
      age = dose.minute - seen.minute
      if seen.additive != dose.additive { expect age >= @mixing }
      if seen.additive == dose.additive and age < 1_440 { total += seen.microliters }
    }

    expect total <= (@limits.get(dose.additive) else panic("no such additive"))
  }
}

fn Notebook.next_line(edit self, edit rng: random.Rng, reading: Str) -> Text {
  (additive, mineral) = [("soda", "alkalinity"), ("lime", "calcium")][rng.below(2)]
  n = 1 + rng.below(120)
  match rng.below(20) {
    0 => {
      @limits[additive] = n * 1_000
      "limit t {additive} {n}ml"
    }
    1 => {
      @mixing = n
      "mixing t {n}m"
    }
    2 | 3 | 4 => "dose t {additive} {n / 3}.5ml"
    5 => "bottle t {additive} {5 * n}ml"
    6 => "target t {mineral} {8 * n} {additive} {n / 10}"
    7 => "test t {mineral} {n}"
    8 => "test t salinity {34 + n % 3}"
    9 => "change t {n}L"
    10 => "{["drain", "fill"][n % 2]} t 10L"
    11 => "stock t {["fresh", "saltwater"][n % 2]} {n / 2}L"
    12 => if n % 2 == 0 { "sensor t stuck {140 + n}L" } else { "sensor t drift {n / 10 - 6}L" }
    13 => "sensor t honest"
    14 => "reset t"
    15 => "reset t {if n % 2 == 0 { reading } else { "{140 + n}" }}L"
    16 | 17 => "run t {n}m"
    else => "run t {12 * n}m"
  }
}

test "no script can break the rules" (seed: u64) {
  var rng = random.new(seed), notebook = Notebook {}
  var tank = tank_after([soda, lime, "react t soda lime"])
  tank.test_water()
  tank.run(["target t alkalinity 12 soda", "target t calcium 500 lime"])

  for _ in 0..50 {
    before = tank.send("status t")
    line = notebook.next_line(edit rng, value_of(before, "sensor_l"))
    reply = tank.send(line)
    after = tank.send("status t")
    notebook.check_new_doses(edit tank)

    had_alarm = value_of(before, "alarm") != "none"
    if had_alarm and not (line.starts_with("reset t") and reply == "ok") {
      expect value_of(after, "alarm") == value_of(before, "alarm")
    }

    if had_alarm or value_of(after, "owed_ml") != "0.000" {
      expect value_of(after, "topped_off_l") == value_of(before, "topped_off_l")
    }
  }
}

test "extreme settings still give numbers" {
  var tank = Script { reef: Reef(each(1_000_000, 100_000_000_000)) }
  tank.run([
    "additive t a calcium {each("0.000001", "10000")} 1000000L 1000000L",
    "uptake t calcium 10000",
    "test t calcium 10000",
    "run t 5d",
    "test t calcium 2500",
    "evaporation t {each("0L", "1000000L")}",
    "run t 12h",
    "test t calcium 0",
    "target t calcium 10000 a 10000",
    "dose t a 900000L",
    "sensor t stuck 0L",
    "change t 0.5L",
    "run t 3d",
    "test t salinity 0",
  ])
  for level in ["salinity", "calcium"] { expect 0.0 <= tank.number("truth t", level) < 1e15 }
  for key in ["level", "daily_use"] { expect 0.0 <= tank.mineral_number(:calcium, key) < 1e18 }
}
