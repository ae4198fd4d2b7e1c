test "a volume is in liters or milliliters, and is never rounded" {
  expect parse_microliters(each("1.5L", "1.5l", "1500ml", "1500mL")) == 1_500_000
  expect parse_microliters("0.001ml") == 1
  expect parse_microliters(each("5", "L", "ml", "5gal", "0.0001ml", "1e30L")) fails :bad_volume
}

test "a tank holds 1 to 100,000 liters" {
  expect parse("new t 1L") == :create("t", 1_000_000)
  expect parse("  new  t  100000L ") == :create("t", 100_000_000_000)
  expect parse(each("new t 999ml", "new t 100001L", "new t -5L")) fails :range
}

test "a misused command is told apart from a line that isn't one" {
  expect parse(
    each("new", "new t", "drop t now", "remove t", "remove t a b", "help me")
  ) fails :usage
  expect parse(each("", "NEW t 5L", "feed t")) fails :unknown
  expect parse([0xff]) fails :unknown
  expect parse(each("drop Tank", "drop é")) fails :bad_name
}

test "a run is in minutes, hours or days, and lasts a year at most" {
  expect parse(each("run t 2880m", "run t 48h", "run t 2d")) == :command("t", :run(2_880))
  expect parse(each("run t 5", "run t -1d", "run t 1.5h", "run t d")) fails :bad_time
  expect parse(each("run t 367d", "run t 9223372036854775807d")) fails :range
}

test "a level is a finite number that isn't negative" {
  expect parse_level("8.25") == 8.25
  expect parse_level(each("nan", "inf", "8,25")) fails :bad_number
  expect parse_level(each("-1", "10001")) fails :range
}

// The proofs start from a Command, so each of these numbers has to get there as it was sent.
test "the settings that the rules depend on are read exactly" {
  expect parse("expect t 1.001L 2.002L")
    == :command("t", :expect_evaporation(Evaporation { least: 1_001_000, most: 2_002_000 }))
  expect parse("limit t a 3.003ml") == :command("t", :set_limit("a", 3_003))
  expect parse("dose t a 4.004ml") == :command("t", :dose("a", 4_004))
  expect parse("reset t 199.000001L") == :command("t", :reset_alarm(199_000_001))
  expect parse("reset t") == :command("t", :reset_alarm(none))
  expect parse("react t a b") == :command("t", :mark_reacting("a", "b"))
  expect parse("remove t a") == :command("t", :remove_additive("a"))
  expect parse("mixing t 47m") == :command("t", :set_mixing_time(47))
  expect parse("change t 5.005ml") == :command("t", :change_water(5_005, 5_005))
  expect parse("drain t 6.006ml") == :command("t", :change_water(6_006, 0))
  expect parse("fill t 7.007ml") == :command("t", :change_water(0, 7_007))

  additive = Additive {
    name: "a",
    mineral: :calcium,
    strength: 1e-6,
    daily_limit: 8_008,
    stock: 9_009,
  }

  expect parse("additive t a calcium 0.000001 8.008ml 9.009ml")
    == :command("t", :add_additive(additive))
  expect parse("additive t a calcium 0 1ml 1ml") fails :range
}

test "a guard's age is an hour to a year, and its jump is at least 0.001" {
  expect parse("guard t calcium 1h 0.001") == :command("t", :set_guard(:calcium, 60, 0.001))
  expect parse("guard t calcium 366d 25") == :command("t", :set_guard(:calcium, 527_040, 25.0))
  expect parse("guard t calcium off") == :command("t", :clear_guard(:calcium))
  expect parse("guard t calcium {each("59m 1", "527041m 1", "7d 0", "7d 0.000999")}") fails :range
  expect parse("guard t calcium 7d") fails :usage
  expect parse("guard t salinity 7d 1") fails :bad_mineral
}
