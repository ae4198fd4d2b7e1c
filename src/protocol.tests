test "a volume is in liters or milliliters, and is never rounded" {
  expect parse_microliters(each("1.5L", "1.5l", "1500ml", "1500mL")) == 1_500_000
  expect parse_microliters("0.001ml") == 1
  expect parse_microliters(each("5", "L", "ml", "5gal", "0.0001ml", "1e30L")) fails :bad_volume
}

test "a tank holds 1 to 100,000 liters" {
  expect parse("new t 1L") == :create("t", 1_000_000)
  expect parse("  new  t  100000L ") == :create("t", 100_000_000_000)
  expect parse(each("new t 999ml", "new t 100001L", "new t -5L")) fails :range
}

test "a misused command is told apart from a line that isn't one" {
  expect parse(each("new", "new t", "drop t now", "help me")) fails :usage
  expect parse(each("", "NEW t 5L", "feed t")) fails :unknown
  expect parse([0xff]) fails :unknown
  expect parse(each("drop Tank", "drop é")) fails :bad_name
}
