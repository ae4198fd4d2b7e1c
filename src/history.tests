import ./script { lime, soda, tank_after }

test "the history lists the doses that were given, oldest first" {
  var tank = tank_after([soda, lime, "dose t soda 2.5ml", "run t 1h"])
  expect tank.send("dose t soda 1L") == "err limit"
  tank.run(["dose t lime 7ml"])

  first = "number=1 minute=0 additive=soda ml=2.500 source=manual"
  second = "number=2 minute=60 additive=lime ml=7.000 source=manual"
  expect tank.send("history t") == "ok lines=2\n{first}\n{second}"
  expect tank.send("history t 1") == "ok lines=1\n{second}"
  expect tank.send(each("history t 2", "history t 9223372036854775807")) == "ok lines=0"
}

test "the latest 10,000 doses are kept, and come 1,000 at a time" {
  var history = History()
  for at in 0..10_005 {
    history.record(Dose { at, additive: 0, volume: 1, source: :auto })
  }

  expect history.page_after(0).map(entry => entry.number) == List.filled_by(1_000, i => i + 6)
  expect history.page_after(10_003).map(entry => entry.number) == [10_004, 10_005]
  expect history.by_number.size() == 10_000
}

test "the history shows a dose to the microliter" {
  var tank = tank_after([soda, "dose t soda 12.345ml"])
  expect tank.field("history t", "ml") == "12.345"
}
