import ./script { lime, mag, Script, SeenDose, soda, tank_after, value_of }

test "a dose goes from its bottle into the water" {
  var tank = tank_after([soda, "dose t soda 20ml"])
  expect tank.send("truth t").starts_with("ok water_l=200.020 salinity=34.997 alkalinity=8.499")
  expect tank.send("additives t").contains("limit_ml=100.000 allowed_ml=80.000 stock_ml=4980.000")
}

test "the limit can be reached exactly, and each additive has its own" {
  var tank = tank_after([soda, lime, "dose t soda 60ml"])
  expect tank.send("dose t soda 40.001ml") == "err limit"
  tank.run(["dose t soda 40ml", "dose t lime 100ml"])
  expect tank.send("dose t soda 0.001ml") == "err limit"
}

test "a dose counts for 24 hours, and midnight doesn't renew the limit" {
  var tank = tank_after([soda, "run t 23h", "dose t soda 100ml", "run t 1439m"])
  expect tank.send("dose t soda 1ml") == "err limit"
  tank.run(["run t 1m", "dose t soda 100ml"])
}

test "a new limit or a new bottle doesn't forget the day's doses" {
  var tank = tank_after([soda, "dose t soda 60ml", "limit t soda 50ml", "bottle t soda 1L"])
  expect tank.field("additives t", "allowed_ml") == "0.000"
  expect tank.send(soda) == "err exists"
  tank.run(["limit t soda 70ml"])
  expect tank.field("additives t", "allowed_ml") == "10.000"
}

test "a dose needs an additive, a volume and enough in the bottle" {
  var tank = tank_after([soda, "bottle t soda 5ml"])
  expect tank.send("dose t lime 1ml") == "err no_additive"
  expect tank.send("dose t soda 0ml") == "err range"
  expect tank.send("dose t soda 6ml") == "err empty"
}

test "the books count a large dose as water" {
  var tank = tank_after(["additive t kalk calcium 0.008 5L 20L", "dose t kalk 3L"])
  expect tank.send("run t 1d")
    .contains("alarm=none sensor_l=200.000 top_off=idle topped_off_l=0.000")
}

test "a tank has room for 16 additives, and 1,000 manual doses a day" {
  var tank = tank_after([soda])
  for i in 1..16 { tank.run(["additive t a{i} calcium 1 1ml 1ml"]) }
  expect tank.send(lime) == "err quota"

  for _ in 0..1_000 { tank.run(["dose t soda 0.001ml"]) }
  expect tank.send("dose t soda 0.001ml") == "err quota"
  tank.run(["run t 1d", "dose t soda 0.001ml"])
}

test "additives that react wait for the mixing time, in either order" {
  (first, second) = each(("soda", "lime"), ("lime", "soda"))
  var tank = tank_after([soda, lime, "react t soda lime", "dose t {first} 1ml"])
  expect tank.send("dose t {second} 1ml") == "err mixing"
  tank.run(["run t 29m"])
  expect tank.send("dose t {second} 1ml") == "err mixing"
  tank.run(["run t 1m", "dose t {second} 1ml"])
}

test "the wait runs from the latest dose, and holds up no other additive" {
  var tank = tank_after([soda, lime, mag, "react t soda lime"])
  tank.run(["dose t lime 1ml", "run t 20m", "dose t lime 1ml", "run t 5m", "dose t mag 1ml"])
  expect tank.field("additives t", "wait_minutes") == "25"
}

test "a new reaction or a longer mixing time covers the doses already given" {
  var tank = tank_after([soda, lime, "dose t lime 1ml", "run t 23h", "dose t soda 1ml"])
  tank.run(["react t lime soda", "mixing t 24h"])
  expect tank.send("dose t soda 1ml") == "err mixing"
  expect tank.field("additives t", "wait_minutes") == "60"
}

test "a reaction takes two additives, and mixing takes a minute to a day" {
  var tank = tank_after([soda])
  expect tank.send("react t soda soda") == "err same"
  expect tank.send("react t soda lime") == "err no_additive"
  expect tank.send(each("mixing t 0m", "mixing t 1441m")) == "err range"
}

// ## Removing an additive

fn shelf_after(lines: [Str]) -> Script {
  var tank = tank_after([
    "additive t soda alkalinity 0.5 100ml 2L",
    "additive t lime calcium 0.4 60ml 1L",
    mag,
    "limit t mag 50ml",
  ])
  tank.run(lines)
  tank
}

fn listed_names(edit tank: Script) -> List<Text> {
  tank.send("additives t").lines()[1..].map(line => value_of(line, "name"))
}

test "a removed additive is unknown, and the others are listed as before" {
  var tank = shelf_after([])
  before = tank.send("additives t")
  expect tank.send("remove t soda") == "ok"
  expect tank.send("additives t") == "ok lines=2\n{before.lines()[2..].join("\n")}"

  line = each(
    "dose t soda 1ml",
    "limit t soda 1ml",
    "bottle t soda 1L",
    "react t soda lime",
    "react t lime soda",
    "target t alkalinity 8 soda",
    "remove t soda",
  )
  expect tank.send(line) == "err no_additive"
}

test "a name that's added again is listed last, and has its new label" {
  var tank = shelf_after(["remove t soda", "additive t soda alkalinity 0.05 80ml 1L"])
  expect listed_names(edit tank) == ["lime", "mag", "soda"]
  expect tank.send("additives t")
    .ends_with("limit_ml=80.000 allowed_ml=80.000 stock_ml=1000.000 wait_minutes=0")
  tank.run(["dose t soda 20ml"])
  expect tank.field("truth t", "alkalinity") == "8.499"
}

test "a removed additive's doses stay in the history, the water and the estimates" {
  var tank = shelf_after(["test t alkalinity 8", "dose t soda 2ml", "run t 2d", "dose t lime 5ml"])
  queries = ["truth t", "minerals t", "history t"]
  before = queries.map(query => tank.send(query))
  tank.run(["remove t soda"])
  expect queries.map(query => tank.send(query)) == before

  tank.run(["additive t soda magnesium 1 10ml 1L", "dose t soda 3ml"])
  expect tank.field("truth t", "alkalinity") == "7.507"
  expect tank.field("truth t", "magnesium") == "1352.185"
  expect tank.send("history t") == """
    ok lines=3
    number=1 minute=0 additive=soda ml=2.000 source=manual
    number=2 minute=2880 additive=lime ml=5.000 source=manual
    number=3 minute=2880 additive=soda ml=3.000 source=manual
    """
}

test "an additive can't be removed while a target uses it" {
  var tank = shelf_after(["target t calcium 430 lime"])
  expect tank.send("remove t lime") == "err in_use"
  expect listed_names(edit tank) == ["soda", "lime", "mag"]
  tank.run(["target t calcium off"])
  expect tank.send("remove t lime") == "ok"
}

test "the other additives keep their targets and reactions" {
  var tank = shelf_after(["react t lime mag", "test t calcium 420", "target t calcium 430 lime"])
  tank.run(["remove t soda", "run t 61m"])
  expect tank.send("history t")
    == "ok lines=1\nnumber=1 minute=60 additive=lime ml=2.083 source=auto"
  expect tank.send("dose t mag 1ml") == "err mixing"
}

test "removing an additive frees one place" {
  var tank = shelf_after([])
  for i in 1..=13 { tank.run(["additive t a{i} calcium 1 1ml 1ml"]) }
  expect tank.send("additive t a14 calcium 1 1ml 1ml") == "err quota"
  tank.run(["remove t a5", "additive t a14 calcium 1 1ml 1ml"])
  expect tank.send("additive t {each("a15", "a5")} calcium 1 1ml 1ml") == "err quota"
}

test "a removed additive's last dose still has to mix" {
  var tank = shelf_after(["react t soda lime", "test t calcium 420", "target t calcium 430 lime"])
  tank.run(["run t 50m", "dose t soda 1ml", "remove t soda"])
  expect tank.field("additives t", "wait_minutes") == "30"
  expect tank.send("dose t lime 1ml") == "err mixing"
  tank.run(["run t 31m"])
  expect tank.field("history t 1", "minute") == "80"
}

test "adding a name again doesn't renew its limit" {
  var tank = shelf_after(["dose t soda 60ml", "remove t soda"])
  tank.run(["additive t soda {each("alkalinity", "calcium")} 0.05 80ml 1L", "run t 1439m"])
  expect tank.send("dose t soda 20.001ml") == "err limit"
  tank.run(["dose t soda 20ml", "run t 1m", "dose t soda 60ml"])
}

test "a name that's added again reacts as it did, however long it was away" {
  (first, second) = each(("soda", "lime"), ("lime", "soda"))
  var tank = shelf_after(["react t soda lime", "remove t soda", "run t {each("0m", "30d")}", soda])
  tank.run(["dose t {first} 1ml"])
  expect tank.send("dose t {second} 1ml") == "err mixing"
}

test "another name gets nothing from the additive whose place it takes" {
  var tank = shelf_after(["react t mag lime", "dose t mag 50ml", "remove t mag"])
  tank.run(["additive t epsom magnesium 0.5 50ml 1L", "run t 30m"])
  tank.run(["dose t epsom 50ml", "dose t lime 1ml"])
  expect tank.field("history t", "additive") == "mag"
}

test "removing an additive doesn't renew the quota of manual doses" {
  var tank = shelf_after([])
  for _ in 0..1_000 { tank.run(["dose t soda 0.001ml"]) }
  tank.run(["remove t soda"])
  expect tank.send("dose t lime 1ml") == "err quota"
}

// ## Against a plain shelf
//
// The model knows additives only by name, as a keeper does. All of them supply calcium.

type Product = a | b | c
type Milliliters = Int where 1 <= it <= 12
type Wait = Int where 0 <= it <= day

type Step =
  | add(Product, limit: Milliliters)
  | remove(Product)
  | react(Product, Product)
  | dose(Product, Milliliters)
  | target(Product)
  | clear_target
  | wait(Wait)

type Steps = List<Step> where it.size <= 40

data Model {
  limits: Map<Product, Int> = Map(),  // the shelf, in the order of adding
  reacting: List<(Text, Text)> = [],
  target: Product? = none,
  doses: List<SeenDose> = [],
  now: Int = 0,
}

fn Model.reply_to(self, dose: SeenDose) -> Text {
  product = Product.from_name(dose.additive) else panic("no product")
  limit = @limits.get(product) else return "err no_additive"
  today =
    @doses.filter(seen => seen.additive == dose.additive and dose.minute - seen.minute < 1_440)
  if today.sum(seen => seen.microliters) + dose.microliters > limit { return "err limit" }

  is_mixing = @doses.any(
    seen => @reacting.has((seen.additive, dose.additive)) and dose.minute - seen.minute < 30
  )
  if is_mixing { "err mixing" } else { "ok" }
}

// Returns the step's line, and how its reply has to begin.
fn Model.take_step(edit self, step: Step) -> (Text, Text) {
  match step {
    :add(product, limit) => {
      line = "additive t {product.name} calcium 0.4 {limit}ml 1000L"
      if @limits.has(product) { return (line, "err exists") }
      @limits[product] = limit * 1_000
      (line, "ok")
    }
    :remove(product) => {
      line = "remove t {product.name}"
      if not @limits.has(product) { return (line, "err no_additive") }
      if @target == product { return (line, "err in_use") }
      @limits = @limits.filter((other, _) => other != product)
      (line, "ok")
    }
    :react(first, second) => {
      line = "react t {first.name} {second.name}"
      if not (@limits.has(first) and @limits.has(second)) { return (line, "err no_additive") }
      if first == second { return (line, "err same") }
      @reacting.append([(first.name, second.name), (second.name, first.name)])
      (line, "ok")
    }
    :dose(product, ml) => (
      "dose t {product.name} {ml}ml",
      @reply_to(SeenDose { minute: @now, additive: product.name, microliters: ml * 1_000 }),
    )
    :target(product) => {
      line = "target t calcium 500 {product.name}"
      if not @limits.has(product) { return (line, "err no_additive") }
      @target = product
      (line, "ok")
    }
    :clear_target => {
      @target = none
      ("target t calcium off", "ok")
    }
    :wait(minutes) => {
      @now += minutes
      ("run t {minutes}m", "ok")
    }
  }
}

// The old doses are listed as they were, and each new one, manual or automatic, was allowed.
fn Model.check_history(edit self, doses: [SeenDose]) {
  expect doses.first_items(@doses.size) == @doses

  for dose in doses[@doses.size..] {
    expect @reply_to(dose) == "ok"
    @doses.push(dose)
  }
}

test "additives come and go as on a plain shelf, whatever is sent" (steps: Steps) {
  var tank = tank_after(["test t calcium 420"]), model = Model {}
  start: List<Step> = [:add(:a, 12), :add(:b, 12), :react(:a, :b), :dose(:a, 6), :target(:b)]
  for step in start.first_items(each(0, 4, 5)) + steps {
    (line, reply) = model.take_step(step)
    expect tank.send(line).starts_with(reply)
    expect listed_names(edit tank) == model.limits.map((product, _) => "{product.name}")
    model.check_history(tank.doses_after(0))
  }
}
