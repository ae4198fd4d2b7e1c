// Helpers that drive one tank by the protocol's lines, as a keeper's script would.
import decimal
import ./commands
import ./protocol
import ./reef { Reef }
import ./units { liter }
import ./water { Mineral }

pub const soda = "additive t soda alkalinity 0.05 100ml 5L"
pub const lime = "additive t lime calcium 0.4 100ml 5L"
pub const mag = "additive t mag magnesium 0.5 500ml 10L"

pub data Script { reef: Reef }

// Makes a tank of 200 liters, and sends it these lines.
pub fn tank_after(lines: [Str]) -> Script {
  var tank = Script { reef: Reef(200 * liter) }
  tank.run(lines)
  tank
}

// As `tank_after`, for a tank that's to be held at 8 dKH, and is known to use 0.5 a day.
pub fn dosed_tank_after(lines: [Str]) -> Script {
  var tank = tank_after(["additive t soda alkalinity 0.05 100ml 2L", "target t alkalinity 8 soda"])
  tank.run(["consumption t alkalinity 0.5"])
  tank.run(lines)
  tank
}

// As `tank_after`, for a tank that loses no water, and whose controller expects none to go.
pub fn sealed_tank_after(lines: [Str]) -> Script {
  var tank = tank_after(["evaporation t 0L", "expect t 0L 0L"])
  tank.run(lines)
  tank
}

// Sends lines that all have to be accepted.
pub fn Script.run(edit self, lines: [Str]) {
  for line in lines { expect @send(line).starts_with("ok") }
}

// Returns the reply, without a refusal's message.
pub fn Script.send(edit self, line: Str) -> Text {
  @respond(line) catch refusal { "err {refusal.name}" }
}

fn Script.respond(edit self, line: Str) -> Text {
  match protocol.parse(line) {
    :query(_, query) => commands.answer(@reef, query)
    :command(_, command) => commands.run(edit @reef, command)
    else => panic("that line isn't for one tank")
  }
}

// Returns the value of the first key=value that has this key.
pub fn value_of(reply: Str, key: Str) -> Text {
  word =
    reply.words().first_where(word => word.starts_with("{key}=")) else panic("no {key} in {reply}")
  word.trim_prefix("{key}=")
}

pub fn Script.field(edit self, line: Str, key: Str) -> Text { value_of(@send(line), key) }

pub fn Script.number(edit self, line: Str, key: Str) -> F64 { number_in(@send(line), key) }

fn number_in(reply: Str, key: Str) -> F64 {
  value_of(reply, key).to_float() else panic("{key} isn't a number")
}

// That mineral's line of `minerals`.
pub fn Script.mineral_line(edit self, mineral: Mineral) -> Text {
  @send("minerals t").lines()[Int(mineral) + 1]
}

pub fn Script.mineral_field(edit self, mineral: Mineral, key: Str) -> Text {
  value_of(@mineral_line(mineral), key)
}

pub fn Script.mineral_number(edit self, mineral: Mineral, key: Str) -> F64 {
  number_in(@mineral_line(mineral), key)
}

// One line of the history.
pub data SeenDose { minute: Int, additive: Text, microliters: Int }

// The doses that `history` lists after that number.
pub fn Script.doses_after(edit self, number: Int) -> List<SeenDose> {
  @send("history t {number}").lines()[1..].map(line => SeenDose {
    minute: value_of(line, "minute").to_int() else panic("no minute"),
    additive: value_of(line, "additive"),
    microliters: decimal.read(value_of(line, "ml"), 3) else panic("no volume"),
  })
}

// Expects just these warnings, and their count in the status. Each is given without its "warning=".
pub fn Script.check_warnings(edit self, lines: [Str]) {
  listed = lines.map(line => "\nwarning={line}").join("")
  expect @send("warnings t") == "ok lines={lines.size}{listed}"
  for reply in [@send("status t"), @send("run t 0m")] {
    if lines.is_empty() {
      expect not reply.contains("warnings")
    } else {
      expect reply.ends_with(" warnings={lines.size}")
    }
  }
}

// Resets the alarm with the tank's true volume, as a keeper would after looking at the water line.
pub fn Script.look_and_reset(edit self) { @run(["reset t {@field("truth t", "water_l")}L"]) }

// Enters the true level of each mineral, as a perfect test kit would find it.
pub fn Script.test_water(edit self) {
  for mineral in Mineral.all {
    level = @field("truth t", mineral.name)
    @run(["test t {mineral.name} {level}"])
  }
}
