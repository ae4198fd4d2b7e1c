// Parses a line into a request. README.md says what each one does.
import decimal
import ./books { Evaporation }
import ./doser { Additive, MixingTime, Strength }
import ./guard { Age, Jump }
import ./refusal { Refusal }
import ./sensor { Drift, Fault }
import ./units { day, hour, Level, Name, TankSize, Volume }
import ./water { Mineral }

// Other clients wait while a tank runs, so a longer run takes several requests.
pub type RunTime = Int where 0 <= it <= 366 * day

pub type Request =
  | help
  | tanks
  | create(tank: Name, size: TankSize)
  | drop(tank: Name)
  | query(tank: Name, query: Query)
  | command(tank: Name, command: Command)

pub type Query = status | truth | additives | history(after: Int) | minerals | warnings

pub type Command =
  | run(minutes: RunTime)
  | set_evaporation(daily: Volume)
  | set_uptake(mineral: Mineral, daily: Level)
  | stock_fresh(Volume)
  | stock_saltwater(Volume)
  | change_water(drain: Volume, fill: Volume)
  | set_sensor(Fault)
  | expect_evaporation(Evaporation)
  | reset_alarm(seen: Volume?)
  | enter_salinity(Level)
  | add_additive(Additive)
  | remove_additive(Name)
  | set_limit(additive: Name, limit: Volume)
  | stock_additive(additive: Name, stock: Volume)
  | dose(additive: Name, volume: Volume)
  | mark_reacting(a: Name, b: Name)
  | set_mixing_time(MixingTime)
  | enter_test(mineral: Mineral, level: Level)
  | set_consumption(mineral: Mineral, daily: Level)
  | set_target(mineral: Mineral, level: Level, additive: Name, pace: Level?)
  | clear_target(Mineral)
  | set_guard(mineral: Mineral, age: Age, jump: Jump)
  | clear_guard(Mineral)

pub const usages: List<Text> = [
  "help",
  "tanks",
  "new TANK VOLUME",
  "drop TANK",
  "run TANK TIME",
  "status TANK",
  "warnings TANK",
  "truth TANK",
  "evaporation TANK VOLUME_PER_DAY",
  "uptake TANK MINERAL LEVEL_PER_DAY",
  "stock TANK fresh VOLUME",
  "stock TANK saltwater VOLUME",
  "change TANK VOLUME",
  "drain TANK VOLUME",
  "fill TANK VOLUME",
  "sensor TANK honest",
  "sensor TANK stuck VOLUME",
  "sensor TANK drift VOLUME_PER_DAY",
  "expect TANK LEAST_VOLUME_PER_DAY MOST_VOLUME_PER_DAY",
  "reset TANK [VOLUME]",
  "test TANK salinity LEVEL",
  "additive TANK NAME MINERAL STRENGTH VOLUME_PER_DAY BOTTLE_VOLUME",
  "remove TANK ADDITIVE",
  "limit TANK ADDITIVE VOLUME_PER_DAY",
  "bottle TANK ADDITIVE VOLUME",
  "dose TANK ADDITIVE VOLUME",
  "additives TANK",
  "react TANK ADDITIVE ADDITIVE",
  "mixing TANK TIME",
  "history TANK [AFTER_NUMBER]",
  "test TANK MINERAL LEVEL",
  "consumption TANK MINERAL LEVEL_PER_DAY",
  "minerals TANK",
  "target TANK MINERAL LEVEL ADDITIVE [LEVEL_PER_DAY]",
  "target TANK MINERAL off",
  "guard TANK MINERAL AGE JUMP",
  "guard TANK MINERAL off",
]

pub fn parse(line: [u8]) -> Request {
  claim never panics

  text = line.utf8() else fail Refusal.unknown
  words = text.words().list()
  if not (words.first() is some(verb) and is_verb(verb)) { fail Refusal.unknown }

  match words[..] {
    ["help"] => :help
    ["tanks"] => :tanks
    ["new", tank, size] =>
      :create(parse_name(tank), TankSize.of(parse_microliters(size)) else fail Refusal.range)
    ["drop", tank] => :drop(parse_name(tank))
    ["status", tank] => :query(parse_name(tank), :status)
    ["warnings", tank] => :query(parse_name(tank), :warnings)
    ["truth", tank] => :query(parse_name(tank), :truth)
    ["additives", tank] => :query(parse_name(tank), :additives)
    ["minerals", tank] => :query(parse_name(tank), :minerals)
    ["history", tank] => :query(parse_name(tank), :history(0))
    ["history", tank, after] =>
      :query(parse_name(tank), :history(after.parse_digits(10) else fail Refusal.usage))
    else => {
      command = parse_command(words)
      :command(parse_name(words[1]), command)
    }
  }
}

fn is_verb(word: Str) -> Bool { usages.any(usage => usage.cut(' ').0 == word) }

// The second word of every command is its tank.
fn parse_command(words: [Str]) -> Command {
  claim fails or words.size >= 2

  match words {
    ["run", _, time] => :run(RunTime.of(parse_minutes(time)) else fail Refusal.range)
    ["evaporation", _, daily] => :set_evaporation(parse_volume(daily))
    ["uptake", _, mineral, daily] => :set_uptake(parse_mineral(mineral), parse_level(daily))
    ["stock", _, "fresh", volume] => :stock_fresh(parse_volume(volume))
    ["stock", _, "saltwater", volume] => :stock_saltwater(parse_volume(volume))
    ["change", _, volume] => :change_water(parse_volume(volume), parse_volume(volume))
    ["drain", _, volume] => :change_water(parse_volume(volume), 0)
    ["fill", _, volume] => :change_water(0, parse_volume(volume))
    ["sensor", _, "honest"] => :set_sensor(:honest)
    ["sensor", _, "stuck", reading] => :set_sensor(:stuck(parse_volume(reading)))
    ["sensor", _, "drift", daily] =>
      :set_sensor(:drifting(Drift.of(parse_microliters(daily)) else fail Refusal.range))
    ["expect", _, least, most] => :expect_evaporation(parse_evaporation(least, most))
    ["reset", _] => :reset_alarm(none)
    ["reset", _, seen] => :reset_alarm(parse_volume(seen))
    ["test", _, "salinity", level] => :enter_salinity(parse_level(level))
    ["additive", _, name, mineral, strength, limit, stock] => :add_additive(Additive {
      name: parse_name(name),
      mineral: parse_mineral(mineral),
      strength: Strength.of(parse_level(strength)) else fail Refusal.range,
      daily_limit: parse_volume(limit),
      stock: parse_volume(stock),
    })
    ["remove", _, additive] => :remove_additive(parse_name(additive))
    ["limit", _, additive, limit] => :set_limit(parse_name(additive), parse_volume(limit))
    ["bottle", _, additive, stock] => :stock_additive(parse_name(additive), parse_volume(stock))
    ["dose", _, additive, volume] => :dose(parse_name(additive), parse_volume(volume))
    ["react", _, a, b] => :mark_reacting(parse_name(a), parse_name(b))
    ["mixing", _, time] =>
      :set_mixing_time(MixingTime.of(parse_minutes(time)) else fail Refusal.range)
    ["test", _, mineral, level] => :enter_test(parse_mineral(mineral), parse_level(level))
    ["consumption", _, mineral, daily] =>
      :set_consumption(parse_mineral(mineral), parse_level(daily))
    ["target", _, mineral, "off"] => :clear_target(parse_mineral(mineral))
    ["target", _, mineral, level, additive] =>
      :set_target(parse_mineral(mineral), parse_level(level), parse_name(additive), none)
    ["target", _, mineral, level, additive, pace] => :set_target(
      parse_mineral(mineral),
      parse_level(level),
      parse_name(additive),
      parse_level(pace),
    )
    ["guard", _, mineral, "off"] => :clear_guard(parse_mineral(mineral))
    ["guard", _, mineral, age, jump] => :set_guard(
      parse_mineral(mineral),
      Age.of(parse_minutes(age)) else fail Refusal.range,
      Jump.of(parse_level(jump)) else fail Refusal.range,
    )
    else => fail Refusal.usage
  }
}

// ## Arguments

fn parse_name(word: Str) -> Name { Name.of(word) else fail Refusal.bad_name }

fn parse_mineral(word: Str) -> Mineral { Mineral.from_name(word) else fail Refusal.bad_mineral }

fn parse_level(word: Str) -> Level {
  millionths = decimal.read(word, 6) else fail Refusal.bad_number
  Level.of(F64(millionths) / 1e6) else fail Refusal.range
}

fn parse_minutes(word: Str) -> Int {
  for (suffix, minutes) in [("m", 1), ("h", hour), ("d", day)] {
    number = word.strip_suffix(suffix) else continue
    count = number.parse_digits(10) else fail Refusal.bad_time
    return count.checked_mul(minutes) else fail Refusal.range
  }

  fail Refusal.bad_time
}

fn parse_evaporation(least_word: Str, most_word: Str) -> Evaporation {
  (least, most) = (parse_volume(least_word), parse_volume(most_word))
  if least > most { fail Refusal.range }
  Evaporation { least, most }
}

fn parse_volume(word: Str) -> Volume { Volume.of(parse_microliters(word)) else fail Refusal.range }

// The unit is required, so that a dose in milliliters can't be taken for one in liters.
fn parse_microliters(word: Str) -> Int {
  lower = word.lower_ascii()
  if lower.strip_suffix("ml") is some(number) {
    return decimal.read(number, 3) else fail Refusal.bad_volume
  }

  number = lower.strip_suffix("l") else fail Refusal.bad_volume
  decimal.read(number, 6) else fail Refusal.bad_volume
}
