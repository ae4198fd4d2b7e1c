// Parses a line into a request. README.md says what each one does.
import decimal
import ./refusal { Refusal }
import ./units { Name, TankSize }

pub type Request = help | create(tank: Name, size: TankSize) | remove(tank: Name)

pub const usages: List<Text> = [
  "help",
  "new TANK VOLUME",
  "drop TANK",
]

pub fn parse(line: [u8]) -> Request {
  text = line.utf8() else fail Refusal.unknown
  words = text.words().list()
  if not (words.first() is some(verb) and is_verb(verb)) { fail Refusal.unknown }

  match words[..] {
    ["help"] => :help
    ["new", tank, size] =>
      :create(parse_name(tank), TankSize.of(parse_microliters(size)) else fail Refusal.range)
    ["drop", tank] => :remove(parse_name(tank))
    else => fail Refusal.usage
  }
}

fn is_verb(word: Str) -> Bool { usages.any(usage => usage.cut(' ').0 == word) }

fn parse_name(word: Str) -> Name { Name.of(word) else fail Refusal.bad_name }

// The unit is required, so that a dose in milliliters can't be taken for one in liters.
fn parse_microliters(word: Str) -> Int {
  lower = word.lower_ascii()
  if lower.strip_suffix("ml") is some(number) {
    return decimal.read(number, 3) else fail Refusal.bad_volume
  }

  number = lower.strip_suffix("l") else fail Refusal.bad_volume
  decimal.read(number, 6) else fail Refusal.bad_volume
}
