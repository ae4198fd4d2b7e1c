// The quantities that the modules share. A volume is a whole number of microliters, so that limits
// and totals are exact.
import decimal

pub const liter = 1_000_000

pub type Volume = Int where 0 <= it <= 1_000_000 * liter
pub type TankSize = Int where liter <= it <= 100_000 * liter

// Time is counted in simulated minutes, from when a tank was made.
pub const hour = 60
pub const day = 24 * hour

pub type Minute = Int where it >= 0

// A concentration, or a change in one, in the unit that its test kit uses.
pub type Level = F64 where 0.0 <= it <= 10_000.0

// Whether two levels are over that margin apart, with all three as they're printed.
pub fn are_apart(a: F64, b: Level, margin: Level) -> Bool {
  // An estimate has no cap, and one that's too large to count in thousandths is far from any level.
  (some(from), some(to), some(most)) =
    (thousandths(a), thousandths(b), thousandths(margin)) else return true
  i128(from) - i128(to) > i128(most) or i128(to) - i128(from) > i128(most)
}

// This goes by the text, since multiplying by 1,000 can round a near tie the other way.
fn thousandths(level: F64) -> Int? { decimal.read(level.to_fixed(3), 3) }

pub type Name = Text where is_name(it)

fn is_name(text: Str) -> Bool {
  1 <= text.size <= 32 and text.bytes.all(c => c is 'a'..='z' | '0'..='9' | '-' | '_')
}

// Running totals and the clock have no limit of their own. They grow by these two, so that the
// claim that no command panics can leave out just their overflow.
pub inline fn tally(edit total: Int, amount: Int) { total += amount }

pub inline fn later(minute: Minute, minutes: Size) -> Minute { minute + minutes }

// Formats a volume as liters, to the milliliter.
pub fn liters(volume: Int) -> Text { decimal.text(volume / 1_000, 3) }

pub fn milliliters(volume: Int) -> Text { decimal.text(volume, 3) }

expect liters(199_850_999) == "199.850"

test are_apart {
  8.3, 7.3, 1.0      => false
  7.3, 6.299, 1.0    => true
  6.299, 7.3, 1.0    => true
  8.0, 9.0004, 1.0   => false
  8.0, 9.0, 0.9996   => false
  0.0, 1.0005, 1.0   => false
  0.0, 2.0005, 2.0   => true
  0.0, 1.0025, 1.002 => false
  1e20, 8.0, 1e4     => true
}
