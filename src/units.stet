// The quantities that the modules share. A volume is a whole number of microliters, so that limits
// and totals are exact.
import decimal

pub const liter = 1_000_000

pub type Volume = Int where 0 <= it <= 1_000_000 * liter
pub type TankSize = Int where liter <= it <= 100_000 * liter

// Time is counted in simulated minutes, from when a tank was made.
pub const hour = 60
pub const day = 24 * hour

pub type Minute = Int where it >= 0

// A concentration, or a change in one, in the unit that its test kit uses.
pub type Level = F64 where 0.0 <= it <= 10_000.0

pub type Name = Text where is_name(it)

fn is_name(text: Str) -> Bool {
  1 <= text.size <= 32 and text.bytes.all(c => c is 'a'..='z' | '0'..='9' | '-' | '_')
}

// Running totals and the clock have no limit of their own. They grow by these two, so that the
// claim that no command panics can leave out just their overflow.
pub inline fn tally(edit total: Int, amount: Int) { total += amount }

pub inline fn later(minute: Minute, minutes: Size) -> Minute { minute + minutes }

// Formats a volume as liters, to the milliliter.
pub fn liters(volume: Int) -> Text { decimal.text(volume / 1_000, 3) }

pub fn milliliters(volume: Int) -> Text { decimal.text(volume, 3) }

expect liters(199_850_999) == "199.850"
