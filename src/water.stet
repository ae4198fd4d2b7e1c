// Seawater, and what's dissolved in it.
import ./units { day }

// Alkalinity is measured in dKH, and the others in ppm. The uptake, and the pace at which a low
// level is corrected, are per day. Over fewer minutes than the least span, a test kit's error would
// swamp what the corals used.
pub table Mineral | in_saltwater: F64 | usual_uptake: F64 | usual_pace: F64 | least_span: Int {
  alkalinity      | 8.0               | 0.5               | 0.5             | 2 * day
  calcium         | 420.0             | 3.5               | 10.0            | 5 * day
  magnesium       | 1350.0            | 0.3               | 25.0            | 5 * day
}

pub const saltwater_salinity = 35.0  // in parts per thousand

// Salt and minerals are kept as amounts, which are concentration times volume, so that they stay
// behind when water evaporates.
pub type Water { pub readonly volume: Int, pub readonly salt: F64, minerals: [F64; 3] }

pub spec fn Water.amount_of(self, mineral: Mineral) -> F64 { @minerals[Int(mineral)] }

// To within rounding. The ranges leave out only water that's all but fresh, or beyond any tank.
pub spec fn Water.is_as_salty_as(self, other: Water) -> Bool {
  if 1.0 <= other.salt <= 1e20 and other.volume <= 1 << 50 {
    (@salinity() - other.salinity()).abs() <= other.salinity() * 1e-12
  } else {
    true
  }
}

// Nothing proves that an amount is a number, and NaN isn't equal to itself.
pub spec fn is_same_amount(a: F64, b: F64) -> Bool { a == b or (a.is_nan() and b.is_nan()) }

pub fn Water.fresh(volume: Int) -> Water { Water { volume, salt: 0.0, minerals: [0.0; 3] } }

pub fn Water.saltwater(volume: Int) -> Water {
  claim result.volume == volume and identical(result.salt, 35.0 * F64(volume))
  claim every mineral: Mineral {
    identical(result.amount_of(mineral), mineral.in_saltwater * F64(volume))
  }

  var water = Water.fresh(volume)
  water.salt = saltwater_salinity * F64(volume)
  for mineral in Mineral.all {
    water.minerals[Int(mineral)] = mineral.in_saltwater * F64(volume)
  }

  water
}

pub fn Water.solution(volume: Int, mineral: Mineral, level: F64) -> Water {
  var water = Water.fresh(volume)
  water.minerals[Int(mineral)] = level * F64(volume)
  water
}

pub fn Water.salinity(self) -> F64 { @salt / F64(@volume) }

pub fn Water.level_of(self, mineral: Mineral) -> F64 { @minerals[Int(mineral)] / F64(@volume) }

pub fn Water.mix_in(edit self, other: Water) {
  claim @volume == old @volume + other.volume
  claim identical(@salt, old @salt + other.salt)
  claim every mineral: Mineral {
    identical(@amount_of(mineral), (old self).amount_of(mineral) + other.amount_of(mineral))
  }

  @volume += other.volume
  @salt += other.salt
  for i, amount in other.minerals { @minerals[i] += amount }
}

// Takes out some of the water, along with its share of what's dissolved.
pub fn Water.remove(edit self, volume: Int) {
  require 0 <= volume < @volume
  claim @volume == old @volume - volume
  claim @is_as_salty_as(old self)

  kept = F64(@volume - volume) / F64(@volume)
  @volume -= volume
  @salt *= kept
  for edit amount in @minerals { amount *= kept }
}

pub fn Water.evaporate(edit self, volume: Int) { @volume -= volume }

// Takes that amount of a mineral, or all that's left.
pub fn Water.consume(edit self, mineral: Mineral, amount: F64) {
  @minerals[Int(mineral)] = max(@minerals[Int(mineral)] - amount, 0.0)
}
