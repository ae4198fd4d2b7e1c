// The controller's own account of the salt. Only a water change moves salt, so a salinity test
// tells how much water there really is. That catches a sensor whose drift passes for evaporation.
import ./units { Level, TankSize, Volume }
import ./water { saltwater_salinity }

const tolerance = 0.02  // 0.7 ppt in seawater, which is more than a refractometer is off by

pub type SaltBooks {
  salt: F64?,                              // salinity times volume, or none until the next test
  pub readonly is_disputed: Bool = false,  // A test and the sensor couldn't both be right.
}

pub fn SaltBooks.new(size: TankSize) -> SaltBooks {
  SaltBooks { salt: saltwater_salinity * F64(size) }
}

pub spec fn SaltBooks.is_at_odds_with(self, salinity: Level, reading: Int) -> Bool {
  @salt is some(salt) and (salinity * F64(reading) - salt).abs() > salt * 0.02
}

pub fn SaltBooks.forget(edit self) {
  @salt = none
  @is_disputed = false
}

pub fn SaltBooks.record_drained(edit self, volume: Volume, reading_after: Volume) {
  if volume == 0 { return }
  @salt = @salt.map(salt => salt * F64(reading_after) / F64(reading_after + volume))
}

pub fn SaltBooks.record_filled(edit self, volume: Volume) {
  @salt = @salt.map(salt => salt + saltwater_salinity * F64(volume))
}

pub fn SaltBooks.audit(edit self, salinity: Level, reading: Int) {
  found = salinity * F64(reading)
  expected = @salt else found
  @salt = expected
  if (found - expected).abs() > expected * tolerance { @is_disputed = true }
}
