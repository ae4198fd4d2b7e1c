// One simulated tank.
import ./units { TankSize }

pub type Reef { pub readonly size: TankSize }

pub fn Reef.new(size: TankSize) -> Reef { Reef { size } }
