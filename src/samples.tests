// What the tests of several modules share.
import ./power_law { PowerLaw }

// Q = 10 (h - 0.5)^2
pub const square = PowerLaw { coefficient: 10.0, zero_flow: 0.5, exponent: 2.0 }

// A power law's C and B, for any river or weir.
pub type Coefficient = F64 where 1e-4 <= it <= 1e5
pub type Exponent = F64 where 0.1 <= it <= 5.0
