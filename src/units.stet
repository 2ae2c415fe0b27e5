// Stages and discharges are exact decimals, so that what's compared is just what's printed.

// A length in meters, which is always a whole number of millimeters.
pub type Meters = Decimal(3)

// A water level. The range allows for any datum on Earth, including sea level.
pub type Stage = Meters
  where -10_000 <= it <= 10_000, "a stage has to be within 10,000 m of the datum"
