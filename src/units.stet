// Stages and discharges are exact decimals, so that what's compared is just what's printed.

// A length in meters, which is always a whole number of millimeters.
pub type Meters = Decimal(3)

// A water level. The range allows for any datum on Earth, including sea level.
pub type Stage = Meters
  where -10_000 <= it <= 10_000, "a stage has to be within 10,000 m of the datum"

// In cubic meters per second, to the nearest liter per second.
pub type Flow = Decimal(3)
pub type Discharge = Flow where it >= 0

// Only absurd input gives a discharge that doesn't fit in a Flow.
pub data TooLarge {}

TooLarge is Shown {
  fn text(self) -> Text { "a discharge is too large to write" }
}

// A table is promised for a rating and a model that stay within this limit, which is billions of
// times the flow of any river. A Flow holds a little over nine times as much.
const promised_limit: Flow = 1_000_000_000_000_000

pub spec fn is_in_range(discharge: Discharge?) -> Bool {
  discharge is some(flow) and flow <= promised_limit
}

// An extension adds the model's gain to the rating's discharge, so it can reach twice the limit.
// Rounding up at most doubles a discharge, so even four times the limit still fits in a Flow.
pub spec fn has_room_to_round(discharge: Discharge) -> Bool { discharge <= 4 * promised_limit }

// Returns none if the value is negative, isn't finite, or is too large to hold.
pub fn rounded_discharge(value: F64) -> Discharge? {
  Discharge.of(try Flow.from_float(value, :half_even))
}

expect rounded_discharge(1.23456) == 1.235
expect rounded_discharge(each(-1.0, 1e16, F64.nan(), F64.infinity())) is none
expect rounded_discharge(1e15) == 1_000_000_000_000_000

// The proofs rely on this function as it stands, so this is what says that it's right.
test "a discharge is rounded to the nearest liter per second" (liters: u32) {
  off_by = each(0.0, 0.49, 0.51)
  nearest = if off_by < 0.5 { Int(liters) } else { Int(liters) + 1 }
  expect rounded_discharge((F64(liters) + off_by) / 1000.0)?.units == nearest
}
