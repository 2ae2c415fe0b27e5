fn nearest(discharge: Discharge, figures: Figures) -> Discharge {
  round_to_figures(discharge, figures, 0)
}

test "a discharge goes to the nearest, and an exact half goes up" {
  expect nearest(849.754, 3) == 850 and nearest(849.499, 3) == 849
  expect nearest(42.45, 3) == 42.5 and nearest(42.449, 3) == 42.4
  expect nearest(0.125, 2) == 0.13 and nearest(1_234_565, 6) == 1_234_570
}

test "rounding can carry into a new figure" {
  expect nearest(99.966, 3) == 100 and nearest(99.949, 3) == 99.9
  expect nearest(100.499, 3) == 100 and nearest(0.995, 2) == 1
}

test "a discharge that needs no more figures stays as it is" {
  discharge: Discharge = each(Flow(0), Flow(0.001), Flow(0.012), Flow(0.099), Flow(0.1), Flow(8500))
  expect round_to_figures(discharge, each(2..=6), discharge) == discharge
}

test "a discharge goes up if the nearest is too low" {
  expect round_to_figures(24.33, 2, 24.127) == 25 and round_to_figures(24.127, 2, 24.127) == 25
  expect round_to_figures(24.33, 2, 24) == 24 and round_to_figures(25.4, 2, 24.127) == 25
  expect round_to_figures(99.002, 2, 99.001) == 100
}

test "a discharge that's rounded up too far to write is refused" {
  largest: Discharge = Flow.units(Int.max_value())
  expect nearest(largest, 2) == 9_200_000_000_000_000
  expect nearest(largest, 5) fails TooLarge {}
  expect round_to_figures(largest, 2, largest) fails TooLarge {}
}

// Rounds as one would by hand, from the digits that are written.
fn round_by_hand(liters: Int, figures: Figures, at_least: Int) -> Int {
  digits = "{liters}"
  if digits.size <= figures { return liters }
  zeros = "0".repeat(digits.size - figures)
  kept = digits[..figures].to_int() else panic("they're digits")
  down = "{kept}{zeros}".to_int() else panic("they're digits")
  up = "{kept + 1}{zeros}".to_int() else panic("they're digits")
  if digits.bytes[figures] >= '5' or down < at_least { up } else { down }
}

test "rounding matches doing it by hand, at any size" (drawn: u32, gap: u16, figures: Figures) {
  liters = Int(drawn) * each(1, 5, 1_000_000_007)
  at_least = max(liters - gap, 0)
  expect round_to_figures(Flow.units(liters), figures, Flow.units(at_least)).units
    == round_by_hand(liters, figures, at_least)
}
