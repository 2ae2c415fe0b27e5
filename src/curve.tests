import ./units { Flow }

const square = Rating { coefficient: 10.0, zero_flow: 0.5, exponent: 2.0 }

fn two_gaugings() -> Gaugings { Gaugings.parse("stage,discharge\n2.5,43\n1,2.4\n") }

test "the model is shifted to meet the rating, whether it's above or below it" {
  base = each(Flow(5), Flow(900))
  curve = Curve.new(square, two_gaugings(), [base, base + 0.25, base + 1])
  expect curve.at(1) == 2.5 and curve.at(2.499) == 39.96 and curve.at(2.5) == 40
  expect curve.at(2.501) == 40.25 and curve.at(2.502) == 41
  expect not curve.covers(0.999) and not curve.covers(2.503)
}

test "the curve stays level until a model that falls has recovered" {
  expect extend(40, [50, 3, 52, 45, 51, 53]) == [40, 40, 42, 42, 42, 43]
}

test "one gauging is enough for a rating that's given" {
  curve = Curve.new(square, Gaugings.parse("stage,discharge\n1.5,11\n"), [7, 8])
  expect curve.at(1.5) == 10 and curve.at(1.501) == 11
}

test "a discharge that's too large is refused" {
  expect Curve.new(Rating { ..square, exponent: 100.0 }, two_gaugings(), [1]) fails TooLarge {}
  expect Curve.new(square, two_gaugings(), [0, Flow.units(Int.max_value())]) fails TooLarge {}
}

test "a curve knows where it's held level" {
  expect Curve.new(square, two_gaugings(), [50, 50, 51]).held_range() is none
  expect Curve.new(square, two_gaugings(), [50, 52, 3, 53, 51, 53]).held_range() == (2.502, 2.504)
}
