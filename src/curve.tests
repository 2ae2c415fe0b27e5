import ./gaugings { Gauging }
import ./power_law { PowerLaw }
import ./samples { Coefficient, Exponent, square }
import ./units { Flow }

fn two_gaugings() -> Gaugings { Gaugings.parse("stage,discharge\n2.5,43\n1,2.4\n") }

test "the model is shifted to meet the rating, whether it's above or below it" {
  base = each(Flow(5), Flow(900))
  curve = Curve.new(Rating(square), two_gaugings(), [base, base + 0.25, base + 1])
  expect curve.at(1) == 2.5 and curve.at(2.499) == 39.96 and curve.at(2.5) == 40
  expect curve.at(2.501) == 40.25 and curve.at(2.502) == 41
  expect not curve.covers(0.999) and not curve.covers(2.503)
}

test "the curve stays level until a model that falls has recovered" {
  expect extend(40, [50, 3, 52, 45, 51, 53]) == [40, 40, 42, 42, 42, 43]
}

test "one gauging is enough for a rating that's given" {
  curve = Curve.new(Rating(square), Gaugings.parse("stage,discharge\n1.5,11\n"), [7, 8])
  expect curve.at(1.5) == 10 and curve.at(1.501) == 11
}

test "a discharge that's too large is refused" {
  expect Curve.new(
    Rating(PowerLaw { coefficient: 10.0, zero_flow: 0.5, exponent: 100.0 }),
    two_gaugings(),
    [1],
  ) fails TooLarge {}
  expect Curve.new(Rating(square), two_gaugings(), [
    0,
    Flow.units(Int.max_value()),
  ]) fails TooLarge {}
}

test "a curve knows where it's held level" {
  expect Curve.new(Rating(square), two_gaugings(), [50, 50, 51]).held_range() is none
  expect Curve.new(Rating(square), two_gaugings(), [50, 49.999, 50]).held_range() == (2.501, 2.501)
  expect Curve.new(Rating(square), two_gaugings(), [50, 52, 3, 53, 51, 53]).held_range()
    == (2.502, 2.504)
}

test "a rating that falls is refused, at the first stage where it does" {
  expect refuse_fall([5, 4.999], 1) fails RatingFalls { stage: 1.001 }
  expect refuse_fall([1, 2, 2, 1.999, 3, 0], -0.001) fails RatingFalls { stage: 0.002 }
  expect refuse_fall([1, 2, 3, 0], 9999.997) fails RatingFalls { stage: 10_000 }
  expect "{RatingFalls { stage: 1.5 }}" == "the rating's discharge falls at 1.500 m"
}

test "a rating that's level isn't refused" {
  expect refuse_fall([0, 0, 1, 1], 1) succeeds

  // There's no flow up to 2 m, and then nearly the same at every stage.
  flat = Rating(PowerLaw { coefficient: 1e15, zero_flow: 2.0, exponent: each(1e-5, 1e-13, 1e-300) })
  expect Curve.new(flat, two_gaugings(), [1]) succeeds
}

type FromDatumMm = Int where -5000 <= it <= 5000

// The proof that valid inputs give a table supposes that the rating is sound, and stops at `pow`.
test "a rating like a river's is never refused" (
  coefficient: Coefficient,
  exponent: Exponent,
  zero_flow: FromDatumMm,
  gauged: [FromDatumMm; 2],
) {
  datum = each(0, 4_321_000)
  rating = Rating(PowerLaw { coefficient, zero_flow: F64(datum + zero_flow) / 1000.0, exponent })
  gaugings =
    Gaugings.of(gauged.map(mm => Gauging { stage: Meters.units(datum + mm), discharge: 1.0 }))
  expect Curve.new(rating, gaugings, [1]) succeeds
}
