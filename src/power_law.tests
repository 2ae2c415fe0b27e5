import ./rating { Rating }
import ./samples { Coefficient, Exponent, square }
import ./units { Meters }

expect Rating(square).discharge(2.5) == 40
expect Rating(square).discharge(each(0.5, -3)) == 0
expect Rating(PowerLaw { ..square, exponent: 100.0 }).discharge(100) is none
expect square.formula() == "Q = 10 (h - 0.5)^2"
expect PowerLaw { ..square, zero_flow: -0.25 }.formula() == "Q = 10 (h + 0.25)^2"
expect six_digits(0.00123456789) == 0.00123457

type DepthMm = Int where 1 <= it <= 30_000

// The claims about measured rows call Rating.discharge, so they'd share a mistake in it.
test "the discharge is the power law's, from the first millimeter of depth" (
  coefficient: Coefficient,
  exponent: Exponent,
  depth_mm: DepthMm,
) {
  zero_mm = each(-1250, 0, 312_407)
  rating = Rating(PowerLaw { coefficient, zero_flow: F64(zero_mm) / 1000.0, exponent })
  expected = (coefficient.ln() + exponent * (F64(depth_mm) / 1000.0).ln()).exp()
  expect rating.discharge(Meters.units(zero_mm + depth_mm)) is some(discharge)
    and (F64(discharge) - expected).abs() <= 0.0005 + 1e-9 * expected
}

expect Rating(PowerLaw { ..square, exponent: 1.0 }).discharge(0.501) == 0.01

test "the formula has the rating's exact numbers" (law: PowerLaw) {
  formula = law.formula().replace("(", "").replace(")^", " ")
  ["Q", "=", coefficient, "h", sign, offset, exponent] =
    formula.words().list() else panic("the formula has another shape")
  expect coefficient.to_float() == law.coefficient and exponent.to_float() == law.exponent
  expect "{sign}{offset}".to_float() == -law.zero_flow
}
