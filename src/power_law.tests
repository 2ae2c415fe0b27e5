import ./gaugings { Gaugings }
import ./rating { Rating }
import ./units { Meters }

fn fit_rows(rows: Str) -> PowerLaw {
  PowerLaw.fit(Gaugings.parse("stage,discharge\n{rows}").by_stage)
}

const square = PowerLaw { coefficient: 10.0, zero_flow: 0.5, exponent: 2.0 }

expect Rating(square).discharge(2.5) == 40
expect Rating(square).discharge(each(0.5, -3)) == 0
expect Rating(PowerLaw { ..square, exponent: 100.0 }).discharge(100) is none
expect square.formula() == "Q = 10 (h - 0.5)^2"
expect PowerLaw { ..square, zero_flow: -0.25 }.formula() == "Q = 10 (h + 0.25)^2"
expect six_digits(0.00123456789) == 0.00123457

type Coefficient = F64 where 1e-4 <= it <= 1e5
type Exponent = F64 where 0.1 <= it <= 5.0
type DepthMm = Int where 1 <= it <= 30_000

// The claims about measured rows call Rating.discharge, so they'd share a mistake in it.
test "the discharge is the power law's, from the first millimeter of depth" (
  coefficient: Coefficient,
  exponent: Exponent,
  depth_mm: DepthMm,
) {
  zero_mm = each(-1250, 0, 312_407)
  rating = Rating(PowerLaw { coefficient, zero_flow: F64(zero_mm) / 1000.0, exponent })
  expected = (coefficient.ln() + exponent * (F64(depth_mm) / 1000.0).ln()).exp()
  expect rating.discharge(Meters.units(zero_mm + depth_mm)) is some(discharge)
    and (F64(discharge) - expected).abs() <= 0.0005 + 1e-9 * expected
}

expect Rating(PowerLaw { ..square, exponent: 1.0 }).discharge(0.501) == 0.01

test "the formula has the rating's exact numbers" (law: PowerLaw) {
  formula = law.formula().replace("(", "").replace(")^", " ")
  ["Q", "=", coefficient, "h", sign, offset, exponent] =
    formula.words().list() else panic("the formula has another shape")
  expect coefficient.to_float() == law.coefficient and exponent.to_float() == law.exponent
  expect "{sign}{offset}".to_float() == -law.zero_flow
}

test "gaugings that follow a power law give that law back" {
  coefficient = each(0.035, 12.5, 840.0)
  zero_flow = each(-1.25, 0.0, 312.407)
  exponent = each(1.0, 1.667, 2.8)
  gauged = [0.1, 0.35, 0.9, 1.6, 4.0].map(depth => Gauging {
    stage: Meters.from_float(zero_flow + depth, :half_even) else panic("it's in range"),
    discharge: coefficient * depth.pow(exponent),
  })

  expect PowerLaw.fit(Gaugings.of(gauged).by_stage) == PowerLaw { coefficient, zero_flow, exponent }
}

test "errors of the same ratio above and below the curve cancel out" {
  expect fit_rows("1,2\n1,3.125\n1.5,8\n1.5,12.5\n2.5,32\n2.5,50\n") == square
}

test "a gauging with no flow is left out of the fit" {
  expect fit_rows("0.3,0\n1,2.5\n1.5,10\n2.5,40\n") == square
}

test "the zero is from 1 mm to ten times the gauged range below the lowest flow" {
  // Flow that doubles with each meter favors an ever deeper zero, and a sudden start a shallower
  // one.
  expect fit_rows("1,1\n2,2\n3,4\n").zero_flow == -19.0
  expect fit_rows("1,0.001\n2,10\n3,10.1\n").zero_flow == 0.999
}

expect fit_rows(each("1,2\n", "1,2\n1,3\n2,9\n", "1,0\n2,3\n3,9\n")) fails FitError.too_few_stages
expect fit_rows(each("1,9\n2,5\n3,1\n", "1,7\n2,7\n3,7\n")) fails FitError.not_rising

test "any gaugings are refused, or fitted with a zero below all their flow" (
  gauged: List<Gauging>,
) {
  gaugings = Gaugings.of(gauged) catch _ { return }
  law = PowerLaw.fit(gaugings.by_stage) catch _ { return }
  expect gauged.all(gauging => gauging.discharge == 0.0 or law.zero_flow < F64(gauging.stage))
}
