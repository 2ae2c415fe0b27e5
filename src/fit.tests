import ./gaugings { Gaugings }
import ./samples { square }
import ./units { Meters }

fn fit_rows(rows: Str) -> PowerLaw { fit_law(Gaugings.parse("stage,discharge\n{rows}").by_stage) }

test "gaugings that follow a power law give that law back" {
  coefficient = each(0.035, 12.5, 840.0)
  zero_flow = each(-1.25, 0.0, 312.407)
  exponent = each(1.0, 1.667, 2.8)
  gauged = [0.1, 0.35, 0.9, 1.6, 4.0].map(depth => Gauging {
    stage: Meters.from_float(zero_flow + depth, :half_even) else panic("it's in range"),
    discharge: coefficient * depth.pow(exponent),
  })

  expect fit_law(Gaugings.of(gauged).by_stage) == PowerLaw { coefficient, zero_flow, exponent }
}

test "errors of the same ratio above and below the curve cancel out" {
  expect fit_rows("1,2\n1,3.125\n1.5,8\n1.5,12.5\n2.5,32\n2.5,50\n") == square
}

test "a gauging with no flow is left out of the fit" {
  expect fit_rows("0.3,0\n1,2.5\n1.5,10\n2.5,40\n") == square
}

test "the zero is from 1 mm to ten times the gauged range below the lowest flow" {
  // Flow that doubles with each meter favors an ever deeper zero, and a sudden start a shallower
  // one.
  expect fit_rows("1,1\n2,2\n3,4\n").zero_flow == -19.0
  expect fit_rows("1,0.001\n2,10\n3,10.1\n").zero_flow == 0.999
}

expect fit_rows(each("1,2\n", "1,2\n1,3\n2,9\n", "1,0\n2,3\n3,9\n")) fails FitError.too_few_stages
expect fit_rows(each("1,9\n2,5\n3,1\n", "1,7\n2,7\n3,7\n")) fails FitError.not_rising

test "any gaugings are refused, or fitted with a zero below all their flow" (
  gauged: List<Gauging>,
) {
  gaugings = Gaugings.of(gauged) catch _ { return }
  law = fit_law(gaugings.by_stage) catch _ { return }
  expect gauged.all(gauging => gauging.discharge == 0.0 or law.zero_flow < F64(gauging.stage))
}

// Fits a segment that starts from 16 m3/s at 2.2 m.
fn fit_above(rows: Str) -> Shape {
  fit_through(2.2, 16.0, Gaugings.parse("stage,discharge\n{rows}").by_stage)
}

fn shape_above(zero_flow: F64, exponent: F64) -> Shape { Shape { above: 2.2, zero_flow, exponent } }

test "gaugings that follow a power law through the start give that law back" {
  from = each(Stage(-1.25), Stage(312.407))
  depth = each(Meters(0.001), Meters(0.77), Meters(12))
  exponent = each(0.5, 1.66667, 4.0)
  gauged = [Meters(0.1), Meters(0.45), Meters(1.6)].map(height => Gauging {
    stage: from + height,
    discharge: 0.0123 * (F64(depth + height) / F64(depth)).pow(exponent),
  })

  expect fit_through(from, 0.0123, gauged)
    == Shape { above: from, zero_flow: F64(from - depth), exponent }
}

expect fit_above("2.3,0\n2.7,25\n2.7,39.0625\n3.2,54\n") == shape_above(0.2, 3.0)

test "a segment's zero is below its start, by 1 mm to ten times its highest flow's height" {
  expect fit_above("3.2,32\n4.2,64\n").zero_flow == -17.8
  expect fit_above("3.2,1000\n4.2,1001\n").zero_flow == 2.199

  // A dry gauging higher up doesn't deepen the search.
  rows = Gaugings.parse("stage,discharge\n3.2,32\n4.2,64\n5,0\n6,1\n").by_stage
  expect fit_through(2.2, 16.0, rows[..3]).zero_flow == -17.8
}

expect fit_above(each("3,20\n", "3,20\n3,21\n", "2.5,0\n3,20\n")) fails FitError.too_few_stages
expect fit_above(each("3,16\n4,16\n", "3,12\n4,9\n", "3,9\n4,12\n")) fails FitError.not_rising

// These gaugings follow a law whose zero is 2 m below the start.
fn fit_exponent(exponent: F64) -> Shape {
  fit_above("3.2,{16.0 * F64.pow(1.5, exponent)}\n4.2,{16.0 * F64.pow(2.0, exponent)}\n")
}

test "B is held at 0.5 just if, once rounded, it's above zero and below that" {
  expect fit_exponent(0.50001) == shape_above(0.2, 0.50001)
  expect fit_exponent(0.499996) == shape_above(0.2, 0.5)
  expect fit_exponent(0.49) == shape_above(0.146, 0.5)

  // So flat a segment takes the deepest zero that's allowed.
  expect fit_exponent(0.00001) == shape_above(-17.8, 0.5)
  expect fit_exponent(0.000004) fails FitError.not_rising
}

test "the lowest segment's B has no floor" {
  expect fit_rows("1,1\n16,2\n81,3\n")
    == PowerLaw { coefficient: 1.0, zero_flow: 0.0, exponent: 0.25 }
}

type HeightMm = Int where 1 <= it <= 300
type Gain = F64 where 1.01 <= it <= 20.0

// Narrows in on the depth with the least error, among those within `reach` millimeters of one.
fn best_near(depth_mm: Int, reach: F64, deepest: Int, error: fn(F64) -> F64) -> F64 {
  var low = max(F64(depth_mm) - reach, 1.0), high = min(F64(depth_mm) + reach, F64(deepest))
  for _ in 0..70 {
    third = (high - low) / 3.0
    if error(low + third) < error(high - third) { high -= third } else { low += third }
  }

  low
}

// A slow, plain search, which looks around every whole millimeter that its neighbors don't beat.
fn plain_best(deepest: Int, error: fn(F64) -> F64) -> F64 {
  errors = List.filled_by(deepest, i => error(F64(i + 1)))
  var depths = List<F64>()
  for i, here in errors {
    if here <= errors[max(i - 1, 0)] and here <= errors[min(i + 1, deepest - 1)] {
      depths.push(best_near(i + 1, 1.0, deepest, error))
    }
  }

  depths.min_by(error) else panic("some millimeter is best")
}

// Expects a zero to be in its range below `top_mm`, and rounded from one that no other there beats.
// Returns its depth in millimeters, which is what `error` takes.
fn expect_best_zero(zero_flow: F64, top_mm: Int, deepest: Int, error: fn(F64) -> F64) -> Int {
  depth_mm = top_mm - ((zero_flow * 1000.0).round().to_int() else panic("it's finite"))
  expect zero_flow == F64(top_mm - depth_mm) / 1000.0 and 1 <= depth_mm <= deepest
  expect error(best_near(depth_mm, 0.5, deepest, error)) <= error(plain_best(deepest, error)) + 1e-9
  depth_mm
}

// A segment's exponent for one zero, and its error, straight from the rule. The exponent is the
// best one unless it's held.
fn plain_fit(heights: [HeightMm], gains: [Gain], depth_mm: F64, held: F64? = none) -> (F64, F64) {
  var xx = 0.0, xy = 0.0, yy = 0.0
  for i, height in heights {
    x = ((depth_mm + F64(height)) / depth_mm).ln()
    y = gains[i].ln()
    xx += x * x
    xy += x * y
    yy += y * y
  }

  exponent = held else (xy / xx)
  (exponent, yy - 2.0 * exponent * xy + exponent * exponent * xx)
}

test "a segment has the best fit, or if that has a B below 0.5, the best with a B of 0.5" (
  heights: [HeightMm; 4],
  gains: [Gain; 4],
) {
  highest = heights.max() else panic("there are four")
  if heights.all(height => height == highest) { return }
  gauged = List.filled_by(4, i => Gauging {
    stage: Meters.units(2200 + heights[i]),
    discharge: 16.0 * gains[i],
  })

  free_depth = plain_best(10 * highest, depth => plain_fit(heights, gains, depth).1).round()
  held: F64? = if plain_fit(heights, gains, free_depth).0 < 0.499995 { 0.5 } else { none }

  Shape { zero_flow, exponent, .. } = fit_through(2.2, 16.0, Gaugings.of(gauged).by_stage)
  depth_mm = expect_best_zero(
    zero_flow,
    2200,
    10 * highest,
    depth => plain_fit(heights, gains, depth, held).1,
  )
  expect (exponent - plain_fit(heights, gains, F64(depth_mm), held).0).abs() <= 5.01e-6
}

// The best zero is 1.42 mm down, though 40 mm is better than either 1 mm or 2 mm.
expect fit_above("2.201,42.891\n2.204,142.597\n2.203,18.491\n2.203,140.56\n").zero_flow == 2.199

test "the better of two minima that nearly tie is found" {
  // The squared error is 2.884791 with the zero 1 mm down, and 2.884787 with it 37.8 mm down.
  rows = "2.25,32\n2.5,46.17045456277\n2.201,46.17045456277\n2.498,307.1253485796\n"
  expect fit_above(rows).zero_flow == 2.162
}

// The lowest segment's best exponent for one zero, and its error, straight from the rule.
fn plain_lowest_fit(by_stage: [Gauging], depth_mm: F64) -> (F64, F64) {
  var sum_x = 0.0, sum_y = 0.0, xx = 0.0, xy = 0.0, yy = 0.0
  for gauging in by_stage {
    x = (1.0 + F64((gauging.stage - by_stage[0].stage).units) / depth_mm).ln()
    y = gauging.discharge.ln()
    sum_x += x
    sum_y += y
    xx += x * x
    xy += x * y
    yy += y * y
  }

  count = F64(by_stage.size)
  exponent = (xy - sum_x * sum_y / count) / (xx - sum_x * sum_x / count)
  (exponent, yy - sum_y * sum_y / count - exponent * (xy - sum_x * sum_y / count))
}

fn expect_least_squares(by_stage: [Gauging]) {
  law = fit_law(by_stage)
  lowest = by_stage[0].stage.units
  deepest = 10 * (by_stage[by_stage.size - 1].stage.units - lowest)
  depth_mm =
    expect_best_zero(law.zero_flow, lowest, deepest, depth => plain_lowest_fit(by_stage, depth).1)
  expect (law.exponent - plain_lowest_fit(by_stage, F64(depth_mm)).0).abs() <= 5.01e-6
}

// A gauging, by how far it's above the one before, and how many times the flow it has.
type Rise { height: HeightMm, gain: Gain }
type Rises = List<Rise> where 2 <= it.size <= 6

test "the lowest segment has the best fit" (rises: Rises) {
  var gauged: List<Gauging> = [Gauging { stage: each(-1.25, 312.407), discharge: 0.5 }]
  for rise in rises {
    Gauging { stage, discharge } = gauged[gauged.size - 1]
    gauged.push(Gauging {
      stage: stage + Meters.units(rise.height),
      discharge: discharge * rise.gain,
    })
  }

  expect_least_squares(gauged)
}

type GapMm = Int where 5 <= it <= 30
type LowGain = F64 where 1.3 <= it <= 1.8
type FloodGain = F64 where 50.0 <= it <= 500.0

// Two gaugings at low water favor a shallow zero, and a steep enough pair in a flood a deep one.
type Sparse { low_gap: GapMm, low_gain: LowGain, flood_gap: GapMm, flood_gain: FloodGain }

fn Sparse.gaugings(self, top_gain: F64) -> List<Gauging> {
  [
    Gauging { stage: 0.26, discharge: 1.0 },
    Gauging { stage: Meters.units(260 + @low_gap), discharge: @low_gain },
    Gauging { stage: 1.2, discharge: @flood_gain },
    Gauging { stage: Meters.units(1200 + 5 * @flood_gap), discharge: @flood_gain * top_gain },
  ]
}

fn Sparse.log_depth(self, top_gain: F64) -> F64 {
  (0.26 - fit_law(@gaugings(top_gain)).zero_flow).ln()
}

test "where the fit jumps from one zero to another, it's the best on both sides" (sparse: Sparse) {
  var low = 1.0, high = 4.0
  for _ in 0..20 {
    middle = (low + high) / 2.0
    at_middle = sparse.log_depth(middle)
    if at_middle - sparse.log_depth(low) > sparse.log_depth(high) - at_middle {
      high = middle
    } else {
      low = middle
    }
  }

  expect_least_squares(sparse.gaugings(low))
  expect_least_squares(sparse.gaugings(high))
}
