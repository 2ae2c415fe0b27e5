import ./gaugings { Gauging }
import ./samples { Coefficient, Exponent }
import ./units { Meters }

// Q = 4 (h - 0.2)^2 up to 2.2 m, and Q = 2 (h - 0.2)^3 above it.
const lower_law = PowerLaw { coefficient: 4.0, zero_flow: 0.2, exponent: 2.0 }
const upper_shape = Shape { above: 2.2, zero_flow: 0.2, exponent: 3.0 }

fn gauged_to(highest: Stage) -> Gaugings {
  Gaugings.of([Gauging { stage: highest, discharge: 1.0 }])
}

fn given(lowest_law: PowerLaw, shapes: [Shape]) -> Rating {
  Rating.given(lowest_law, shapes, gauged_to(9))
}

test "each segment's C is settled by the one below, whatever order they're given in" {
  line = Shape { above: 3.2, zero_flow: -3.8, exponent: 1.0 }
  rating = given(lower_law, each([upper_shape, line], [line, upper_shape]))
  expect rating.formulas() == """
    rating: Q = 4 (h - 0.2)^2
    above 2.200 m: Q = 2 (h - 0.2)^3
    above 3.200 m: Q = 7.71429 (h + 3.8)^1

    """
  expect rating.discharge(2.199) == 15.984 and rating.discharge(2.2) == 16
  expect rating.discharge(2.201) == 16.024 and rating.discharge(3.2) == 54

  // The C that's shown would give 54,000.030.
  expect rating.discharge(6996.2) == 54_000
}

test "a segment starts from a discharge that's too small to print" {
  trickle = PowerLaw { coefficient: 1e-4, zero_flow: 0.0, exponent: 1.0 }
  rating = given(trickle, [Shape { above: 1, zero_flow: 0.0, exponent: 4.0 }])
  expect rating.discharge(1) == 0 and rating.discharge(6) == 0.13
}

test "a segment that's given may have a B below 0.5" {
  expect given(lower_law, [Shape { above: 2.2, zero_flow: 2.1, exponent: 0.25 }]).discharge(3.7)
    == 32
}

test "a break has to be below the highest gauging" {
  expect Rating.given(lower_law, [upper_shape], gauged_to(2.201)) succeeds
  expect Rating.given(lower_law, [upper_shape], gauged_to(2.2)) fails BadBreak.not_below_highest(
    2.2,
    2.2,
  )
  expect given(lower_law, [
    Shape { ..upper_shape, above: 10 },
    upper_shape,
  ]) fails BadBreak.not_below_highest(10, 9)
}

test "a break needs flow" {
  shape = Shape { above: 0.2, zero_flow: -1.0, exponent: 1.0 }
  expect given(lower_law, [shape]) fails BadBreak.no_flow(0.2)
  expect given(lower_law, [Shape { ..shape, above: -0.5 }, upper_shape]) fails BadBreak.no_flow(
    -0.5
  )
  expect given(lower_law, [Shape { ..shape, above: 0.201 }]) succeeds
}

test "a C that no float can hold is refused" {
  steep = Shape { above: 2.2, zero_flow: each(2.199, -1000.0), exponent: 200.0 }
  expect given(lower_law, [steep]) fails BadBreak.coefficient_out_of_range(2.2)
  expect given(PowerLaw { ..lower_law, exponent: 2000.0 }, [
    upper_shape,
  ]) fails BadBreak.coefficient_out_of_range(2.2)
}

type DistanceMm = Int where 1 <= it <= 1500

// A segment, by how far its break is above the one before, and its E below that break.
type Drawn { rise: DistanceMm, depth: DistanceMm, exponent: Exponent }
type Stack = List<Drawn> where it.size <= 4

fn draw_rating(datum: Int, coefficient: Coefficient, exponent: Exponent, stack: Stack) -> Rating {
  var shapes = List<Shape>(), mm = datum
  for drawn in stack {
    mm += drawn.rise
    zero_flow = F64(mm - drawn.depth) / 1000.0
    shapes.insert(0, Shape { above: Meters.units(mm), zero_flow, exponent: drawn.exponent })
  }

  lowest_law = PowerLaw { coefficient, zero_flow: F64(datum) / 1000.0, exponent }
  Rating.given(lowest_law, shapes, gauged_to(10_000))
}

test "there's no step at a break, to the last bit, and no fall across it" (
  coefficient: Coefficient,
  exponent: Exponent,
  stack: Stack,
) {
  rating = draw_rating(each(-2000, 4_321_000), coefficient, exponent, stack)
  for segment in rating.higher {
    at = segment.shape.above
    expect segment.flow(at) == rating.flow(at)
    expect rating.flow(at - 0.001) <= rating.flow(at) <= rating.flow(at + 0.001)

    // A nearly flat segment is the likeliest to fall by rounding.
    flat = Segment { ..segment, shape: Shape { ..segment.shape, exponent: 1e-15 } }
    expect rating.flow(at) <= flat.flow(at + 0.001)
  }
}

// The claims about measured rows call Rating.discharge, so they'd share a mistake in it.
test "the discharge matches a plain reading of the rules at every millimeter" (
  coefficient: Coefficient,
  exponent: Exponent,
  stack: Stack,
) {
  datum = each(-2000, 4_321_000)
  rating = draw_rating(datum, coefficient, exponent, stack)
  var c: F64 = coefficient, e = datum, b: F64 = exponent, from = datum
  for i in 0..=stack.size {
    to = from + (stack.get(i)?.rise else 100)
    for mm in from + 1..=to {
      expected = c * (F64(mm - e) / 1000.0).pow(b)
      expect (rating.flow(Meters.units(mm)) - expected).abs() <= 1e-7 * expected
    }

    next = stack.get(i) else break
    c = c * (F64(to - e) / 1000.0).pow(b) / (F64(next.depth) / 1000.0).pow(next.exponent)
    expect (rating.higher[i].shown_coefficient - c).abs() <= 5.1e-6 * c
    e = to - next.depth
    b = next.exponent
    from = to
  }
}

fn fit_rows(rows: Str, breaks: Breaks) -> Rating {
  Rating.fit(Gaugings.parse("stage,discharge\n{rows}"), breaks)
}

// These follow `lower_law` and `upper_shape`.
const lower_rows = "0.7,1\n1.2,4\n1.7,9\n"
const upper_rows = "2.7,31.25\n3.2,54\n"

test "a gauging at a break belongs to the segment below" {
  expect fit_rows("0.7,1\n1.2,4\n2.2,16\n{upper_rows}", [2.2]) == given(lower_law, [upper_shape])
  expect fit_rows("{lower_rows}2.2,16\n3.2,54\n", [2.2]) fails BadBreak.unfit_above(
    2.2,
    :too_few_stages,
  )

  line = Shape { above: 3.2, zero_flow: 2.2, exponent: 1.0 }
  expect fit_rows("{lower_rows}{upper_rows}4.2,108\n5.2,162\n", [3.2, 2.2])
    == given(lower_law, [upper_shape, line])
}

test "a dry gauging isn't fitted, even at the top of a segment" {
  expect fit_rows("{lower_rows}2.2,0\n2.3,0\n{upper_rows}", [2.2])
    == given(lower_law, [upper_shape])
}

test "a segment that can't be fitted is named by the break below it, or else the one above" {
  rows = lower_rows + upper_rows
  expect fit_rows(rows, [2.2, 0.5]) fails BadBreak.unfit_below(0.5, :too_few_stages)
  expect fit_rows(rows, [2.2, 1.699]) fails BadBreak.unfit_below(1.699, :too_few_stages)
  expect fit_rows(rows, [2.2, 2.1]) fails BadBreak.unfit_above(2.1, :too_few_stages)
  expect fit_rows("{rows}4,90\n", [3.5, 2.2]) fails BadBreak.unfit_above(3.5, :too_few_stages)
  expect fit_rows("1,9\n1.5,5\n2,1\n{upper_rows}", [2.2]) fails BadBreak.unfit_below(
    2.2,
    :not_rising,
  )
  expect fit_rows("{lower_rows}3,12\n4,15\n", [2.2]) fails BadBreak.unfit_above(2.2, :not_rising)
}

type Scatter = F64 where 0.8 <= it <= 1.25

test "the printed numbers repeat a fitted rating, and no segment depends on higher gaugings" (
  scatter: [Scatter; 12],
  offsets: [DistanceMm; 2],
) {
  datum = each(-2000, 4_321_000)
  gauged = List.filled_by(12, i => Gauging {
    stage: Meters.units(datum + 1500 * i),
    discharge: F64(i + 1).powi(3) * scatter[i],
  })

  breaks: Breaks = [
    Meters.units(datum + 10_499 + offsets[1]),
    Meters.units(datum + 4499 + offsets[0]),
  ]
  rating = Rating.fit(Gaugings.of(gauged), breaks)
  expect rating.lowest_law == fit_law(gauged[..4])
  expect rating.higher[..1] == Rating.fit(Gaugings.of(gauged[..8]), [breaks[1]]).higher

  // A line then ends in C, E and B, and a higher one starts with its break.
  printed = rating.formulas()
    .replace("(h - ", "")
    .replace("(h + ", "-")
    .replace(")^", " ")
    .lines()
    .map(line => line.words().filter_map(word => word.to_float()))
  [coefficient, zero_flow, exponent] = printed[0] else panic("the formula has another shape")
  shapes = printed[1..].map(numbers => Shape {
    above: Meters.from_float(numbers[0], :half_even) else panic("it's in range"),
    zero_flow: numbers[2],
    exponent: numbers[3],
  })

  expect Rating.given(PowerLaw { coefficient, zero_flow, exponent }, shapes, Gaugings.of(gauged))
    == rating
}

test "any gaugings and breaks are refused, or fitted with just those breaks" (
  gauged: List<Gauging>,
  stages: List<Stage>,
) {
  gaugings = Gaugings.of(gauged) catch _ { return }

  // Breaks at gauged stages are the likeliest to leave each segment enough.
  spaced = gaugings.by_stage.chunks(4).filter_map(chunk => chunk.get(3)?.stage)
  breaks: Breaks = Set.of(each(stages, spaced)).keys()
  rating = Rating.fit(gaugings, breaks) catch _ { return }
  expect rating.higher.map(segment => segment.shape.above) == breaks.sorted()
}
