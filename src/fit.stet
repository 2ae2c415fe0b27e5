// Fits power laws to gaugings.
import ./gaugings { Gauging }
import ./power_law { Positive, PowerLaw, Shape, six_digits }
import ./units { Stage }
import ./zero_search { best_zero_flow }

// The messages are for a rating with no breaks.
pub table FitError | message: Str {
  too_few_stages   | "a rating needs gaugings with flow at three different stages"
  not_rising       | "no rising power law fits these gaugings"
}

FitError is Shown {
  fn text(self) -> Text { @message }
}

// Fits by least squares on the logarithms, so that each gauging's relative error counts alike.
// The three numbers are rounded, so that the formula which is printed is the one that's used.
pub fn fit_law(by_stage: [Gauging]) -> PowerLaw {
  line = best_line(points_with_flow(by_stage, min_stages: 3))
  PowerLaw {
    coefficient: Positive.of(six_digits(line.intercept.exp())) else fail FitError.not_rising,
    zero_flow: line.zero_flow,
    exponent: line.exponent(),
  }
}

// No control has an exponent below an orifice's, and a smaller one can leap just above its break.
const orifice_exponent = 0.5

// Fits in the same way, but only among the laws that give `start` at the break `above`, which is
// below all of the gaugings. An exponent that's too small is held at an orifice's, and the zero is
// fitted again.
pub fn fit_through(above: Stage, start: Positive, by_stage: [Gauging]) -> Shape {
  claim if succeeds { result.above == above and result.exponent >= 0.5 }

  points = points_with_flow(by_stage, min_stages: 2)
  anchor = Point { stage: F64(above), log_discharge: start.ln() }
  free = best_line(points, anchor)
  exponent = free.exponent()
  if exponent >= orifice_exponent { return Shape { above, zero_flow: free.zero_flow, exponent } }

  held = best_line(points, anchor, held_slope: orifice_exponent)
  Shape { above, zero_flow: held.zero_flow, exponent: orifice_exponent }
}

type Point { stage: F64, log_discharge: F64 }

fn points_with_flow(by_stage: [Gauging], min_stages: Int) -> List<Point> {
  points = by_stage
    .filter(gauging => gauging.discharge > 0.0)
    .map(gauging => Point { stage: F64(gauging.stage), log_discharge: gauging.discharge.ln() })
  stages = Set.of(points.map(point => point.stage.bits()))
  if stages.size < min_stages { fail FitError.too_few_stages }
  points
}

// The logarithms of the depth above `zero_flow`, and of the discharge.
fn Point.logs(self, zero_flow: F64) -> (F64, F64) { ((@stage - zero_flow).ln(), @log_discharge) }

// The logarithm of discharge, against that of the depth above `zero_flow`.
type Line { zero_flow: F64, intercept: F64, slope: F64, squared_error: F64 }

fn Line.exponent(self) -> Positive {
  Positive.of(@slope.round_to(5)) else fail FitError.not_rising
}

// How many finer grids follow the first in the search for the zero. Changing either would move
// about one zero in a thousand to the next millimeter, and so change a table that's already in use.
const plain_passes = 3
const anchored_passes = 4

// Of the lines that `regress` gives for each zero, returns the one with the least error. The zero
// is below the anchor, or if there's none, below the lowest point.
fn best_line(points: [Point], anchor: Point? = none, held_slope: F64? = none) -> Line {
  (ceiling, passes) = match anchor {
    some(point) => (point.stage, anchored_passes)
    none => (points[0].stage, plain_passes)
  }

  top = points[points.size - 1].stage
  zero_flow = best_zero_flow(
    ceiling,
    top,
    passes,
    zero => regress(points, zero, anchor, held_slope).squared_error,
  )
  regress(points, zero_flow, anchor, held_slope)
}

// The least-squares line for this zero, among those that pass through any `anchor` and have any
// `held_slope`.
fn regress(points: [Point], zero_flow: F64, anchor: Point?, held_slope: F64?) -> Line {
  pairs = points.map(point => point.logs(zero_flow))
  (x0, y0) = anchor?.logs(zero_flow) else mean(pairs)
  slope = held_slope
    else (pairs.sum(((x, y)) => (x - x0) * (y - y0)) / pairs.sum(((x, _)) => (x - x0).powi(2)))
  intercept = y0 - slope * x0
  squared_error = pairs.sum(((x, y)) => (y - intercept - slope * x).powi(2))
  Line { zero_flow, intercept, slope, squared_error }
}

fn mean(pairs: [(F64, F64)]) -> (F64, F64) {
  (pairs.sum(((x, _)) => x) / F64(pairs.size), pairs.sum(((_, y)) => y) / F64(pairs.size))
}
