// Fits power laws to gaugings.
import ./gaugings { Gauging }
import ./power_law { Finite, Positive, PowerLaw, six_digits }
import ./units { Stage }
import ./zero_search { best_zero_flow }

// The messages are for a rating with no breaks.
pub table FitError | message: Str {
  too_few_stages   | "a rating needs gaugings with flow at three different stages"
  not_rising       | "no rising power law fits these gaugings"
}

FitError is Shown {
  fn text(self) -> Text { @message }
}

// How many finer grids follow the first in the search for the zero flow. Changing either would move
// about one zero in a thousand to the next millimeter, and so change a table that's already in use.
const lowest_passes = 3
const higher_passes = 4

// Fits by least squares on the logarithms, so that each gauging's relative error counts alike.
// The three numbers are rounded, so that the formula which is printed is the one that's used.
pub fn fit_law(by_stage: [Gauging]) -> PowerLaw {
  points = points_with_flow(by_stage, min_stages: 3)
  zero_flow = best_zero_flow(
    points[0].stage,
    points[points.size - 1].stage,
    lowest_passes,
    zero => regress(points, zero).squared_error,
  )
  line = regress(points, zero_flow)
  PowerLaw {
    coefficient: Positive.of(six_digits(line.intercept.exp())) else fail FitError.not_rising,
    zero_flow,
    exponent: Positive.of(line.slope.round_to(5)) else fail FitError.not_rising,
  }
}

// No control has an exponent below an orifice's, and a smaller one can leap just above its break.
const orifice_exponent = 0.5

// Fits in the same way, but only among the laws that give `start` at the stage `from`, which is
// below all of the gaugings. Returns the zero flow and the exponent, which then settle the
// coefficient. An exponent that's too small is held at an orifice's, and the zero is fitted again.
pub fn fit_through(from: Stage, start: Positive, by_stage: [Gauging]) -> (Finite, Positive) {
  claim if succeeds { result.1 >= 0.5 }

  points = points_with_flow(by_stage, min_stages: 2)
  anchor = Point { stage: F64(from), log_discharge: start.ln() }
  zero_flow = best_zero_flow(
    anchor.stage,
    points[points.size - 1].stage,
    higher_passes,
    zero => regress_through(anchor, points, zero).squared_error,
  )
  line = regress_through(anchor, points, zero_flow)
  exponent = Positive.of(line.slope.round_to(5)) else fail FitError.not_rising
  if exponent >= orifice_exponent { return (zero_flow, exponent) }

  held = best_zero_flow(
    anchor.stage,
    points[points.size - 1].stage,
    higher_passes,
    zero => orifice_through(anchor, points, zero).squared_error,
  )
  (held, orifice_exponent)
}

type Point { stage: F64, log_discharge: F64 }
type Line { intercept: F64, slope: F64, squared_error: F64 }

fn points_with_flow(by_stage: [Gauging], min_stages: Int) -> List<Point> {
  points = by_stage
    .filter(gauging => gauging.discharge > 0.0)
    .map(gauging => Point { stage: F64(gauging.stage), log_discharge: gauging.discharge.ln() })
  stages = Set.of(points.map(point => point.stage.bits()))
  if stages.size < min_stages { fail FitError.too_few_stages }
  points
}

// The logarithms of the depth above `zero_flow`, and of the discharge.
fn Point.logs(self, zero_flow: F64) -> (F64, F64) { ((@stage - zero_flow).ln(), @log_discharge) }

// Regresses the logarithm of discharge on that of the depth above `zero_flow`.
fn regress(points: [Point], zero_flow: F64) -> Line {
  pairs = points.map(point => point.logs(zero_flow))
  mean_x = pairs.sum(((x, _)) => x) / F64(pairs.size)
  mean_y = pairs.sum(((_, y)) => y) / F64(pairs.size)
  best_line(pairs, through: (mean_x, mean_y))
}

fn regress_through(anchor: Point, points: [Point], zero_flow: F64) -> Line {
  best_line(points.map(point => point.logs(zero_flow)), through: anchor.logs(zero_flow))
}

fn orifice_through(anchor: Point, points: [Point], zero_flow: F64) -> Line {
  pairs = points.map(point => point.logs(zero_flow))
  line_with_slope(pairs, through: anchor.logs(zero_flow), slope: orifice_exponent)
}

fn best_line(pairs: [(F64, F64)], through: (F64, F64)) -> Line {
  (x0, y0) = through
  slope = pairs.sum(((x, y)) => (x - x0) * (y - y0)) / pairs.sum(((x, _)) => (x - x0).powi(2))
  line_with_slope(pairs, through, slope)
}

fn line_with_slope(pairs: [(F64, F64)], through: (F64, F64), slope: F64) -> Line {
  (x0, y0) = through
  intercept = y0 - slope * x0
  Line {
    intercept,
    slope,
    squared_error: pairs.sum(((x, y)) => (y - intercept - slope * x).powi(2)),
  }
}
