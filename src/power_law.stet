// A power law, and how one is fitted to gaugings: Q = coefficient * (stage - zero_flow)^exponent.
import ./gaugings { Gauging }
import ./units { Stage }

pub type Finite = F64 where it.is_finite(), "has to be a finite number"
pub type Positive = F64 where it.is_finite() and it > 0.0, "has to be above zero"

pub data PowerLaw { coefficient: Positive, zero_flow: Finite, exponent: Positive }

// The discharge before it's rounded.
pub fn PowerLaw.flow(self, stage: Stage) -> F64 {
  depth = F64(stage) - @zero_flow
  if depth > 0.0 { @coefficient * depth.pow(@exponent) } else { 0.0 }
}

pub fn PowerLaw.formula(self) -> Text {
  sign = if @zero_flow < 0.0 { "+" } else { "-" }
  "Q = {@coefficient} (h {sign} {@zero_flow.abs()})^{@exponent}"
}

// The messages are for a rating with no breaks.
pub table FitError | message: Str {
  too_few_stages   | "a rating needs gaugings with flow at three different stages"
  not_rising       | "no rising power law fits these gaugings"
}

FitError is Shown {
  fn text(self) -> Text { @message }
}

// Fits by least squares on the logarithms, so that each gauging's relative error counts alike.
// The three numbers are rounded, so that the formula which is printed is the one that's used.
pub fn PowerLaw.fit(by_stage: [Gauging]) -> PowerLaw {
  points = points_with_flow(by_stage, min_stages: 3)
  lowest = points[0].stage
  zero_flow = best_zero_flow(lowest, points, lowest_passes, zero => regress(points, zero))
  line = regress(points, zero_flow)
  PowerLaw {
    coefficient: Positive.of(six_digits(line.intercept.exp())) else fail FitError.not_rising,
    zero_flow,
    exponent: Positive.of(line.slope.round_to(5)) else fail FitError.not_rising,
  }
}

// No control has an exponent below an orifice's, and a smaller one can leap just above its break.
const orifice_exponent = 0.5

// Fits in the same way, but only among the laws that give `start` at the stage `from`, which is
// below all of the gaugings. Returns the zero flow and the exponent, which then settle the
// coefficient. An exponent that's too small is held at an orifice's, and the zero is fitted again.
pub fn fit_through(from: Stage, start: Positive, by_stage: [Gauging]) -> (Finite, Positive) {
  claim if succeeds { result.1 >= 0.5 }

  points = points_with_flow(by_stage, min_stages: 2)
  anchor = Point { stage: F64(from), log_discharge: start.ln() }
  zero_flow = best_zero_flow(
    anchor.stage,
    points,
    higher_passes,
    zero => regress_through(anchor, points, zero),
  )
  line = regress_through(anchor, points, zero_flow)
  exponent = Positive.of(line.slope.round_to(5)) else fail FitError.not_rising
  if exponent >= orifice_exponent { return (zero_flow, exponent) }

  held = best_zero_flow(
    anchor.stage,
    points,
    higher_passes,
    zero => orifice_through(anchor, points, zero),
  )
  (held, orifice_exponent)
}

type Point { stage: F64, log_discharge: F64 }
type Line { intercept: F64, slope: F64, squared_error: F64 }

fn points_with_flow(by_stage: [Gauging], min_stages: Int) -> List<Point> {
  points = by_stage
    .filter(gauging => gauging.discharge > 0.0)
    .map(gauging => Point { stage: F64(gauging.stage), log_discharge: gauging.discharge.ln() })
  stages = Set.of(points.map(point => point.stage.bits()))
  if stages.size < min_stages { fail FitError.too_few_stages }
  points
}

// The logarithms of the depth above `zero_flow`, and of the discharge.
fn Point.logs(self, zero_flow: F64) -> (F64, F64) { ((@stage - zero_flow).ln(), @log_discharge) }

// Regresses the logarithm of discharge on that of the depth above `zero_flow`.
fn regress(points: [Point], zero_flow: F64) -> Line {
  pairs = points.map(point => point.logs(zero_flow))
  mean_x = pairs.sum(((x, _)) => x) / F64(pairs.size)
  mean_y = pairs.sum(((_, y)) => y) / F64(pairs.size)
  best_line(pairs, through: (mean_x, mean_y))
}

fn regress_through(anchor: Point, points: [Point], zero_flow: F64) -> Line {
  best_line(points.map(point => point.logs(zero_flow)), through: anchor.logs(zero_flow))
}

fn orifice_through(anchor: Point, points: [Point], zero_flow: F64) -> Line {
  pairs = points.map(point => point.logs(zero_flow))
  line_with_slope(pairs, through: anchor.logs(zero_flow), slope: orifice_exponent)
}

fn best_line(pairs: [(F64, F64)], through: (F64, F64)) -> Line {
  (x0, y0) = through
  slope = pairs.sum(((x, y)) => (x - x0) * (y - y0)) / pairs.sum(((x, _)) => (x - x0).powi(2))
  line_with_slope(pairs, through, slope)
}

fn line_with_slope(pairs: [(F64, F64)], through: (F64, F64), slope: F64) -> Line {
  (x0, y0) = through
  intercept = y0 - slope * x0
  Line {
    intercept,
    slope,
    squared_error: pairs.sum(((x, y)) => (y - intercept - slope * x).powi(2)),
  }
}

const grid_steps = 100

// How many finer grids follow the first. Changing either would move about one zero in a thousand
// to the next millimeter, and so change a table that's already in use.
const lowest_passes = 3
const higher_passes = 4

// The logarithms of two depths, between which to search for the zero flow.
type Span { low: F64, high: F64 }

// From a millimeter below `lowest` down to ten times the highest point's height above it.
// Scattered gaugings can favor an ever deeper zero, while the curve through them hardly changes.
fn whole_span(lowest: F64, points: [Point]) -> Span {
  Span { low: F64.ln(0.001), high: F64.ln(10.0 * (points[points.size - 1].stage - lowest)) }
}

fn Span.grid(self) -> List<F64> {
  List.filled_by(grid_steps + 1, i => @low + (@high - @low) * F64(i) / F64(grid_steps))
}

fn span_around(grid: [F64], at: Int) -> Span {
  Span { low: grid[max(at - 1, 0)], high: grid[min(at + 1, grid_steps)] }
}

// Returns the zero whose line has the least error, rounded to the millimeter. It searches around
// each minimum of the first grid, which is too coarse to rank two that nearly tie.
fn best_zero_flow(lowest: F64, points: [Point], passes: Int, line: fn(F64) -> Line) -> F64 {
  grid = whole_span(lowest, points).grid()
  errors = grid.map(log_depth => line(lowest - log_depth.exp()).squared_error)
  var minima = List<F64>()
  for i, error in errors {
    if (i == 0 or error < errors[i - 1]) and (i == grid_steps or error <= errors[i + 1]) {
      minima.push(narrow(lowest, span_around(grid, i), passes, line))
    }
  }

  best = minima.min_by(zero => line(zero).squared_error)
    else panic("the grid's least error is a minimum")
  best.round_to(3)
}

// Each pass scans a grid, and the next scans around its best.
fn narrow(lowest: F64, around: Span, passes: Int, line: fn(F64) -> Line) -> F64 {
  var span = around
  for _ in 0..passes {
    grid = span.grid()
    best = grid.find_min_by(log_depth => line(lowest - log_depth.exp()).squared_error)
      else panic("the grid isn't empty")
    span = span_around(grid, best)
  }

  lowest - ((span.low + span.high) / 2.0).exp()
}

// Rounds to six significant digits. Zero and infinity have no digits, and stay as they are.
pub fn six_digits(value: F64) -> F64 {
  magnitude = value.log10().floor().to_int(-300, 300) else return value
  digits = (value / F64.powi(10.0, magnitude - 5)).round().to_int() else panic("it has six digits")
  F64.from_decimal(digits, magnitude - 5)
}
