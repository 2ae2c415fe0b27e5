// A power law, and how one is fitted to gaugings: Q = coefficient * (stage - zero_flow)^exponent.
import ./gaugings { Gauging }
import ./units { Stage }

pub type Finite = F64 where it.is_finite(), "has to be a finite number"
pub type Positive = F64 where it.is_finite() and it > 0.0, "has to be above zero"

pub data PowerLaw { coefficient: Positive, zero_flow: Finite, exponent: Positive }

// The discharge before it's rounded.
pub fn PowerLaw.flow(self, stage: Stage) -> F64 {
  depth = F64(stage) - @zero_flow
  if depth > 0.0 { @coefficient * depth.pow(@exponent) } else { 0.0 }
}

pub fn PowerLaw.formula(self) -> Text {
  sign = if @zero_flow < 0.0 { "+" } else { "-" }
  "Q = {@coefficient} (h {sign} {@zero_flow.abs()})^{@exponent}"
}

pub table FitError | message: Str {
  too_few_stages   | "a rating needs gaugings with flow at three different stages"
  not_rising       | "no rising power law fits these gaugings"
}

FitError is Shown {
  fn text(self) -> Text { @message }
}

// Fits by least squares on the logarithms, so that each gauging's relative error counts alike.
// The three numbers are rounded, so that the formula which is printed is the one that's used.
pub fn PowerLaw.fit(by_stage: [Gauging]) -> PowerLaw {
  points = by_stage
    .filter(gauging => gauging.discharge > 0.0)
    .map(gauging => Point { stage: F64(gauging.stage), log_discharge: gauging.discharge.ln() })
  if Set.of(points.map(point => point.stage.bits())).size < 3 { fail FitError.too_few_stages }

  zero_flow = best_zero_flow(points).round_to(3)
  line = regress(points, zero_flow)
  PowerLaw {
    coefficient: Positive.of(six_digits(line.intercept.exp())) else fail FitError.not_rising,
    zero_flow,
    exponent: Positive.of(line.slope.round_to(5)) else fail FitError.not_rising,
  }
}

type Point { stage: F64, log_discharge: F64 }
type Line { intercept: F64, slope: F64, squared_error: F64 }

// Regresses the logarithm of discharge on that of the depth above `zero_flow`.
fn regress(points: [Point], zero_flow: F64) -> Line {
  pairs = points.map(point => ((point.stage - zero_flow).ln(), point.log_discharge))
  mean_x = pairs.sum(((x, _)) => x) / F64(pairs.size)
  mean_y = pairs.sum(((_, y)) => y) / F64(pairs.size)
  slope =
    pairs.sum(((x, y)) => (x - mean_x) * (y - mean_y)) / pairs.sum(((x, _)) => (x - mean_x).powi(2))
  intercept = mean_y - slope * mean_x
  Line {
    intercept,
    slope,
    squared_error: pairs.sum(((x, y)) => (y - intercept - slope * x).powi(2)),
  }
}

const grid_steps = 100
const grid_passes = 4

// Searches from a millimeter below the lowest point down to ten times the points' range of stage.
// Scattered gaugings can favor an ever deeper zero, while the curve through them hardly changes.
// The error may have several minima, so each pass scans a grid, and the next scans around its best.
fn best_zero_flow(points: [Point]) -> F64 {
  lowest = points[0].stage
  range = points[points.size - 1].stage - lowest
  var low = F64.ln(0.001), high = F64.ln(10.0 * range)
  for _ in 0..grid_passes {
    log_depths = List.filled_by(grid_steps + 1, i => low + (high - low) * F64(i) / F64(grid_steps))
    best = log_depths.find_min_by(
      log_depth => regress(points, lowest - log_depth.exp()).squared_error
    ) else panic("the grid isn't empty")
    low = log_depths[max(best - 1, 0)]
    high = log_depths[min(best + 1, grid_steps)]
  }

  lowest - ((low + high) / 2.0).exp()
}

// Rounds to six significant digits. Zero and infinity have no digits, and stay as they are.
pub fn six_digits(value: F64) -> F64 {
  magnitude = value.log10().floor().to_int(-300, 300) else return value
  digits = (value / F64.powi(10.0, magnitude - 5)).round().to_int() else panic("it has six digits")
  F64.from_decimal(digits, magnitude - 5)
}
