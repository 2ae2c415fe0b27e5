// Searches for a power law's stage of zero flow, E, by its depth below a stage that has flow.

const grid_steps = 100

// The logarithms of two depths, between which to search.
type Span { low: F64, high: F64 }

// Returns the zero below `ceiling` that has the least error, rounded to the millimeter. `top` is
// the highest stage that's being fitted. It searches around each minimum of a first grid, which is
// too coarse to rank two that nearly tie, with `passes` finer ones.
pub fn best_zero_flow(ceiling: F64, top: F64, passes: Int, error_at: fn(F64) -> F64) -> F64 {
  grid = whole_span(top - ceiling).grid()
  errors = grid.map(log_depth => error_at(ceiling - log_depth.exp()))
  var minima = List<F64>()
  for i, error in errors {
    if (i == 0 or error < errors[i - 1]) and (i == grid_steps or error <= errors[i + 1]) {
      minima.push(narrow(ceiling, span_around(grid, i), passes, error_at))
    }
  }

  best = minima.min_by(error_at) else panic("the grid's least error is a minimum")
  best.round_to(3)
}

// From a millimeter down to ten times the height of the gaugings above the ceiling. Scattered
// gaugings can favor an ever deeper zero, while the curve through them hardly changes.
fn whole_span(height: F64) -> Span { Span { low: F64.ln(0.001), high: F64.ln(10.0 * height) } }

fn Span.grid(self) -> List<F64> {
  List.filled_by(grid_steps + 1, i => @low + (@high - @low) * F64(i) / F64(grid_steps))
}

fn span_around(grid: [F64], at: Int) -> Span {
  Span { low: grid[max(at - 1, 0)], high: grid[min(at + 1, grid_steps)] }
}

// Each pass scans a grid, and the next scans around its best.
fn narrow(ceiling: F64, around: Span, passes: Int, error_at: fn(F64) -> F64) -> F64 {
  var span = around
  for _ in 0..passes {
    grid = span.grid()
    best = grid.find_min_by(log_depth => error_at(ceiling - log_depth.exp()))
      else panic("the grid isn't empty")
    span = span_around(grid, best)
  }

  ceiling - ((span.low + span.high) / 2.0).exp()
}
