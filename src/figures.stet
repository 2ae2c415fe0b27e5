// Rounds a discharge to significant figures.
import ./units { Discharge, Flow, TooLarge }

pub type Figures = Int where 2 <= it <= 6, "there have to be from 2 to 6 significant figures"

// One unit in the last of a discharge's significant figures. It's never less than 0.001, since a
// discharge has no figures beyond that.
fn last_unit(discharge: Discharge, figures: Figures) -> Flow {
  limit = Int.pow(10, figures)
  var kept = discharge.units, unit = 1
  while kept >= limit {
    kept /= 10
    unit *= 10
  }

  Flow.units(unit)
}

// Returns the nearest discharge that has no more than these figures and isn't below `at_least`. An
// exact half goes up.
pub fn round_to_figures(discharge: Discharge, figures: Figures, at_least: Discharge) -> Discharge {
  require at_least <= discharge

  unit = last_unit(discharge, figures)
  excess = Flow.units(discharge.units % unit.units)
  below = discharge - excess
  if excess < unit - excess and below >= at_least { return below }
  below.checked_add(unit) else fail TooLarge {}
}
