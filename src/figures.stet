// Rounds a discharge to significant figures.
import ./units { Discharge, Flow, TooLarge, has_room_to_round }

pub type Figures = Int where 2 <= it <= 6, "there have to be from 2 to 6 significant figures"

// A discharge of this many liters per second needs no more than these significant figures.
pub spec fn has_figures(liters: Int, figures: Figures) -> Bool {
  decreases liters

  liters < Int.power(10, figures) or (liters % 10 == 0 and has_figures(liters / 10, figures))
}

// One unit in the last of those figures, in liters per second.
spec fn figure_unit(liters: Int, figures: Figures) -> Int {
  decreases liters
  claim result >= 1

  if liters < Int.power(10, figures) { 1 } else { 10 * figure_unit(liters / 10, figures) }
}

// Of all discharges that have these figures and aren't below `at_least`, `rounded` is the nearest
// to `exact`, or the higher of two that tie.
pub spec fn is_nearest(
  rounded: Discharge,
  exact: Discharge,
  figures: Figures,
  at_least: Discharge,
) -> Bool {
  has_figures(rounded.units, figures) and rounded >= at_least and every other: Discharge {
    if has_figures(other.units, figures) and other >= at_least {
      if other < rounded {
        exact - other >= rounded - exact
      } else {
        other == rounded or other - exact > exact - rounded
      }
    }
  }
}

// They differ by less than one unit in the last of `exact`'s significant figures.
pub spec fn is_within_a_unit(rounded: Discharge, exact: Discharge, figures: Figures) -> Bool {
  unit = figure_unit(exact.units, figures)
  -unit < rounded.units - exact.units < unit
}

// The multiples of the unit on each side have these figures, and nothing between them does.
proof fn neighbors(liters: Int, figures: Figures) {
  require liters >= 0
  decreases liters

  spec unit = figure_unit(liters, figures)
  spec below = liters - liters % unit
  claim has_figures(below, figures) and has_figures(below + unit, figures)
  claim every other in below + 1..below + unit { not has_figures(other, figures) }
  claim below >= min(liters, Int.power(10, figures))

  if liters >= Int.power(10, figures) { neighbors(liters / 10, figures) }
}

// One unit in the last of a discharge's significant figures. It's never less than 0.001, since a
// discharge has no figures beyond that.
fn last_unit(discharge: Discharge, figures: Figures) -> Flow {
  claim never panics
  claim result.units == figure_unit(discharge.units, figures)
  claim result.units <= max(discharge.units, 1)

  limit = Int.pow(10, figures)
  var kept = discharge.units, unit = 1
  while kept >= limit {
    invariant unit >= 1
      and kept >= 0
      and kept * unit <= discharge.units
      and (unit == 1 or kept >= 1)
    invariant figure_unit(discharge.units, figures) == unit * figure_unit(kept, figures)

    kept /= 10
    unit *= 10
  }

  Flow.units(unit)
}

// Returns the nearest discharge that has no more than these figures and isn't below `at_least`. An
// exact half goes up.
pub fn round_to_figures(discharge: Discharge, figures: Figures, at_least: Discharge) -> Discharge {
  require at_least <= discharge
  claim never panics
  claim if has_room_to_round(discharge) { succeeds }
  claim if succeeds { is_nearest(result, discharge, figures, at_least) }
  claim if succeeds { is_within_a_unit(result, discharge, figures) }
  claim if has_figures(discharge.units, figures) { succeeds and result == discharge }

  proof neighbors(discharge.units, figures)
  unit = last_unit(discharge, figures)
  excess = Flow.units(discharge.units % unit.units)
  below = discharge - excess
  if excess < unit - excess and below >= at_least { return below }
  below.checked_add(unit) else fail TooLarge {}
}
