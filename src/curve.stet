// The final curve, which is the fitted rating up to the highest gauging and the model's above it.
// It has a discharge for every millimeter, so it's the same whatever step a table is printed at.
import ./gaugings { Gaugings }
import ./rating { Rating }
import ./units { Discharge, Meters, Stage, TooLarge, is_in_range }

// `measured` runs from the lowest gauging to the joining stage, and `extension` runs on from there.
// Both include the joining stage. `modeled` is what the model gave at the extension's stages.
pub type Curve {
  pub readonly rating: Rating,
  pub readonly lowest: Stage,
  pub readonly join: Stage,
  pub readonly rating_at_join: Discharge,
  pub readonly measured: List<Discharge>,
  pub readonly extension: List<Discharge>,
  pub readonly modeled: List<Discharge>,
}
  claim @lowest <= @join and @measured.size == (@join - @lowest).units + 1 and @extension.size > 0
  claim follows_rating(@measured, @rating, @lowest)
  claim @rating.discharge(@join) == @rating_at_join and @measured.last() == @rating_at_join
  claim never_falls(@measured) and never_falls(@extension)
  claim continues(@extension, @rating_at_join, @modeled)

spec fn follows_rating(discharges: [Discharge], rating: Rating, from: Stage) -> Bool {
  every i, discharge in discharges {
    Stage.of(from + Meters.units(i)) is some(stage) and rating.discharge(stage) == discharge
  }
}

spec fn never_falls(discharges: [Discharge]) -> Bool {
  every i in 0..discharges.size {
    every j in i..discharges.size { discharges[i] <= discharges[j] }
  }
}

// A power law rises, so only rounding in a nearly flat one could cause this. No such rating is
// known, but `pow` doesn't promise that there's none.
pub data RatingFalls { stage: Meters }

RatingFalls is Shown {
  fn text(self) -> Text { "the rating's discharge falls at {@stage} m" }
}

// Between these stages, the rating's discharge is in range and never falls.
pub spec fn is_sound(rating: Rating, from: Stage, to: Stage) -> Bool {
  every high: Stage {
    if from <= high <= to {
      is_in_range(rating.discharge(high)) and every low: Stage {
        if from <= low <= high
            and rating.discharge(low) is some(lower)
            and rating.discharge(high) is some(upper) {
          lower <= upper
        }
      }
    }
  }
}

// `modeled` has the model's discharge at the highest gauging, and at each millimeter above it.
pub fn Curve.new(rating: Rating, gaugings: Gaugings, modeled: [Discharge]) -> Curve {
  require modeled.size > 0
  proved require modeled.size > 0
  claim never panics
  claim if is_sound(rating, gaugings.lowest(), gaugings.highest())
      and every discharge in modeled { is_in_range(discharge) } {
    succeeds
  }

  claim if succeeds {
    identical(result.rating, rating)
      and result.lowest == gaugings.lowest()
      and result.join == gaugings.highest()
      and result.modeled == modeled
  }

  lowest = gaugings.lowest()
  join = gaugings.highest()
  measured = tabulate(rating, lowest, join)
  refuse_fall(measured, lowest)
  rating_at_join = measured[measured.size - 1]
  extension = extend(rating_at_join, modeled)
  Curve { rating, lowest, join, rating_at_join, measured, extension, modeled }
}

fn tabulate(rating: Rating, from: Stage, to: Stage) -> List<Discharge> {
  require from <= to
  claim if is_sound(rating, from, to) { succeeds and never_falls(result) }
  claim if succeeds {
    result.size == (to - from).units + 1 and follows_rating(result, rating, from)
  }

  var discharges = List<Discharge>()
  for i in 0..(to - from).units + 1 {
    stage: Stage = from + Meters.units(i)
    discharge = rating.discharge(stage) else fail TooLarge {}
    discharges.push(discharge)
  }

  discharges
}

// `discharges` has one for each millimeter, starting at `from`.
fn refuse_fall(discharges: [Discharge], from: Stage) {
  claim succeeds == never_falls(discharges)

  for i in 1..discharges.size {
    if discharges[i] < discharges[i - 1] { fail RatingFalls { stage: from + Meters.units(i) } }
  }
}

// The extension begins at exactly `start`, and gains just what the model has gained since the
// joining stage. Where that would lower it, it stays level.
spec fn continues(extension: [Discharge], start: Discharge, modeled: [Discharge]) -> Bool {
  extension.size == modeled.size and extension.first() == start and every i in 1..modeled.size {
    extension[i] == max(extension[i - 1], start + modeled[i] - modeled[0])
  }
}

fn extend(start: Discharge, modeled: [Discharge]) -> List<Discharge> {
  require modeled.size > 0
  claim if succeeds { continues(result, start, modeled) and never_falls(result) }

  // It never jumps: no millimeter adds more than it does in the model.
  claim if succeeds {
    every i in 1..result.size {
      result[i] - result[i - 1] <= max(modeled[i] - modeled[i - 1], 0)
    }
  }

  claim fails
    == any discharge in modeled { (start + discharge - modeled[0]).units > Int.max_value() }

  var extension = List<Discharge>(), level = start
  for i, discharge in modeled {
    invariant if i == 0 {
      level == start
    } else {
      extension.first() == start and level == extension[i - 1]
    }

    shifted = (discharge - modeled[0]).checked_add(start) else fail TooLarge {}
    if shifted > level { level = shifted }
    extension.push(level)
  }

  extension
}

pub fn Curve.model_at_join(self) -> Discharge { @modeled[0] }

pub fn Curve.covers(self, stage: Stage) -> Bool {
  @lowest <= stage and (stage - @join).units < @extension.size
}

pub fn Curve.at(self, stage: Stage) -> Discharge {
  require @covers(stage)
  claim if stage <= @join { @rating.discharge(stage) == result }
  claim if stage >= @join { result == @extension[(stage - @join).units] }

  if stage <= @join {
    @measured[(stage - @lowest).units]
  } else {
    @extension[(stage - @join).units]
  }
}

// The first and last stages at which the curve is held level because the model has fallen.
pub fn Curve.held_range(self) -> (Meters, Meters)? {
  var range: (Meters, Meters)? = none
  for i, discharge in @extension {
    if discharge - @rating_at_join > @modeled[i] - @model_at_join() {
      stage = @join + Meters.units(i)
      range = (range?.0 else stage, stage)
    }
  }

  range
}
