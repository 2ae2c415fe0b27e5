// A station's gaugings and rating, with the open model that's being matched to them.
import ./curve { Curve, is_sound }
import ./departures { Departure, listing }
import ./figures { Figures, is_nearest, is_within_a_unit }
import ./gaugings { Gaugings }
import ./hydraulics { Hydraulics, Model }
import ./rating { Breaks, Rating }
import ./stage_table { StageTable, Step, has_stage, is_due, shows }
import ./units { Discharge, Meters, Stage, TooLarge, is_in_range, rounded_discharge }

pub type UpperCount = Int where it >= 1, "there has to be at least one upper gauging"

pub type Trial {
  pub model: Model,
  pub readonly gaugings: Gaugings,
  pub readonly rating: Rating,
  pub readonly flood: Stage,
}
  claim @gaugings.lowest() <= @flood

// A way in which the survey, the gaugings and the flood stage don't fit together.
pub type Mismatch =
  | above_survey(stage: Stage, top: F64)
  | dry_at_join(join: Stage, bed: F64)
  | flood_below_gaugings(lowest: Stage)

Mismatch is Shown {
  fn text(self) -> Text {
    match self {
      :above_survey(stage, top) =>
        "both ends of the survey have to reach {stage} m, but one is at {top} m"
      :dry_at_join(join, bed) => "the highest gauging, at {join} m, isn't above the bed, at {bed} m: check the survey's datum"
      :flood_below_gaugings(lowest) => "the flood stage is below the lowest gauging, at {lowest} m"
    }
  }
}

pub fn Trial.new(
  take model: Model,
  take gaugings: Gaugings,
  rating: Rating,
  flood: Stage,
) -> Trial {
  claim if succeeds {
    identical(result.gaugings, gaugings)
      and identical(result.rating, rating)
      and result.flood == flood
  }

  // It's accepted just if the survey spans the highest gauging and the flood, and the flood isn't
  // below every gauging.
  claim any Model.extent(_) returned extent {
    succeeds
      == (extent.bed < F64(gaugings.highest()) <= extent.top
        and gaugings.lowest() <= flood
        and F64(flood) <= extent.top)
  }

  extent = model.extent()
  join = gaugings.highest()
  if F64(join) <= extent.bed { fail Mismatch.dry_at_join(join, extent.bed) }
  if flood < gaugings.lowest() { fail Mismatch.flood_below_gaugings(gaugings.lowest()) }
  highest = max(join, flood)
  if F64(highest) > extent.top { fail Mismatch.above_survey(highest, extent.top) }
  Trial { model, gaugings, rating, flood }
}

// The C model was asked about this stage, and this is its answer to the nearest liter per second.
// That answer was finite and not negative.
spec fn model_gave(stage: Meters, discharge: Discharge) -> Bool {
  any Model.discharges(_, stages) returned answers {
    any i in 0..stages.size {
      identical(stages[i], F64(stage))
        and answers.get(i) is some(answer)
        and answer.is_finite()
        and answer >= 0.0
        and rounded_discharge(answer) == discharge
    }
  }
}

// No answer from the C model was too large to write.
spec fn answers_are_in_range() -> Bool {
  every Model.discharges(_, _) returned answers {
    every answer in answers { is_in_range(rounded_discharge(answer)) }
  }
}

fn Trial.modeled(self, stages: [Stage]) -> List<Discharge> {
  claim if answers_are_in_range() {
    succeeds and every discharge in result { is_in_range(discharge) }
  }

  claim if succeeds { result.size == stages.size }
  claim if succeeds {
    every i, stage in stages { model_gave(stage, result[i]) }
  }

  @model.discharges(stages.map(stage => F64(stage)))
    .map(discharge => rounded_discharge(discharge) else fail TooLarge {})
}

pub fn Trial.summary(self) -> Text {
  count = @gaugings.by_stage.size.with_noun("gauging", "gaugings")
  "{count} from {@gaugings.lowest()} m to {@gaugings.highest()} m\n{@rating.formulas()}"
}

fn Trial.settings(self) -> Text {
  zones = @model.zones().map(zone => "{zone.name} {zone.roughness}").join(", ")
  "model: slope {@model.slope().without_exponent()}, roughness {zones}\n"
}

// Shows how far the `count` highest gaugings are from the model as it stands.
pub fn Trial.comparison(self, count: UpperCount) -> Text {
  claim before listing(listed, _) {
    identical(listed.map(departure => departure.gauging), @gaugings.by_stage.last_items(count))
      and every departure in listed { model_gave(departure.gauging.stage, departure.expected) }
  }

  upper = @gaugings.by_stage.last_items(count)
  modeled = @modeled(upper.map(gauging => gauging.stage))
  departures =
    List.filled_by(upper.size, i => Departure { gauging: upper[i], expected: modeled[i] })
  @settings() + listing(departures, "modeled")
}

// Fits the rating again with just these breaks. Returns its formulas, and every gauging's departure
// from it.
pub fn Trial.refit(edit self, breaks: Breaks) -> Text {
  claim if fails { identical(@rating, old @rating) }
  claim if succeeds {
    @rating.higher.map(segment => segment.shape.above) == breaks.sorted()
      and every segment in @rating.higher { segment.shape.exponent >= 0.5 }
  }

  claim identical(@gaugings, old @gaugings) and @flood == old @flood
  claim never uses Hydraulics

  // It lists each gauging once, against the rating that's kept.
  claim if succeeds {
    any listing(listed, _) returned text {
      result.ends_with(text)
        and identical(listed.map(departure => departure.gauging), @gaugings.by_stage)
        and every departure in listed {
          @rating.discharge(departure.gauging.stage) == departure.expected
        }
    }
  }

  rating = Rating.fit(@gaugings, breaks)
  departures = @gaugings.by_stage.map(gauging => Departure {
    gauging,
    expected: rating.discharge(gauging.stage) else fail TooLarge {},
  })

  @rating = rating
  @rating.formulas() + listing(departures, "curve")
}

// A table and the gaugings' departures, which both come from the one curve.
pub type Extended {
  pub readonly curve: Curve,
  pub readonly figures: Figures?,
  pub readonly stage_table: StageTable,
  pub readonly departures: List<Departure>,
}
  claim every row in @stage_table.rows { shows(row, @curve, @figures) }
  claim every departure in @departures {
    is_on(@curve, departure.gauging.stage, departure.expected)
  }

  // The report never contradicts the table.
  claim every departure in @departures {
    every row in @stage_table.rows {
      if row.stage == departure.gauging.stage { row.discharge == departure.expected }
    }
  }

spec fn is_on(curve: Curve, stage: Stage, discharge: Discharge) -> Bool {
  curve.covers(stage) and curve.at(stage) == discharge
}

// Extends the rating to the flood stage with the model as it stands.
pub fn Trial.extend(self, step: Step, figures: Figures? = none) -> Extended {
  // Valid inputs always give a table.
  claim if is_sound(@rating, @gaugings.lowest(), @gaugings.highest()) and answers_are_in_range() {
    succeeds
  }

  claim if succeeds {
    result.stage_table.rows.last()?.stage == @flood and result.figures == figures
  }

  // The table has every row that's due, and no other.
  claim if succeeds {
    every stage: Stage {
      has_stage(result.stage_table.rows, stage)
        == is_due(stage, @rating, @gaugings.lowest(), @gaugings.highest(), @flood, step)
    }
  }

  // A row that some gauging reaches is the rating's own, and no other row passes for measured.
  claim if succeeds {
    every row in result.stage_table.rows {
      if any gauging in @gaugings.by_stage { row.stage <= gauging.stage } {
        row.source == :measured and @rating.discharge(row.stage) == row.discharge
      } else {
        row.source == :extrapolated
          and result.curve.extension.get((row.stage - @gaugings.highest()).units) is some(exact)
          and if figures is some(count) {
            is_nearest(row.discharge, exact, count, result.curve.rating_at_join)
              and is_within_a_unit(row.discharge, exact, count)
          } else {
            row.discharge == exact
          }
      }
    }
  }

  // A row is marked as measured only if flow was gauged at least as high.
  claim if succeeds {
    every row in result.stage_table.rows {
      if row.source == :measured {
        any gauging in @gaugings.by_stage { gauging.discharge > 0.0 and row.stage <= gauging.stage }
      }
    }
  }

  // The extension is built from the model's discharge at each millimeter's own stage.
  claim if succeeds {
    every i, discharge in result.curve.modeled {
      model_gave(@gaugings.highest() + Meters.units(i), discharge)
    }
  }

  // A flood is never understated: before `figures` rounds it, a row has at least the rating's
  // discharge at the join, and all that the model gains from there to the row's own stage.
  claim if succeeds {
    every row in result.stage_table.rows {
      if row.source == :extrapolated {
        result.curve.modeled.get((row.stage - @gaugings.highest()).units) is some(at_row)
          and model_gave(row.stage, at_row)
          and result.curve.at(row.stage)
            >= result.curve.rating_at_join + at_row - result.curve.model_at_join()
      }
    }
  }

  // There's no step at the joining stage.
  claim if succeeds {
    result.curve.rating_at_join == @rating.discharge(@gaugings.highest())
      and result.curve.extension.first() == result.curve.rating_at_join
  }

  // Each gauging has one departure, in order of stage, and it's from the rating's own discharge.
  claim if succeeds {
    identical(result.departures.map(departure => departure.gauging), @gaugings.by_stage)
      and every departure in result.departures {
        @rating.discharge(departure.gauging.stage) == departure.expected
      }
  }

  join = @gaugings.highest()
  stages = each_millimeter(join, max(@flood, join))
  curve = Curve.new(@rating, @gaugings, @modeled(stages))
  stage_table = StageTable.new(curve, @flood, step, figures)
  departures =
    @gaugings.by_stage.map(gauging => Departure { gauging, expected: curve.at(gauging.stage) })
  Extended { curve, figures, stage_table, departures }
}

// The extension is shifted from the model's discharge at the join, so it's all raised if that's in
// a dip. Returns the stage of the peak before such a dip, or none if there's no dip or no
// extension.
pub fn Trial.peak_below_join(self) -> Stage? {
  claim if answers_are_in_range() { succeeds }
  claim if @flood <= @gaugings.highest() { succeeds and result is none }

  // It looks at the model's discharge for each millimeter from the lowest gauging to the highest.
  claim if succeeds and @flood > @gaugings.highest() {
    any Trial.modeled(_, _) returned modeled {
      modeled.size == (@gaugings.highest() - @gaugings.lowest()).units + 1
        and every i, discharge in modeled {
          model_gave(@gaugings.lowest() + Meters.units(i), discharge)
        }
        and (result is none) == modeled.all(discharge => discharge <= modeled[modeled.size - 1])
        and if result is some(stage) {
          is_first_greatest(modeled, (stage - @gaugings.lowest()).units)
        }
    }
  }

  if @flood <= @gaugings.highest() { return none }
  stages = each_millimeter(@gaugings.lowest(), @gaugings.highest())
  modeled = @modeled(stages)
  peak = modeled.find_max_by(discharge => discharge) else panic("there's one for the join")
  if modeled[peak] > modeled[modeled.size - 1] { stages[peak] } else { none }
}

spec fn is_first_greatest(discharges: [Discharge], at: Int) -> Bool {
  0 <= at < discharges.size and every i, discharge in discharges {
    if i < at { discharge < discharges[at] } else { discharge <= discharges[at] }
  }
}

fn each_millimeter(from: Stage, to: Stage) -> List<Stage> {
  proved require from <= to
  claim never panics

  List<Stage>.filled_by((to - from).units + 1, i => from + Meters.units(i))
}

// Says how the model was joined on and how the table was rounded, and lists every gauging's
// departure from the final curve.
pub fn Trial.report(self, extended: Extended) -> Text {
  claim listing.calls.size == 1
  claim any listing(listed, _) returned text {
    identical(listed, extended.departures) and result.ends_with(text)
  }

  curve = extended.curve
  joining = "join: at {curve.join} m the model's {curve.model_at_join()} is shifted to the rating's {curve.rating_at_join}\n"
  rounding = match extended.figures {
    some(count) => "extrapolated rows are rounded to {count} significant figures\n"
    none => ""
  }

  @settings() + joining + rounding + listing(extended.departures, "curve")
}
