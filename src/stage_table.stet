// The table that's written, with a row for each step of stage.
import csv
import ./curve { Curve }
import ./figures { Figures, is_nearest, is_within_a_unit, round_to_figures }
import ./rating { Rating, is_break }
import ./units { Discharge, Meters, Stage, has_room_to_round }

pub type Step = Int where it >= 1, "a step has to be at least 1 mm"
pub type Source = measured | extrapolated
pub data Row { stage: Stage, discharge: Discharge, source: Source }

pub type StageTable { pub readonly rows: List<Row> }
  // Stage rises strictly, and discharge never falls.
  claim every i in 1..@rows.size {
    @rows[i - 1].stage < @rows[i].stage and @rows[i - 1].discharge <= @rows[i].discharge
  }

// A row is due at the lowest gauging, the joining stage, the flood stage, each break and each
// multiple of `step` millimeters, but never below the lowest gauging or above the flood stage.
pub spec fn is_due(
  stage: Stage,
  rating: Rating,
  lowest: Stage,
  join: Stage,
  flood: Stage,
  step: Step,
) -> Bool {
  is_landmark = stage == lowest or stage == join or stage == flood
  lowest <= stage <= flood and (is_landmark or is_break(rating, stage) or stage.units % step == 0)
}

pub spec fn has_stage(rows: [Row], stage: Stage) -> Bool {
  any row in rows { row.stage == stage }
}

// The row has the curve's discharge. Above the joining stage that's rounded to any `figures`,
// though never to less than the discharge at the join.
pub spec fn shows(row: Row, curve: Curve, figures: Figures?) -> Bool {
  curve.covers(row.stage)
    and if row.stage > curve.join and figures is some(count) {
      is_nearest(row.discharge, curve.at(row.stage), count, curve.rating_at_join)
        and is_within_a_unit(row.discharge, curve.at(row.stage), count)
    } else {
      row.discharge == curve.at(row.stage)
    }
}

// With `figures`, the extrapolated rows are rounded to that many.
pub fn StageTable.new(
  curve: Curve,
  flood: Stage,
  step: Step,
  figures: Figures? = none,
) -> StageTable {
  require curve.covers(flood)
  proved require curve.covers(flood)
  claim never panics
  claim if figures is none or every discharge in curve.extension { has_room_to_round(discharge) } {
    succeeds
  }

  // It has every row that's due, and no other, from the lowest gauging to the flood stage.
  claim if succeeds {
    every stage: Stage {
      has_stage(result.rows, stage)
        == is_due(stage, curve.rating, curve.lowest, curve.join, flood, step)
    }
  }

  claim if succeeds {
    result.rows.first()?.stage == curve.lowest and result.rows.last()?.stage == flood
  }

  // Each row shows the curve. Just those up to the join are measured, and are the rating's own.
  claim if succeeds {
    every row in result.rows {
      shows(row, curve, figures)
        and if row.stage <= curve.join {
          row.source == :measured and curve.rating.discharge(row.stage) == row.discharge
        } else {
          row.source == :extrapolated
        }
    }
  }

  var rows = List<Row>()
  for millimeters in curve.lowest.units..flood.units + 1 {
    invariant every below: Stage {
      if below.units < millimeters
          and is_due(below, curve.rating, curve.lowest, curve.join, flood, step) {
        has_stage(rows, below)
      }
    }

    invariant if millimeters == curve.lowest.units {
      rows.size == 0
    } else {
      rows.size > 0 and rows[0].stage == curve.lowest
    }

    stage: Stage = Meters.units(millimeters)
    is_landmark = stage == curve.lowest or stage == curve.join or stage == flood
    if millimeters % step == 0 or is_landmark or curve.rating.has_break(stage) {
      source: Source = if stage <= curve.join { :measured } else { :extrapolated }
      var discharge = curve.at(stage)
      if source is :extrapolated and figures is some(count) {
        // The last measured row isn't rounded, and the table mustn't fall from it.
        discharge = round_to_figures(discharge, count, at_least: curve.rating_at_join)
      }

      rows.push(Row { stage, discharge, source })
    }
  }

  StageTable { rows }
}

pub const column_names: List<Text> = ["stage", "discharge", "source"]

spec fn csv_line(cells: [Text]) -> [u8] { csv.format_row(cells, cells.size, ',') + "\n".bytes }

// The header, and then a line for each row.
spec fn csv_text(rows: [Row]) -> [u8] {
  csv_line(["stage", "discharge", "source"])
    + rows.flat_map(row => csv_line(["{row.stage}", "{row.discharge}", row.source.name]))
}

pub fn StageTable.to_csv(self) -> Text {
  claim result.bytes == csv_text(@rows)

  var writer = csv.Writer.for_programs(',', line_ending: :lf)
  writer.write_row(column_names)
  for row in @rows {
    writer.write_row(["{row.stage}", "{row.discharge}", row.source.name])
  }

  writer.take_text()
}
