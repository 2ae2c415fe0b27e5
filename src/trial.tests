// These tests run the real C model, and check the table's text against the rules in README.md.
import grants
import sim
import ./gaugings { Gauging }
import ./hydraulics { Roughness, Slope }
import ./power_law { PowerLaw }
import ./stage_table { StageTable }

table Survey | top_mm: Int {
  bench      | 5000
  compound   | 5000
  uneven     | 5200
}

// These stages are above the bed and below the top of every survey.
type GaugedMm = Int where 1 <= it <= 5000

fn open_survey(survey: Survey, slope: Slope) -> Model {
  Model.open(grants.readable("testdata/surveys"), "{survey.name}.csv", slope)
}

// Q = 10 h^2
const rating_from_datum = Rating(PowerLaw { coefficient: 10.0, zero_flow: 0.0, exponent: 2.0 })

// A row as a reader of the file sees it, in millimeters and liters per second.
type Printed { stage: Int, discharge: Int, source: Text }

fn read_back(stage_table: StageTable) -> List<Printed> {
  stage_table.to_csv().lines()[1..].map(line => {
    [stage, discharge, source] = line.split(',').list() else panic("a row has three cells")
    Printed { stage: thousandths(stage), discharge: thousandths(discharge), source }
  })
}

fn thousandths(number: Str) -> Int {
  expect number.cut('.').1?.size == 3
  number.replace(".", "").to_int() else panic("it's a number")
}

test "the written table matches a plain reading of the rules" (
  survey: Survey,
  slope: Slope,
  roughness: Roughness,
  gauged: [GaugedMm; 3],
  step: Step,
) {
  var model = open_survey(survey, slope)
  expect model.set_roughness(model.zones()[0].name, roughness)
  lowest = gauged.min() else panic("there are three")
  join = gauged.max() else panic("there are three")
  flood = lowest + Sim.below(survey.top_mm - lowest + 1)
  modeled = model.discharges(List.filled_by(survey.top_mm + 1, mm => F64(mm) / 1000.0))
  gaugings = Gaugings.of(gauged.map(mm => Gauging { stage: Meters.units(mm), discharge: 1.0 }))
  rows = read_back(
    Trial.new(model, gaugings, rating_from_datum, Meters.units(flood)).extend(step).stage_table
  )

  stages = List.filled_by(flood - lowest + 1, i => lowest + i)
  expect rows.map(row => row.stage)
    == stages.filter(mm => mm % step == 0 or [lowest, join, flood].has(mm))
  expect rows.map(row => row.discharge).is_sorted()

  // In these units, Q = 10 h^2 is mm^2 / 100. Each rounding moves a value by up to half a liter.
  var peak = modeled[join], reached = join
  for row in rows {
    if row.stage <= join {
      expect row.source == "measured" and (100 * row.discharge - row.stage * row.stage).abs() <= 50
      continue
    }

    for mm in reached..=row.stage { peak = max(peak, modeled[mm]) }
    reached = row.stage
    expected = F64(join * join) / 100.0 + 1000.0 * (peak - modeled[join])
    expect row.source == "extrapolated" and (F64(row.discharge) - expected).abs() <= 1.5
  }
}

test "rounding leaves measured rows alone, and moves others as little as it can without a fall" (
  survey: Survey,
  slope: Slope,
  gauged: [GaugedMm; 2],
  figures: Figures,
) {
  gaugings = Gaugings.of(gauged.map(mm => Gauging { stage: Meters.units(mm), discharge: 1.0 }))
  trial = Trial.new(open_survey(survey, slope), gaugings, rating_from_datum, 5)
  step = each(1, 250)
  plain = read_back(trial.extend(step).stage_table)
  rounded = read_back(trial.extend(step, figures).stage_table)
  expect rounded.size == plain.size and rounded.map(row => row.discharge).is_sorted()

  last_measured = plain.last_where(row => row.source == "measured") else panic("the first is")
  for i, row in rounded {
    expect Printed { ..row, discharge: plain[i].discharge } == plain[i]
    moved = row.discharge - plain[i].discharge
    if row.source == "measured" {
      expect moved == 0
      continue
    }

    unit = Int.pow(10, max("{plain[i].discharge}".size - figures, 0))
    expect row.discharge % unit == 0 and moved.abs() < unit
    expect 2 * moved > -unit
    if 2 * moved > unit { expect row.discharge - unit < last_measured.discharge }
  }
}

test "a flood can reach the very top of a survey" {
  gaugings = Gaugings.of([Gauging { stage: 1, discharge: 10.0 }])
  trial = Trial.new(open_survey(:uneven, 0.001), gaugings, rating_from_datum, 5.2)
  expect trial.extend(10).stage_table.rows.last()?.stage == 5.2
}

test "the model's largest discharge is finite, and is refused as too large to write" {
  model = Model.open(grants.readable("testdata/surveys"), "vast.csv", 1.0)
  gaugings = Gaugings.of([Gauging { stage: 10_000, discharge: 10.0 }])
  expect Trial.new(model, gaugings, rating_from_datum, 10_000).extend(10) fails TooLarge {}
}

test "the survey's bed and top are compared with stages to the millimeter" {
  expect upland_trial(312.408, 314.007) succeeds
  expect upland_trial(314.007, 314.007) succeeds
  expect upland_trial(312.407, 314.007) fails Mismatch.dry_at_join(312.407, _)
  expect upland_trial(312.408, 314.008) fails Mismatch.above_survey(314.008, _)
}

fn upland_trial(gauged: Stage, flood: Stage) -> Trial {
  model = Model.open(grants.readable("testdata/surveys"), "upland.csv", 0.001)
  Trial.new(
    model,
    Gaugings.of([Gauging { stage: gauged, discharge: 1.0 }]),
    rating_from_datum,
    flood,
  )
}

test "a rating that's fitted again, but is too large to list, isn't kept" {
  gaugings = Gaugings.parse("stage,discharge\n1,1\n2,4\n3,9\n4,1e16\n5,1e20\n")
  var trial = Trial.new(open_survey(:compound, 0.001), gaugings, rating_from_datum, 5)
  expect trial.refit([3]) fails TooLarge {}
  expect trial.rating == rating_from_datum
}
