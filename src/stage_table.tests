import ./gaugings { Gaugings }
import ./power_law { PowerLaw, Shape }
import ./units { Flow }

// The gaugings run from -0.13 m to 0.125 m, and the model gains 1 m3/s with each millimeter.
fn sample_curve() -> Curve {
  Curve.new(
    Rating(PowerLaw { coefficient: 10.0, zero_flow: -0.2, exponent: 1.0 }),
    Gaugings.parse("stage,discharge\n-0.13,0.7\n0.125,3.3\n"),
    List.filled_by(200, i => Discharge.of(Flow(i)) else panic("it isn't negative")),
  )
}

fn stages(flood: Stage, step: Step) -> List<Stage> {
  StageTable.new(sample_curve(), flood, step).rows.map(row => row.stage)
}

test "rows are at round stages, and at both ends and the join" {
  expect StageTable.new(sample_curve(), 0.301, 100).to_csv() == """
    stage,discharge,source
    -0.130,0.700,measured
    -0.100,1.000,measured
    0.000,2.000,measured
    0.100,3.000,measured
    0.125,3.250,measured
    0.200,78.250,extrapolated
    0.300,178.250,extrapolated
    0.301,179.250,extrapolated

    """
}

expect stages(0.25, 125) == [-0.13, -0.125, 0, 0.125, 0.25]
expect stages(0.3, Int.max_value()) == [-0.13, 0, 0.125, 0.3]
expect stages(0.05, 100) == [-0.13, -0.1, 0, 0.05]
expect stages(-0.13, 1) == [-0.13]
expect stages(0.324, 1).size == 455

// The segments are Q = 10 (h + 0.2), Q = 20 (h + 0.1) and Q = 40 (h + 0.025), with two more breaks
// that change nothing.
fn split_table(flood: Stage) -> StageTable {
  shapes = [
    Shape { above: -0.15, zero_flow: -0.2, exponent: 1.0 },
    Shape { above: -0.13, zero_flow: -0.2, exponent: 1.0 },
    Shape { above: 0, zero_flow: -0.1, exponent: 1.0 },
    Shape { above: 0.05, zero_flow: -0.025, exponent: 1.0 },
  ]
  gaugings = Gaugings.parse("stage,discharge\n-0.13,0.7\n0.125,6\n")
  rating = Rating.given(sample_curve().rating.lowest_law, shapes, gaugings)
  StageTable.new(Curve.new(rating, gaugings, [0, 1]), flood, 100)
}

test "there's one row at each break from the lowest gauging to the flood stage" {
  expect split_table(0.126).to_csv() == """
    stage,discharge,source
    -0.130,0.700,measured
    -0.100,1.000,measured
    0.000,2.000,measured
    0.050,3.000,measured
    0.100,5.000,measured
    0.125,6.000,measured
    0.126,7.000,extrapolated

    """
  flood = each(Meters(0.049), Meters(0.05))
  expect split_table(flood).rows.map(row => row.stage) == [-0.13, -0.1, 0, flood]
}
