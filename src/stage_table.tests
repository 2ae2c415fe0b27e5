import ./gaugings { Gaugings }
import ./power_law { PowerLaw }
import ./rating { Rating }
import ./units { Flow }

// The gaugings run from -0.13 m to 0.125 m, and the model gains 1 m3/s with each millimeter.
fn sample_curve() -> Curve {
  Curve.new(
    Rating(PowerLaw { coefficient: 10.0, zero_flow: -0.2, exponent: 1.0 }),
    Gaugings.parse("stage,discharge\n-0.13,0.7\n0.125,3.3\n"),
    List.filled_by(200, i => Discharge.of(Flow(i)) else panic("it isn't negative")),
  )
}

fn stages(flood: Stage, step: Step) -> List<Stage> {
  StageTable.new(sample_curve(), flood, step).rows.map(row => row.stage)
}

test "rows are at round stages, and at both ends and the join" {
  expect StageTable.new(sample_curve(), 0.301, 100).to_csv() == """
    stage,discharge,source
    -0.130,0.700,measured
    -0.100,1.000,measured
    0.000,2.000,measured
    0.100,3.000,measured
    0.125,3.250,measured
    0.200,78.250,extrapolated
    0.300,178.250,extrapolated
    0.301,179.250,extrapolated

    """
}

expect stages(0.25, 125) == [-0.13, -0.125, 0, 0.125, 0.25]
expect stages(0.3, Int.max_value()) == [-0.13, 0, 0.125, 0.3]
expect stages(0.05, 100) == [-0.13, -0.1, 0, 0.05]
expect stages(-0.13, 1) == [-0.13]
expect stages(0.324, 1).size == 455
