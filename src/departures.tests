import ./units { Stage }

fn departure(stage: Stage, gauged: F64, expected: Discharge) -> Departure {
  Departure { gauging: Gauging { stage, discharge: gauged }, expected }
}

test "each departure is a difference, and a percentage of the curve's discharge" {
  departures = [
    departure(0.2, 0.01, 0),
    departure(1, 9.9999, 10),
    departure(2, 22.0, 20),
    departure(3, 28.0, 40),
  ]
  expect listing(departures, "curve") == """
    stage  gauged   curve  departure  percent
    0.200   0.010   0.000     +0.010      n/a
    1.000  10.000  10.000      0.000      0.0
    2.000  22.000  20.000     +2.000    +10.0
    3.000  28.000  40.000    -12.000    -30.0
    mean -6.7%, root mean square 18.3%

    """
}

expect not listing([departure(0.2, 0.0, 0)], "curve").contains("mean")
