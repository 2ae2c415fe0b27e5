test "gaugings come in any order, with other columns beside them" {
  gaugings = Gaugings.parse("date,discharge,stage\nMay,9.5, 2.1\nJune,0,-0.25\nJuly,0.0004,0.8\n")
  expect gaugings.by_stage.map(gauging => gauging.discharge) == [0.0, 0.0004, 9.5]
  expect gaugings.lowest() == -0.25 and gaugings.highest() == 2.1
}

expect Gaugings.parse("stage,discharge\n") fails NoGaugings {}

test "a gauging that can't be real is refused, with its line" {
  row = each("1.0005,2", "10000.001,2", "high,2", "1,-2", "1,nan", "1,inf", "1,")
  expect Gaugings.parse("stage,discharge\n1,1\n{row}\n") fails csv.RecordError { line: 3, .. }
}

test "columns that are ignored may share a name" {
  gaugings = Gaugings.parse("stage,quality,discharge,quality\n0.52,good,1.71,fair\n")
  expect gaugings.by_stage == [Gauging { stage: 0.52, discharge: 1.71 }]
}
