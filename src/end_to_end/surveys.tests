// Which surveys are refused, by themselves or for the gaugings and the flood stage.
import server/scenarios { read_file, write_file }
import ./tool { Site, compound, exact_gaugings, flume_gaugings, refusal, with_gaugings }

test "a survey that can't be read is named with its folder" with scenarios {
  with_gaugings(exact_gaugings, () => {
    expect Site { survey: "lost.csv" }.run("--flood 4")
      == refusal("testdata/surveys/lost.csv: No such file or directory")
  })
}

// Expects a survey in testdata/damaged to be refused before anything is printed or saved.
fn expect_damaged(survey: Str, reason: Str) {
  site = Site { survey, folder: "testdata/damaged" }
  for rating in ["", "--rating 9.5 0 1.5"] {
    expect site.run("{rating} --flood 5 --step 1000", "write\n")
      == refusal("testdata/damaged/{survey}: {reason}")
  }

  expect read_file("table.csv") is none
}

test "a spreadsheet's error in place of an offset is refused" with scenarios {
  with_gaugings(flume_gaugings, () => {
    reason = "a spreadsheet's error is in place of an offset"
    expect_damaged("lost_offset.csv", "{reason}, on line 5")
    expect_damaged("not_available.csv", "{reason}, on line 6")
  })
}

test "a wall in a zone of its own is refused, with the first such zone's line" with scenarios {
  with_gaugings(flume_gaugings, () => {
    expect_damaged("right_wall.csv", "the zone that starts here has no width, on line 4")
    expect_damaged("both_walls.csv", "the zone that starts here has no width, on line 2")
  })
}

test "a zone with no width is named before a mistake below its end" with scenarios {
  with_gaugings(flume_gaugings, () => {
    expect_damaged("wall_above_error.csv", "the zone that starts here has no width, on line 5")
  })
}

test "a survey that doesn't span the highest gauging is refused" with scenarios {
  with_gaugings("stage,discharge\n-2,1\n-1,4\n0,9\n", () => {
    expect compound.run("--flood 4") == refusal(
      "the highest gauging, at 0.000 m, isn't above the bed, at 0 m: check the survey's datum"
    )

    write_file("gaugings.csv", "stage,discharge\n1,1\n2,4\n5.001,25\n")
    expect compound.run("--flood 4")
      == refusal("both ends of the survey have to reach 5.001 m, but one is at 5 m")
  })
}

test "a flood stage can be anywhere from the lowest gauging to the top of the survey"
    with scenarios {
  with_gaugings(exact_gaugings, () => {
    expect compound.run("--flood 1", "write").stdout.contains("\n2.500  40.000  40.000 ")
    expect read_file("table.csv") == "stage,discharge,source\n1.000,2.500,measured\n"
    expect compound.run("--flood 5", "write").stdout.contains("wrote 401 rows")
    expect compound.run("--flood 0.999")
      == refusal("the flood stage is below the lowest gauging, at 1.000 m")
    expect compound.run("--flood 5.001")
      == refusal("both ends of the survey have to reach 5.001 m, but one is at 5 m")
    expect compound.run("--flood 4.0005").exit_code == 2
  })
}

test "a flood is refused a millimeter above the lower end of the survey" with scenarios {
  with_gaugings(flume_gaugings, () => {
    expect Site { survey: "low_bank.csv" }.run("--flood 4.501", "write\n")
      == refusal("both ends of the survey have to reach 4.501 m, but one is at 4.5 m")
  })
}
