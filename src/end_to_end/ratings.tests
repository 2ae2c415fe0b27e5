// Which rating is fitted, and giving one with `--rating`. Setting its breaks is in breaks.tests.
import server/scenarios { CommandResult, read_file, write_file }
import ./reports { saved_report }
import ./tool { compound, exact_gaugings, flume, with_gaugings }

test "a rating that's given is used in place of a fitted one" with scenarios {
  with_gaugings(exact_gaugings, () => {
    expect compound.run("--flood 4 --rating 8 -0.1 1.5").stdout
      .contains("rating: Q = 8 (h + 0.1)^1.5\n")
    expect compound.run("--flood 4 --rating 8 0 -1").exit_code == 2
  })
}

test "passing the printed formula to --rating repeats the table" with scenarios {
  with_gaugings("stage,discharge\n0.52,1.71\n1.05,10.7\n1.86,37.2\n3.26,118\n", () => {
    fitted = compound.run("--flood 4", "write")
    first_table = read_file("table.csv") else panic("it was written")
    numbers =
      fitted.stdout.lines()[1].trim_prefix("rating: Q = ").replace("(h - ", "").replace(")^", " ")

    write_file("table.csv", "")
    expect compound.run("--flood 4 --rating {numbers}", "write") == fitted
    expect read_file("table.csv") == first_table
  })
}

// Q = 0.00008697 (h + 2.843)^7.73781 fits these almost as well as the best rating does.
const near_tie_gaugings = "stage,discharge\n0.26,0.469\n0.29,0.713\n2.82,56.3\n3.08,82.4\n3.17,96\n"
const near_tie_best = "rating: Q = 13.4442 (h - 0.128)^1.63913\n"

const near_tie_rows = """
  stage,discharge,source
  0.260,0.486,measured
  1.000,10.741,measured
  2.000,37.573,measured
  3.000,75.781,measured
  3.170,83.271,measured

  """

test "the rating is the better of two fits that nearly tie" with scenarios {
  with_gaugings(near_tie_gaugings, () => {
    session = flume.run("--flood 4 --step 1000", "write\n", out: "/dev/stdout")
    expect session.stdout.contains(near_tie_best)

    rows = near_tie_rows + "4.000,103.095,extrapolated\n"
    expect session == CommandResult { stdout: saved_report("near_tie").session_printing(rows) }
  })
}

test "the segment below a break is the better of two fits that nearly tie" with scenarios {
  with_gaugings("{near_tie_gaugings}3.3,112\n3.5,140\n", () => {
    session = flume.run("--break 3.17 --flood 4 --step 1000", "write\n", out: "/dev/stdout")
    expect session.stdout.contains(near_tie_best)

    rows = near_tie_rows + "3.500,141.722,measured\n4.000,153.816,extrapolated\n"
    expect session
      == CommandResult { stdout: saved_report("near_tie_below_break").session_printing(rows) }
  })
}

// README.md's gaugings, and a second one of the same flood, which is higher but has less flow.
const close_floods_gaugings = """
  stage,discharge
  0.52,1.71
  0.78,5.21
  1.05,10.7
  1.41,21.6
  1.86,37.2
  2.34,61.5
  2.815,86.1
  3.26,118
  3.3,117

  """

test "a segment that would leap above its break has its B held at 0.5" with scenarios {
  with_gaugings(close_floods_gaugings, () => {
    rows = """
      stage,discharge,source
      0.520,1.701,measured
      1.000,9.664,measured
      1.500,23.928,measured
      2.000,43.812,measured
      2.500,69.024,measured
      2.900,92.888,measured
      3.000,99.946,measured
      3.300,118.625,measured
      3.500,123.336,extrapolated
      4.000,135.430,extrapolated

      """
    expect flume.run("--break 2.9 --flood 4 --step 500", "write\n", out: "/dev/stdout")
      == CommandResult { stdout: saved_report("close_floods").session_printing(rows) }

    refitted = flume.run("--flood 4", "breaks 2.9\nwrite\n", out: "/dev/stdout").stdout
    expect refitted.contains("\nabove 2.900 m: Q = 116.659 (h - 2.266)^0.5\n")
    expect refitted.contains("\n2.900,92.888,measured\n2.910,93.618,measured\n")
  })
}
