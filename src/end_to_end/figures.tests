// Rounding the extrapolated rows with `--figures`.
import server/scenarios { CommandResult, run_command }
import ./reports { Report, saved_report }
import ./tool { Site, exact_gaugings, flume, two_laws_gaugings, with_gaugings }

// These are run with a rating that gives 24.127 at the highest, so the last measured row isn't
// round.
const uneven_gaugings = "stage,discharge\n0.7,1.52\n1.2,6.05\n2.2,24.1\n"

fn rounding_line(figures: Int) -> Text {
  "extrapolated rows are rounded to {figures} significant figures\n"
}

fn rounded_report(name: Str, figures: Int) -> Report {
  report = saved_report(name)
  Report { ..report, join: report.join + rounding_line(figures) }
}

test "extrapolated rows are rounded to significant figures, and measured rows aren't"
    with scenarios {
  with_gaugings(uneven_gaugings, () => {
    options = "--rating 6.0317 0.2 2 --flood 5.988 --step 1000 --figures 3"
    rows = """
      stage,discharge,source
      0.700,1.508,measured
      1.000,3.860,measured
      2.000,19.543,measured
      2.200,24.127,measured
      3.000,41.400,extrapolated
      4.000,65.200,extrapolated
      5.000,90.400,extrapolated
      5.988,117.000,extrapolated

      """
    expect flume.run(options, "write\n", out: "/dev/stdout")
      == CommandResult { stdout: rounded_report("uneven", 3).session_printing(rows) }
  })
}

test "a row can be rounded up to a power of ten" with scenarios {
  with_gaugings(uneven_gaugings, () => {
    options = "--rating 6.0317 0.2 2 --flood 5.365 --step 2500 --figures 3"
    rows = """
      stage,discharge,source
      0.700,1.508,measured
      2.200,24.127,measured
      2.500,30.400,extrapolated
      5.000,90.400,extrapolated
      5.365,100.000,extrapolated

      """
    expect flume.run(options, "write\n", out: "/dev/stdout")
      == CommandResult { stdout: rounded_report("uneven", 3).session_printing(rows) }
  })
}

test "a row is rounded up where the nearest would fall below the last measured row" with scenarios {
  with_gaugings(uneven_gaugings, () => {
    options = "--rating 6.0317 0.2 2 --flood 2.21 --step 1000"
    expect flume.run(options, "write\n", out: "/dev/stdout").stdout
      .contains("\n2.200,24.127,measured\n2.210,24.331,extrapolated\n")
    session = flume.run("{options} --figures 2", "write\n", out: "/dev/stdout")
    expect session.stdout.contains("\n2.200,24.127,measured\n2.210,25.000,extrapolated\n")
    expect session.exit_code == 0 and session.stderr == ""
  })
}

test "rounded rows may come out equal, with no warning" with scenarios {
  with_gaugings("stage,discharge\n2.1,14.44\n2.15,15.21\n2.2,16\n", () => {
    options = "--rating 4 0.2 2 --flood 2.35 --step 30 --figures 2"
    rows = """
      stage,discharge,source
      2.100,14.440,measured
      2.130,14.900,measured
      2.160,15.366,measured
      2.190,15.840,measured
      2.200,16.000,measured
      2.220,16.000,extrapolated
      2.250,17.000,extrapolated
      2.280,18.000,extrapolated
      2.310,18.000,extrapolated
      2.340,19.000,extrapolated
      2.350,19.000,extrapolated

      """
    expect flume.run(options, "write\n", out: "/dev/stdout")
      == CommandResult { stdout: rounded_report("narrow_range", 2).session_printing(rows) }
  })
}

test "a rating with a break is rounded only above the highest gauging" with scenarios {
  with_gaugings(two_laws_gaugings, () => {
    rows = """
      stage,discharge,source
      0.700,1.000,measured
      1.000,2.560,measured
      2.000,12.960,measured
      2.200,16.000,measured
      3.000,43.904,measured
      3.200,54.000,measured
      4.000,73.130,extrapolated
      5.000,98.410,extrapolated

      """
    expect flume.run("--break 2.2 --flood 5 --step 1000 --figures 4", "write\n", out: "/dev/stdout")
      == CommandResult { stdout: rounded_report("two_laws", 4).session_printing(rows) }
  })
}

test "rows that need no more figures stay as they are" with scenarios {
  with_gaugings("stage,discharge\n0.7,1\n1.2,4\n1.7,9\n2.2,16\n", () => {
    rows = """
      stage,discharge,source
      0.700,1.000,measured
      1.000,2.560,measured
      2.000,12.960,measured
      2.200,16.000,measured
      3.000,33.322,extrapolated
      4.000,57.039,extrapolated

      """
    expect flume.run("--flood 4 --step 1000 --figures 6", "write\n", out: "/dev/stdout")
      == CommandResult { stdout: rounded_report("one_law", 6).session_printing(rows) }
  })
}

test "each write says how it rounds, even with no extrapolated rows" with scenarios {
  with_gaugings(uneven_gaugings, () => {
    report = rounded_report("uneven", 2)
    expect flume.run("--rating 6.0317 0.2 2 --flood 2.2 --step 1000 --figures 2", "write\nwrite\n")
      == CommandResult { stdout: report.opening() + report.written(rows: 4).repeat(2) }
  })
}

test "--figures adds one line to the report, and leaves the warnings alone" with scenarios {
  bench = Site { survey: "bench.csv", slope: 0.0009 }
  with_gaugings(exact_gaugings, () => {
    input = "write\nslope 0.002\nbreaks none\n"
    plain = bench.run("--flood 4", input)
    rounded = bench.run("--flood 4 --figures 2", input)
    expect plain.stderr.contains("held level") and rounded.stderr == plain.stderr
    expect rounded.stdout.replace(rounding_line(2), "") == plain.stdout
  })
}

test "--figures takes a whole number from 2 to 6, as the help says" with scenarios {
  with_gaugings(two_laws_gaugings, () => {
    for count in ["1", "7", "0", "-3", "2.5", "three", ""] {
      flume.expect_wrong_command_line("--figures {count}", "--figures")
    }

    expect run_command("--help").stdout.contains("--figures N ")
  })
}
