// Ratings with several segments, from `--break`, from `--segment` and from the `breaks` command.
import server/scenarios { CommandResult, read_file, run_command, start_command, write_file }
import ./reports { Report, saved_report }
import ./tool { compound, exact_gaugings, flume, refusal, two_laws_gaugings, with_gaugings }

// A weir up to 1.3 m, then the channel up to 2.6 m, and then the floodplain.
const three_controls_gaugings = """
  stage,discharge
  0.5,0.53
  0.7,1.9
  0.9,4.1
  1.3,11.8
  1.6,17.9
  2,26.1
  2.4,35.9
  2.8,50.1
  3.1,68.9
  3.4,90.4

  """

test "a rating is split at a break, and the table follows its segments" with scenarios {
  with_gaugings(two_laws_gaugings, () => {
    expect flume.run("--flood 5 --step 1000 --break 2.2", "write\n")
      == CommandResult { stdout: saved_report("two_laws").session(rows: 8) }

    // By hand, the model gives 52.670 at 3.2 m, 71.801 at 4 m and 97.083 at 5 m.
    expect read_file("table.csv") == """
      stage,discharge,source
      0.700,1.000,measured
      1.000,2.560,measured
      2.000,12.960,measured
      2.200,16.000,measured
      3.000,43.904,measured
      3.200,54.000,measured
      4.000,73.131,extrapolated
      5.000,98.413,extrapolated

      """
  })
}

test "breaks may be in any order, and the printed numbers repeat the table" with scenarios {
  with_gaugings(three_controls_gaugings, () => {
    fitted = flume.run("--flood 5 --step 1000 --break 2.6 --break 1.3", "write\n")
    expect fitted == CommandResult { stdout: saved_report("three_controls").session(rows: 9) }
    first_table = read_file("table.csv") else panic("it was written")

    write_file("table.csv", "")
    numbers = "10.4744 0.246 2.1759 --segment 1.3 0.53 1.25332 --segment 2.6 -0.55 3.55152"
    expect flume.run("--flood 5 --step 1000 --rating {numbers}", "write\n") == fitted
    expect read_file("table.csv") == first_table
  })
}

test "a break that makes no sense is a wrong command line" with scenarios {
  with_gaugings(two_laws_gaugings, () => {
    flume.expect_wrong_command_line(
      "--break 2.2 --rating 4 0.2 2",
      "--break can't be used with --rating",
    )
    flume.expect_wrong_command_line("--break 2.2 --segment 2.5 0.2 3", "--segment needs --rating")
    flume.expect_wrong_command_line("--break 2.2 --break 2 --break 2.200", "given twice")
    for stage in ["2.2005", "-10000.001", "none", "nan"] {
      flume.expect_wrong_command_line("--break {stage}", "--break")
    }
  })
}

test "a segment that can't be fitted is refused, with its break" with scenarios {
  with_gaugings(two_laws_gaugings, () => {
    expect flume.run("--flood 5 --break 2.7", "write\n")
      == refusal("the segment above 2.700 m needs gaugings with flow at two different stages")
    expect flume.run("--flood 5 --break -1")
      == refusal("the segment below -1.000 m needs gaugings with flow at three different stages")
    expect flume.run("--flood 5 --break 2.2 --break 4")
      == refusal("the break at 4.000 m isn't below the highest gauging, at 3.200 m")

    write_file("gaugings.csv", "stage,discharge\n0.7,1\n1.2,4\n1.7,9\n2.7,12\n3.2,15\n")
    expect flume.run("--flood 5 --break 2.2")
      == refusal("no rising power law fits the segment above 2.200 m")
    write_file("gaugings.csv", "stage,discharge\n0.7,9\n1.2,4\n1.7,1\n2.7,12\n3.2,15\n")
    expect flume.run("--flood 5 --break 2.2")
      == refusal("no rising power law fits the segment below 2.200 m")
  })
}

test "segments that are given in any order are added to the rating" with scenarios {
  with_gaugings(three_controls_gaugings, () => {
    numbers = "10.4744 0.246 2.1759 --segment 2.6 -0.55 3.55152 --segment 1.3 0.53 1.25332"
    expect flume.run("--flood 2.5 --step 1000 --rating {numbers}", "write\n")
      == CommandResult { stdout: saved_report("three_controls").session(rows: 5) }
  })
}

test "a segment starts from the discharge below it before that's rounded" with scenarios {
  with_gaugings("stage,discharge\n0.1,0.0044\n0.15,0.0122\n0.4,1.58\n0.9,8.2\n", () => {
    session =
      flume.run("--flood 2 --step 1000 --rating 1.4 0 2.5 --segment 0.15 0.14 1.5", "write\n")

    // Starting from the table's 0.012 would give a C of 12.
    expect session.stdout.contains("\nabove 0.150 m: Q = 12.1999 (h - 0.14)^1.5\n")
    expect session == CommandResult { stdout: saved_report("trickle").session(rows: 5) }
  })
}

test "a segment that makes no sense is a wrong command line" with scenarios {
  with_gaugings(two_laws_gaugings, () => {
    given = "--rating 4 0.2 2 --segment"
    flume.expect_wrong_command_line("--segment 2.2 0.2 3", "--segment needs --rating")
    flume.expect_wrong_command_line(
      "{given} 2.2 0.2 3 --segment 1 0 1 --segment 2.20 0 1",
      "given twice",
    )
    for e in ["2.2", "2.3"] {
      flume.expect_wrong_command_line("{given} 2.2 {e} 3", "below its break")
    }

    for b in ["0", "-1"] {
      flume.expect_wrong_command_line("{given} 2.2 0.2 {b}", "above zero")
    }

    for numbers in ["2.2005 0 3", "10000.001 0 3", "high 0 3", "2.2 nan 3", "2.2 0.2"] {
      flume.expect_wrong_command_line("{given} {numbers}", "--segment")
    }
  })
}

test "a segment that can't be joined on is refused, with its break" with scenarios {
  with_gaugings(two_laws_gaugings, () => {
    expect flume.run("--flood 5 --rating 4 0.2 2 --segment 3.2 0 1")
      == refusal("the break at 3.200 m isn't below the highest gauging, at 3.200 m")
    expect flume.run("--flood 5 --rating 4 0.2 2 --segment -0.1 -1 1")
      == refusal("the rating has no flow at the break at -0.100 m")
    expect flume.run("--flood 5 --rating 4 0.2 2 --segment 2.2 2.199 200")
      == refusal("the segment above 2.200 m has a C that's out of range")
  })
}

test "breaks fits the rating again, and breaks none goes back to one power law" with scenarios {
  with_gaugings(two_laws_gaugings, () => {
    two_laws = saved_report("two_laws")
    formulas = "rating: Q = 1.50592 (h + 0.173)^2.91164\n"
    departures = """
      stage  gauged   curve  departure  percent
      0.700   1.000   1.014     -0.014     -1.4
      1.200   4.000   3.790     +0.210     +5.5
      1.700   9.000   9.361     -0.361     -3.9
      2.700  31.250  32.532     -1.282     -3.9
      3.200  54.000  51.903     +2.097     +4.0
      mean +0.1%, root mean square 4.0%

      """
    unbroken = Report { ..two_laws, formulas, departures }
    stdout =
      unbroken.opening() + two_laws.refitted() + two_laws.written(rows: 8) + unbroken.refitted()
    expect flume.run("--flood 5 --step 1000", "breaks 2.2\nwrite\nbreaks none\n") == CommandResult {
      stdout,
      stderr: "warning: the model has changed since the table was written\n",
    }

    expect read_file("table.csv")?.contains("\n2.200,16.000,measured\n") == true
  })
}

test "breaks can hold one segment's B, and the flood may be within the segment above"
    with scenarios {
  low_water = "0.52,1.71\n0.78,5.21\n1.05,10.7\n1.41,21.6\n1.86,37.2\n2.34,61.5\n2.815,86.1\n"
  with_gaugings("stage,discharge\n{low_water}3.26,118\n3.3,117\n3.8,171\n4.2,236\n", () => {
    rows = """
      stage,discharge,source
      0.520,1.701,measured
      1.000,9.664,measured
      2.000,43.812,measured
      2.900,92.888,measured
      3.000,99.946,measured
      3.400,124.229,measured
      3.750,165.471,measured

      """
    report = saved_report("two_breaks")
    unbroken = Report { ..report, formulas: "rating: Q = 13.4689 (h - 0.168)^1.96265\n" }
    stdout =
      unbroken.opening() + report.refitted() + rows + report.written(rows: 7, out: "/dev/stdout")
    expect flume.run(
      "--flood 3.75 --step 1000 --upper 1",
      "breaks 3.4 2.9\nwrite\n",
      out: "/dev/stdout",
    ) == CommandResult { stdout }
  })
}

test "breaks replaces all of the breaks, keeps the model and saves nothing" with scenarios {
  with_gaugings(three_controls_gaugings, () => {
    settings = "slope 0.002\nroughness channel 0.04\n"
    expect flume.run("--flood 5 --step 1000", "breaks 1.3\n").exit_code == 0
    expect read_file("table.csv") is none

    _ = flume.run("--flood 5 --step 1000 --break 1.3 --break 2.6", "{settings}write\n")
    expected = read_file("table.csv") else panic("it was written")
    write_file("table.csv", "")
    session = flume.run("--flood 5 --step 1000 --break 1.75", "{settings}breaks 2.6 1.3\nwrite\n")
    expect session.stderr == "" and read_file("table.csv") == expected
  })
}

test "breaks is refused with a rating that's given" with scenarios {
  command = each("breaks 2", "breaks none")
  with_gaugings(two_laws_gaugings, () => {
    session = flume.run("--flood 5 --rating 4 0.2 2 --segment 2.2 0.2 3", "{command}\nwrite\n")
    expect session == CommandResult {
      ..refusal("line 1: breaks can't be used with --rating"),
      stdout: saved_report("two_laws").opening(),
    }

    expect read_file("table.csv") is none
  })
}

test "breaks that fail at a terminal leave the rating as it was, and aren't a change"
    with scenarios {
  (stages, reason) = each(
    ("", "expected breaks none"),
    ("2 2", "given twice"),
    ("2 3.2", "the break at 3.200 m"),
    ("1.7 3", "the segment above 1.700 m"),
  )
  with_gaugings(two_laws_gaugings, () => {
    options = "--flood 5 --step 1000 --break 2.2"
    _ = flume.run(options, "write\n")
    expected = read_file("table.csv") else panic("it was written")
    write_file("table.csv", "")

    session = start_command(flume.arguments(options), has_terminal: true)
    session.type_text("breaks {stages}\nwrite\nbreaks {stages}\nquit\n")
    expect session.wait_for_exit(1m) == 0 and read_file("table.csv") == expected
    expect session.terminal_output().contains(reason)
    expect not session.terminal_output().contains("warning")
  })
}

test "both kinds of help list the ways to set breaks" with scenarios {
  with_gaugings(exact_gaugings, () => {
    options = run_command("--help").stdout
    expect options.contains("--break STAGE ") and options.contains("--segment STAGE E B ")
    typed = compound.run("--flood 4", "help\n").stdout
    expect typed.contains("\nbreaks STAGE ") and typed.contains("\nbreaks none ")
  })
}
