// These tests run the real main on a simulated machine.
import server/scenarios {
  CommandResult, check_all_or_nothing, main_host, read_file, run_command, start_command, write_file,
}

// These follow Q = 10 (h - 0.5)^2 exactly.
const gaugings_csv = "stage,discharge\n1,2.5\n2.5,40\n1.5,10\n2,22.5\n"

const section = "--surveys testdata/surveys --section compound.csv --slope 0.0009"
const station = "{section} --gaugings gaugings.csv"
const inputs = "{station} --flood 4 --out table.csv"
const flume = "--surveys testdata/surveys --section flume.csv --slope 0.001 --step 1000"
const flume_rating = "--rating 9.5 0 1.5"

fn with_tool(scene: fn()) {
  scenarios.run(main, autostart: false, files: [("gaugings.csv", gaugings_csv)], scene)
}

fn refusal(message: Str) -> CommandResult {
  CommandResult { exit_code: 1, stderr: "extend-rating: {message}\n" }
}

const split = "{flume} --gaugings gaugings.csv --out table.csv"

// These follow Q = 4 (h - 0.2)^2 up to 2.2 m, and Q = 2 (h - 0.2)^3 above it.
const two_laws_csv = "stage,discharge\n0.7,1\n1.2,4\n1.7,9\n2.7,31.25\n3.2,54\n"

// A weir up to 1.3 m, then the channel up to 2.6 m, and then the floodplain.
const three_controls_csv = """
  stage,discharge
  0.5,0.53
  0.7,1.9
  0.9,4.1
  1.3,11.8
  1.6,17.9
  2,26.1
  2.4,35.9
  2.8,50.1
  3.1,68.9
  3.4,90.4

  """

const three_controls_stdout = """
  10 gaugings from 0.500 m to 3.400 m
  rating: Q = 10.4744 (h - 0.246)^2.1759
  above 1.300 m: Q = 16.2964 (h - 0.53)^1.25332
  above 2.600 m: Q = 0.689197 (h + 0.55)^3.55152
  model: slope 0.001, roughness channel 0.03
  stage  gauged  modeled  departure  percent
  2.000  26.100   26.741     -0.641     -2.4
  2.400  35.900   34.919     +0.981     +2.8
  2.800  50.100   43.591     +6.509    +14.9
  3.100  68.900   50.366    +18.534    +36.8
  3.400  90.400   57.342    +33.058    +57.7
  mean +22.0%, root mean square 31.4%

  wrote 9 rows to table.csv
  model: slope 0.001, roughness channel 0.03
  join: at 3.400 m the model's 57.342 is shifted to the rating's 90.609
  stage  gauged   curve  departure  percent
  0.500   0.530   0.531     -0.001     -0.2
  0.700   1.900   1.879     +0.021     +1.1
  0.900   4.100   4.158     -0.058     -1.4
  1.300  11.800  11.744     +0.056     +0.5
  1.600  17.900  17.739     +0.161     +0.9
  2.000  26.100  26.412     -0.312     -1.2
  2.400  35.900  35.711     +0.189     +0.5
  2.800  50.100  50.472     -0.372     -0.7
  3.100  68.900  68.444     +0.456     +0.7
  3.400  90.400  90.609     -0.209     -0.2
  mean 0.0%, root mean square 0.8%

  """

test "segments that are given in any order are added to the rating" with scenarios {
  with_tool(() => {
    write_file("gaugings.csv", three_controls_csv)
    segments = "--segment 2.6 -0.55 3.55152 --segment 1.3 0.53 1.25332"
    arguments = "{split} --flood 2.5 --rating 10.4744 0.246 2.1759 {segments}"
    expect run_command(arguments, input: "write\n")
      == CommandResult { stdout: three_controls_stdout.replace("9 rows", "5 rows") }
  })
}

test "a segment starts from the discharge below it before that's rounded" with scenarios {
  with_tool(() => {
    write_file("gaugings.csv", "stage,discharge\n0.1,0.0044\n0.15,0.0122\n0.4,1.58\n0.9,8.2\n")
    stdout = """
      4 gaugings from 0.100 m to 0.900 m
      rating: Q = 1.4 (h - 0)^2.5
      above 0.150 m: Q = 12.1999 (h - 0.14)^1.5
      model: slope 0.001, roughness channel 0.03
      stage  gauged  modeled  departure  percent
      0.100   0.004    0.224     -0.220    -98.0
      0.150   0.012    0.438     -0.426    -97.2
      0.400   1.580    2.175     -0.595    -27.4
      0.900   8.200    7.919     +0.281     +3.5
      mean -54.8%, root mean square 70.4%

      wrote 5 rows to table.csv
      model: slope 0.001, roughness channel 0.03
      join: at 0.900 m the model's 7.919 is shifted to the rating's 8.083
      stage  gauged  curve  departure  percent
      0.100   0.004  0.004      0.000    +10.0
      0.150   0.012  0.012      0.000     +1.7
      0.400   1.580  1.617     -0.037     -2.3
      0.900   8.200  8.083     +0.117     +1.4
      mean +2.7%, root mean square 5.2%

      """
    arguments = "{split} --flood 2 --rating 1.4 0 2.5 --segment 0.15 0.14 1.5"
    expect run_command(arguments, input: "write\n") == CommandResult { stdout }
  })
}

fn expect_wrong_command_line(options: Str, reason: Str) {
  write_file("gaugings.csv", two_laws_csv)
  session = run_command("{split} --flood 5 {options}", input: "write\n")
  expect session.exit_code == 2 and session.stdout == "" and session.stderr.contains(reason)
}

test "a segment that makes no sense is a wrong command line" with scenarios {
  with_tool(() => {
    given = "--rating 4 0.2 2 --segment"
    expect_wrong_command_line("--segment 2.2 0.2 3", "--segment needs --rating")
    expect_wrong_command_line("{given} 2.2 0.2 3 --segment 1 0 1 --segment 2.20 0 1", "given twice")
    for e in ["2.2", "2.3"] {
      expect_wrong_command_line("{given} 2.2 {e} 3", "below its break")
    }

    for b in ["0", "-1"] {
      expect_wrong_command_line("{given} 2.2 0.2 {b}", "above zero")
    }

    for numbers in ["2.2005 0 3", "10000.001 0 3", "high 0 3", "2.2 nan 3", "2.2 0.2"] {
      expect_wrong_command_line("{given} {numbers}", "--segment")
    }
  })
}

test "a segment that can't be joined on is refused, with its break" with scenarios {
  with_tool(() => {
    write_file("gaugings.csv", two_laws_csv)
    given = "{split} --flood 5 --rating 4 0.2 2 --segment"
    expect run_command("{given} 3.2 0 1")
      == refusal("the break at 3.200 m isn't below the highest gauging, at 3.200 m")
    expect run_command("{given} -0.1 -1 1")
      == refusal("the rating has no flow at the break at -0.100 m")
    expect run_command("{given} 2.2 2.199 200")
      == refusal("the segment above 2.200 m has a C that's out of range")
  })
}

const two_laws_opening = """
  5 gaugings from 0.700 m to 3.200 m
  rating: Q = 4 (h - 0.2)^2
  above 2.200 m: Q = 2 (h - 0.2)^3
  model: slope 0.001, roughness channel 0.03
  stage  gauged  modeled  departure  percent
  0.700   1.000    5.331     -4.331    -81.2
  1.200   4.000   12.376     -8.376    -67.7
  1.700   9.000   21.000    -12.000    -57.1
  2.700  31.250   41.381    -10.131    -24.5
  3.200  54.000   52.670     +1.330     +2.5
  mean -45.6%, root mean square 54.9%

  """

const two_laws_listing = """
  stage  gauged   curve  departure  percent
  0.700   1.000   1.000      0.000      0.0
  1.200   4.000   4.000      0.000      0.0
  1.700   9.000   9.000      0.000      0.0
  2.700  31.250  31.250      0.000      0.0
  3.200  54.000  54.000      0.000      0.0
  mean 0.0%, root mean square 0.0%

  """

const two_laws_report = """
  wrote 8 rows to table.csv
  model: slope 0.001, roughness channel 0.03
  join: at 3.200 m the model's 52.670 is shifted to the rating's 54.000

  """

test "a rating is split at a break, and the table follows its segments" with scenarios {
  with_tool(() => {
    write_file("gaugings.csv", two_laws_csv)
    expect run_command("{split} --flood 5 --break 2.2", input: "write\n")
      == CommandResult { stdout: "{two_laws_opening}\n{two_laws_report}{two_laws_listing}" }

    // By hand, the model gives 52.670 at 3.2 m, 71.801 at 4 m and 97.083 at 5 m.
    expect read_file("table.csv") == """
      stage,discharge,source
      0.700,1.000,measured
      1.000,2.560,measured
      2.000,12.960,measured
      2.200,16.000,measured
      3.000,43.904,measured
      3.200,54.000,measured
      4.000,73.131,extrapolated
      5.000,98.413,extrapolated

      """
  })
}

test "breaks may be in any order, and the printed numbers repeat the table" with scenarios {
  with_tool(() => {
    write_file("gaugings.csv", three_controls_csv)
    fitted = run_command("{split} --flood 5 --break 2.6 --break 1.3", input: "write\n")
    expect fitted == CommandResult { stdout: three_controls_stdout }
    first_table = read_file("table.csv") else panic("it was written")

    write_file("table.csv", "")
    numbers = "10.4744 0.246 2.1759 --segment 1.3 0.53 1.25332 --segment 2.6 -0.55 3.55152"
    expect run_command("{split} --flood 5 --rating {numbers}", input: "write\n") == fitted
    expect read_file("table.csv") == first_table
  })
}

test "a break that makes no sense is a wrong command line" with scenarios {
  with_tool(() => {
    expect_wrong_command_line("--break 2.2 --rating 4 0.2 2", "--break can't be used with --rating")
    expect_wrong_command_line("--break 2.2 --segment 2.5 0.2 3", "--segment needs --rating")
    expect_wrong_command_line("--break 2.2 --break 2 --break 2.200", "given twice")
    for stage in ["2.2005", "-10000.001", "none", "nan"] {
      expect_wrong_command_line("--break {stage}", "--break")
    }
  })
}

test "a segment that can't be fitted is refused, with its break" with scenarios {
  with_tool(() => {
    to_break = "{split} --flood 5 --break"
    write_file("gaugings.csv", two_laws_csv)
    expect run_command("{to_break} 2.7", input: "write\n")
      == refusal("the segment above 2.700 m needs gaugings with flow at two different stages")
    expect run_command("{to_break} -1")
      == refusal("the segment below -1.000 m needs gaugings with flow at three different stages")
    expect run_command("{to_break} 2.2 --break 4")
      == refusal("the break at 4.000 m isn't below the highest gauging, at 3.200 m")

    write_file("gaugings.csv", "stage,discharge\n0.7,1\n1.2,4\n1.7,9\n2.7,12\n3.2,15\n")
    expect run_command("{to_break} 2.2")
      == refusal("no rising power law fits the segment above 2.200 m")
    write_file("gaugings.csv", "stage,discharge\n0.7,9\n1.2,4\n1.7,1\n2.7,12\n3.2,15\n")
    expect run_command("{to_break} 2.2")
      == refusal("no rising power law fits the segment below 2.200 m")
  })
}

test "breaks fits the rating again, and breaks none goes back to one power law" with scenarios {
  with_tool(() => {
    write_file("gaugings.csv", two_laws_csv)
    one_law = "rating: Q = 1.50592 (h + 0.173)^2.91164\n"
    two_laws = "rating: Q = 4 (h - 0.2)^2\nabove 2.200 m: Q = 2 (h - 0.2)^3\n"
    one_law_listing = """
      stage  gauged   curve  departure  percent
      0.700   1.000   1.014     -0.014     -1.4
      1.200   4.000   3.790     +0.210     +5.5
      1.700   9.000   9.361     -0.361     -3.9
      2.700  31.250  32.532     -1.282     -3.9
      3.200  54.000  51.903     +2.097     +4.0
      mean +0.1%, root mean square 4.0%

      """
    replies = [
      two_laws_opening.replace(two_laws, one_law),
      two_laws + two_laws_listing,
      two_laws_report + two_laws_listing,
      one_law + one_law_listing,
    ]
    expect run_command("{split} --flood 5", input: "breaks 2.2\nwrite\nbreaks none\n")
      == CommandResult {
        stdout: replies.join("\n"),
        stderr: "warning: the model has changed since the table was written\n",
      }

    expect read_file("table.csv")?.contains("\n2.200,16.000,measured\n") == true
  })
}

test "breaks replaces all of the breaks, keeps the model and saves nothing" with scenarios {
  with_tool(() => {
    write_file("gaugings.csv", three_controls_csv)
    settings = "slope 0.002\nroughness channel 0.04\n"
    expect run_command("{split} --flood 5", input: "breaks 1.3\n").exit_code == 0
    expect read_file("table.csv") is none

    _ = run_command("{split} --flood 5 --break 1.3 --break 2.6", input: "{settings}write\n")
    expected = read_file("table.csv") else panic("it was written")
    write_file("table.csv", "")
    session =
      run_command("{split} --flood 5 --break 1.75", input: "{settings}breaks 2.6 1.3\nwrite\n")
    expect session.stderr == "" and read_file("table.csv") == expected
  })
}

test "breaks is refused with a rating that's given" with scenarios {
  command = each("breaks 2", "breaks none")
  with_tool(() => {
    write_file("gaugings.csv", two_laws_csv)
    arguments = "{split} --flood 5 --rating 4 0.2 2 --segment 2.2 0.2 3"
    expect run_command(arguments, input: "{command}\nwrite\n") == CommandResult {
      ..refusal("line 1: breaks can't be used with --rating"),
      stdout: two_laws_opening,
    }

    expect read_file("table.csv") is none
  })
}

test "breaks that fail at a terminal leave the rating as it was, and aren't a change"
    with scenarios {
  (stages, reason) = each(
    ("", "expected breaks none"),
    ("2 2", "given twice"),
    ("2 3.2", "the break at 3.200 m"),
    ("1.7 3", "the segment above 1.700 m"),
  )
  with_tool(() => {
    write_file("gaugings.csv", two_laws_csv)
    _ = run_command("{split} --flood 5 --break 2.2", input: "write\n")
    expected = read_file("table.csv") else panic("it was written")
    write_file("table.csv", "")

    session = start_command("{split} --flood 5 --break 2.2", has_terminal: true)
    session.type_text("breaks {stages}\nwrite\nbreaks {stages}\nquit\n")
    expect session.wait_for_exit(1m) == 0 and read_file("table.csv") == expected
    expect session.terminal_output().contains(reason)
    expect not session.terminal_output().contains("warning")
  })
}

test "both kinds of help list the ways to set breaks" with scenarios {
  with_tool(() => {
    options = run_command("--help").stdout
    expect options.contains("--break STAGE ") and options.contains("--segment STAGE E B ")
    typed = run_command(inputs, input: "help\n").stdout
    expect typed.contains("\nbreaks STAGE ") and typed.contains("\nbreaks none ")
  })
}
