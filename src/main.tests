// These tests run the real main on a simulated machine.
import server/scenarios {
  CommandResult, check_all_or_nothing, main_host, read_file, run_command, start_command, write_file,
}

// These follow Q = 10 (h - 0.5)^2 exactly.
const gaugings_csv = "stage,discharge\n1,2.5\n2.5,40\n1.5,10\n2,22.5\n"

const section = "--surveys testdata/surveys --section compound.csv --slope 0.0009"
const station = "{section} --gaugings gaugings.csv"
const inputs = "{station} --flood 4 --out table.csv"
const flume = "--surveys testdata/surveys --section flume.csv --slope 0.001 --step 1000"
const flume_rating = "--rating 9.5 0 1.5"

fn with_tool(scene: fn()) {
  scenarios.run(main, autostart: false, files: [("gaugings.csv", gaugings_csv)], scene)
}

fn refusal(message: Str) -> CommandResult {
  CommandResult { exit_code: 1, stderr: "extend-rating: {message}\n" }
}

test "a rating that's given is used in place of a fitted one" with scenarios {
  with_tool(() => {
    expect run_command("{inputs} --rating 8 -0.1 1.5").stdout
      .contains("rating: Q = 8 (h + 0.1)^1.5\n")
    expect run_command("{inputs} --rating 8 0 -1").exit_code == 2
  })
}

test "passing the printed formula to --rating repeats the table" with scenarios {
  with_tool(() => {
    write_file("gaugings.csv", "stage,discharge\n0.52,1.71\n1.05,10.7\n1.86,37.2\n3.26,118\n")
    fitted = run_command(inputs, input: "write")
    first_table = read_file("table.csv") else panic("it was written")
    numbers =
      fitted.stdout.lines()[1].trim_prefix("rating: Q = ").replace("(h - ", "").replace(")^", " ")

    write_file("table.csv", "")
    expect run_command("{inputs} --rating {numbers}", input: "write") == fitted
    expect read_file("table.csv") == first_table
  })
}

const split = "{flume} --gaugings gaugings.csv --out table.csv"

// These follow Q = 4 (h - 0.2)^2 up to 2.2 m, and Q = 2 (h - 0.2)^3 above it.
const two_laws_csv = "stage,discharge\n0.7,1\n1.2,4\n1.7,9\n2.7,31.25\n3.2,54\n"

// A weir up to 1.3 m, then the channel up to 2.6 m, and then the floodplain.
const three_controls_csv = """
  stage,discharge
  0.5,0.53
  0.7,1.9
  0.9,4.1
  1.3,11.8
  1.6,17.9
  2,26.1
  2.4,35.9
  2.8,50.1
  3.1,68.9
  3.4,90.4

  """

const three_controls_stdout = """
  10 gaugings from 0.500 m to 3.400 m
  rating: Q = 10.4744 (h - 0.246)^2.1759
  above 1.300 m: Q = 16.2964 (h - 0.53)^1.25332
  above 2.600 m: Q = 0.689197 (h + 0.55)^3.55152
  model: slope 0.001, roughness channel 0.03
  stage  gauged  modeled  departure  percent
  2.000  26.100   26.741     -0.641     -2.4
  2.400  35.900   34.919     +0.981     +2.8
  2.800  50.100   43.591     +6.509    +14.9
  3.100  68.900   50.366    +18.534    +36.8
  3.400  90.400   57.342    +33.058    +57.7
  mean +22.0%, root mean square 31.4%

  wrote 9 rows to table.csv
  model: slope 0.001, roughness channel 0.03
  join: at 3.400 m the model's 57.342 is shifted to the rating's 90.609
  stage  gauged   curve  departure  percent
  0.500   0.530   0.531     -0.001     -0.2
  0.700   1.900   1.879     +0.021     +1.1
  0.900   4.100   4.158     -0.058     -1.4
  1.300  11.800  11.744     +0.056     +0.5
  1.600  17.900  17.739     +0.161     +0.9
  2.000  26.100  26.412     -0.312     -1.2
  2.400  35.900  35.711     +0.189     +0.5
  2.800  50.100  50.472     -0.372     -0.7
  3.100  68.900  68.444     +0.456     +0.7
  3.400  90.400  90.609     -0.209     -0.2
  mean 0.0%, root mean square 0.8%

  """

test "segments that are given in any order are added to the rating" with scenarios {
  with_tool(() => {
    write_file("gaugings.csv", three_controls_csv)
    segments = "--segment 2.6 -0.55 3.55152 --segment 1.3 0.53 1.25332"
    arguments = "{split} --flood 2.5 --rating 10.4744 0.246 2.1759 {segments}"
    expect run_command(arguments, input: "write\n")
      == CommandResult { stdout: three_controls_stdout.replace("9 rows", "5 rows") }
  })
}

test "a segment starts from the discharge below it before that's rounded" with scenarios {
  with_tool(() => {
    write_file("gaugings.csv", "stage,discharge\n0.1,0.0044\n0.15,0.0122\n0.4,1.58\n0.9,8.2\n")
    stdout = """
      4 gaugings from 0.100 m to 0.900 m
      rating: Q = 1.4 (h - 0)^2.5
      above 0.150 m: Q = 12.1999 (h - 0.14)^1.5
      model: slope 0.001, roughness channel 0.03
      stage  gauged  modeled  departure  percent
      0.100   0.004    0.224     -0.220    -98.0
      0.150   0.012    0.438     -0.426    -97.2
      0.400   1.580    2.175     -0.595    -27.4
      0.900   8.200    7.919     +0.281     +3.5
      mean -54.8%, root mean square 70.4%

      wrote 5 rows to table.csv
      model: slope 0.001, roughness channel 0.03
      join: at 0.900 m the model's 7.919 is shifted to the rating's 8.083
      stage  gauged  curve  departure  percent
      0.100   0.004  0.004      0.000    +10.0
      0.150   0.012  0.012      0.000     +1.7
      0.400   1.580  1.617     -0.037     -2.3
      0.900   8.200  8.083     +0.117     +1.4
      mean +2.7%, root mean square 5.2%

      """
    arguments = "{split} --flood 2 --rating 1.4 0 2.5 --segment 0.15 0.14 1.5"
    expect run_command(arguments, input: "write\n") == CommandResult { stdout }
  })
}

fn expect_wrong_command_line(options: Str, reason: Str) {
  write_file("gaugings.csv", two_laws_csv)
  session = run_command("{split} --flood 5 {options}", input: "write\n")
  expect session.exit_code == 2 and session.stdout == "" and session.stderr.contains(reason)
}

test "a segment that makes no sense is a wrong command line" with scenarios {
  with_tool(() => {
    given = "--rating 4 0.2 2 --segment"
    expect_wrong_command_line("--segment 2.2 0.2 3", "--segment needs --rating")
    expect_wrong_command_line("{given} 2.2 0.2 3 --segment 1 0 1 --segment 2.20 0 1", "given twice")
    for e in ["2.2", "2.3"] {
      expect_wrong_command_line("{given} 2.2 {e} 3", "below its break")
    }

    for b in ["0", "-1"] {
      expect_wrong_command_line("{given} 2.2 0.2 {b}", "above zero")
    }

    for numbers in ["2.2005 0 3", "10000.001 0 3", "high 0 3", "2.2 nan 3", "2.2 0.2"] {
      expect_wrong_command_line("{given} {numbers}", "--segment")
    }
  })
}

test "a segment that can't be joined on is refused, with its break" with scenarios {
  with_tool(() => {
    write_file("gaugings.csv", two_laws_csv)
    given = "{split} --flood 5 --rating 4 0.2 2 --segment"
    expect run_command("{given} 3.2 0 1")
      == refusal("the break at 3.200 m isn't below the highest gauging, at 3.200 m")
    expect run_command("{given} -0.1 -1 1")
      == refusal("the rating has no flow at the break at -0.100 m")
    expect run_command("{given} 2.2 2.199 200")
      == refusal("the segment above 2.200 m has a C that's out of range")
  })
}

const two_laws_opening = """
  5 gaugings from 0.700 m to 3.200 m
  rating: Q = 4 (h - 0.2)^2
  above 2.200 m: Q = 2 (h - 0.2)^3
  model: slope 0.001, roughness channel 0.03
  stage  gauged  modeled  departure  percent
  0.700   1.000    5.331     -4.331    -81.2
  1.200   4.000   12.376     -8.376    -67.7
  1.700   9.000   21.000    -12.000    -57.1
  2.700  31.250   41.381    -10.131    -24.5
  3.200  54.000   52.670     +1.330     +2.5
  mean -45.6%, root mean square 54.9%

  """

const two_laws_listing = """
  stage  gauged   curve  departure  percent
  0.700   1.000   1.000      0.000      0.0
  1.200   4.000   4.000      0.000      0.0
  1.700   9.000   9.000      0.000      0.0
  2.700  31.250  31.250      0.000      0.0
  3.200  54.000  54.000      0.000      0.0
  mean 0.0%, root mean square 0.0%

  """

const two_laws_report = """
  wrote 8 rows to table.csv
  model: slope 0.001, roughness channel 0.03
  join: at 3.200 m the model's 52.670 is shifted to the rating's 54.000

  """

test "a rating is split at a break, and the table follows its segments" with scenarios {
  with_tool(() => {
    write_file("gaugings.csv", two_laws_csv)
    expect run_command("{split} --flood 5 --break 2.2", input: "write\n")
      == CommandResult { stdout: "{two_laws_opening}\n{two_laws_report}{two_laws_listing}" }

    // By hand, the model gives 52.670 at 3.2 m, 71.801 at 4 m and 97.083 at 5 m.
    expect read_file("table.csv") == """
      stage,discharge,source
      0.700,1.000,measured
      1.000,2.560,measured
      2.000,12.960,measured
      2.200,16.000,measured
      3.000,43.904,measured
      3.200,54.000,measured
      4.000,73.131,extrapolated
      5.000,98.413,extrapolated

      """
  })
}

test "breaks may be in any order, and the printed numbers repeat the table" with scenarios {
  with_tool(() => {
    write_file("gaugings.csv", three_controls_csv)
    fitted = run_command("{split} --flood 5 --break 2.6 --break 1.3", input: "write\n")
    expect fitted == CommandResult { stdout: three_controls_stdout }
    first_table = read_file("table.csv") else panic("it was written")

    write_file("table.csv", "")
    numbers = "10.4744 0.246 2.1759 --segment 1.3 0.53 1.25332 --segment 2.6 -0.55 3.55152"
    expect run_command("{split} --flood 5 --rating {numbers}", input: "write\n") == fitted
    expect read_file("table.csv") == first_table
  })
}

test "a break that makes no sense is a wrong command line" with scenarios {
  with_tool(() => {
    expect_wrong_command_line("--break 2.2 --rating 4 0.2 2", "--break can't be used with --rating")
    expect_wrong_command_line("--break 2.2 --segment 2.5 0.2 3", "--segment needs --rating")
    expect_wrong_command_line("--break 2.2 --break 2 --break 2.200", "given twice")
    for stage in ["2.2005", "-10000.001", "none", "nan"] {
      expect_wrong_command_line("--break {stage}", "--break")
    }
  })
}

test "a segment that can't be fitted is refused, with its break" with scenarios {
  with_tool(() => {
    to_break = "{split} --flood 5 --break"
    write_file("gaugings.csv", two_laws_csv)
    expect run_command("{to_break} 2.7", input: "write\n")
      == refusal("the segment above 2.700 m needs gaugings with flow at two different stages")
    expect run_command("{to_break} -1")
      == refusal("the segment below -1.000 m needs gaugings with flow at three different stages")
    expect run_command("{to_break} 2.2 --break 4")
      == refusal("the break at 4.000 m isn't below the highest gauging, at 3.200 m")

    write_file("gaugings.csv", "stage,discharge\n0.7,1\n1.2,4\n1.7,9\n2.7,12\n3.2,15\n")
    expect run_command("{to_break} 2.2")
      == refusal("no rising power law fits the segment above 2.200 m")
    write_file("gaugings.csv", "stage,discharge\n0.7,9\n1.2,4\n1.7,1\n2.7,12\n3.2,15\n")
    expect run_command("{to_break} 2.2")
      == refusal("no rising power law fits the segment below 2.200 m")
  })
}

test "breaks fits the rating again, and breaks none goes back to one power law" with scenarios {
  with_tool(() => {
    write_file("gaugings.csv", two_laws_csv)
    one_law = "rating: Q = 1.50592 (h + 0.173)^2.91164\n"
    two_laws = "rating: Q = 4 (h - 0.2)^2\nabove 2.200 m: Q = 2 (h - 0.2)^3\n"
    one_law_listing = """
      stage  gauged   curve  departure  percent
      0.700   1.000   1.014     -0.014     -1.4
      1.200   4.000   3.790     +0.210     +5.5
      1.700   9.000   9.361     -0.361     -3.9
      2.700  31.250  32.532     -1.282     -3.9
      3.200  54.000  51.903     +2.097     +4.0
      mean +0.1%, root mean square 4.0%

      """
    replies = [
      two_laws_opening.replace(two_laws, one_law),
      two_laws + two_laws_listing,
      two_laws_report + two_laws_listing,
      one_law + one_law_listing,
    ]
    expect run_command("{split} --flood 5", input: "breaks 2.2\nwrite\nbreaks none\n")
      == CommandResult {
        stdout: replies.join("\n"),
        stderr: "warning: the model has changed since the table was written\n",
      }

    expect read_file("table.csv")?.contains("\n2.200,16.000,measured\n") == true
  })
}

test "breaks replaces all of the breaks, keeps the model and saves nothing" with scenarios {
  with_tool(() => {
    write_file("gaugings.csv", three_controls_csv)
    settings = "slope 0.002\nroughness channel 0.04\n"
    expect run_command("{split} --flood 5", input: "breaks 1.3\n").exit_code == 0
    expect read_file("table.csv") is none

    _ = run_command("{split} --flood 5 --break 1.3 --break 2.6", input: "{settings}write\n")
    expected = read_file("table.csv") else panic("it was written")
    write_file("table.csv", "")
    session =
      run_command("{split} --flood 5 --break 1.75", input: "{settings}breaks 2.6 1.3\nwrite\n")
    expect session.stderr == "" and read_file("table.csv") == expected
  })
}

test "breaks is refused with a rating that's given" with scenarios {
  command = each("breaks 2", "breaks none")
  with_tool(() => {
    write_file("gaugings.csv", two_laws_csv)
    arguments = "{split} --flood 5 --rating 4 0.2 2 --segment 2.2 0.2 3"
    expect run_command(arguments, input: "{command}\nwrite\n") == CommandResult {
      ..refusal("line 1: breaks can't be used with --rating"),
      stdout: two_laws_opening,
    }

    expect read_file("table.csv") is none
  })
}

test "breaks that fail at a terminal leave the rating as it was, and aren't a change"
    with scenarios {
  (stages, reason) = each(
    ("", "expected breaks none"),
    ("2 2", "given twice"),
    ("2 3.2", "the break at 3.200 m"),
    ("1.7 3", "the segment above 1.700 m"),
  )
  with_tool(() => {
    write_file("gaugings.csv", two_laws_csv)
    _ = run_command("{split} --flood 5 --break 2.2", input: "write\n")
    expected = read_file("table.csv") else panic("it was written")
    write_file("table.csv", "")

    session = start_command("{split} --flood 5 --break 2.2", has_terminal: true)
    session.type_text("breaks {stages}\nwrite\nbreaks {stages}\nquit\n")
    expect session.wait_for_exit(1m) == 0 and read_file("table.csv") == expected
    expect session.terminal_output().contains(reason)
    expect not session.terminal_output().contains("warning")
  })
}

test "both kinds of help list the ways to set breaks" with scenarios {
  with_tool(() => {
    options = run_command("--help").stdout
    expect options.contains("--break STAGE ") and options.contains("--segment STAGE E B ")
    typed = run_command(inputs, input: "help\n").stdout
    expect typed.contains("\nbreaks STAGE ") and typed.contains("\nbreaks none ")
  })
}

const printing = "--surveys testdata/surveys --section flume.csv --slope 0.001 --gaugings gaugings.csv --out /dev/stdout"

// README.md's gaugings, and a second one of the same flood, which is higher but has less flow.
const close_floods_csv = """
  stage,discharge
  0.52,1.71
  0.78,5.21
  1.05,10.7
  1.41,21.6
  1.86,37.2
  2.34,61.5
  2.815,86.1
  3.26,118
  3.3,117

  """

test "a segment that would leap above its break has its B held at 0.5" with scenarios {
  with_tool(() => {
    write_file("gaugings.csv", close_floods_csv)
    stdout = """
      9 gaugings from 0.520 m to 3.300 m
      rating: Q = 15.0571 (h - 0.214)^1.84155
      above 2.900 m: Q = 116.659 (h - 2.266)^0.5
      model: slope 0.001, roughness channel 0.03
      stage   gauged  modeled  departure  percent
      1.860   37.200   24.016    +13.184    +54.9
      2.340   61.500   33.658    +27.842    +82.7
      2.815   86.100   43.924    +42.176    +96.0
      3.260  118.000   54.063    +63.937   +118.3
      3.300  117.000   54.996    +62.004   +112.7
      mean +92.9%, root mean square 95.7%
      stage,discharge,source
      0.520,1.701,measured
      1.000,9.664,measured
      1.500,23.928,measured
      2.000,43.812,measured
      2.500,69.024,measured
      2.900,92.888,measured
      3.000,99.946,measured
      3.300,118.625,measured
      3.500,123.336,extrapolated
      4.000,135.430,extrapolated

      wrote 10 rows to /dev/stdout
      model: slope 0.001, roughness channel 0.03
      join: at 3.300 m the model's 54.996 is shifted to the rating's 118.625
      stage   gauged    curve  departure  percent
      0.520    1.710    1.701     +0.009     +0.5
      0.780    5.210    5.279     -0.069     -1.3
      1.050   10.700   10.826     -0.126     -1.2
      1.410   21.600   20.936     +0.664     +3.2
      1.860   37.200   37.697     -0.497     -1.3
      2.340   61.500   60.390     +1.110     +1.8
      2.815   86.100   87.547     -1.447     -1.7
      3.260  118.000  116.308     +1.692     +1.5
      3.300  117.000  118.625     -1.625     -1.4
      mean 0.0%, root mean square 1.7%

      """
    expect run_command("{printing} --flood 4 --step 500 --break 2.9", input: "write\n")
      == CommandResult { stdout }

    refitted = run_command("{printing} --flood 4", input: "breaks 2.9\nwrite\n").stdout
    expect refitted.contains("\nabove 2.900 m: Q = 116.659 (h - 2.266)^0.5\n")
    expect refitted.contains("\n2.900,92.888,measured\n2.910,93.618,measured\n")
  })
}

// Q = 0.00008697 (h + 2.843)^7.73781 fits these almost as well as the best rating does.
const near_tie_csv = "stage,discharge\n0.26,0.469\n0.29,0.713\n2.82,56.3\n3.08,82.4\n3.17,96\n"

test "the rating is the better of two fits that nearly tie" with scenarios {
  with_tool(() => {
    write_file("gaugings.csv", near_tie_csv)
    stdout = """
      5 gaugings from 0.260 m to 3.170 m
      rating: Q = 13.4442 (h - 0.128)^1.63913
      model: slope 0.001, roughness channel 0.03
      stage  gauged  modeled  departure  percent
      0.260   0.469    1.079     -0.610    -56.5
      0.290   0.713    1.290     -0.577    -44.7
      2.820  56.300   44.035    +12.265    +27.9
      3.080  82.400   49.908    +32.492    +65.1
      3.170  96.000   51.977    +44.023    +84.7
      mean +15.3%, root mean square 59.0%
      stage,discharge,source
      0.260,0.486,measured
      1.000,10.741,measured
      2.000,37.573,measured
      3.000,75.781,measured
      3.170,83.271,measured
      4.000,103.095,extrapolated

      wrote 6 rows to /dev/stdout
      model: slope 0.001, roughness channel 0.03
      join: at 3.170 m the model's 51.977 is shifted to the rating's 83.271
      stage  gauged   curve  departure  percent
      0.260   0.469   0.486     -0.017     -3.5
      0.290   0.713   0.680     +0.033     +4.9
      2.820  56.300  68.153    -11.853    -17.4
      3.080  82.400  79.271     +3.129     +3.9
      3.170  96.000  83.271    +12.729    +15.3
      mean +0.6%, root mean square 10.8%

      """
    expect run_command("{printing} --flood 4 --step 1000", input: "write\n")
      == CommandResult { stdout }
  })
}

test "the segment below a break is the better of two fits that nearly tie" with scenarios {
  with_tool(() => {
    write_file("gaugings.csv", "{near_tie_csv}3.3,112\n3.5,140\n")
    stdout = """
      7 gaugings from 0.260 m to 3.500 m
      rating: Q = 13.4442 (h - 0.128)^1.63913
      above 3.170 m: Q = 199.628 (h - 2.996)^0.5
      model: slope 0.001, roughness channel 0.03
      stage   gauged  modeled  departure  percent
      2.820   56.300   44.035    +12.265    +27.9
      3.080   82.400   49.908    +32.492    +65.1
      3.170   96.000   51.977    +44.023    +84.7
      3.300  112.000   54.996    +57.004   +103.7
      3.500  140.000   59.707    +80.293   +134.5
      mean +83.2%, root mean square 90.6%
      stage,discharge,source
      0.260,0.486,measured
      1.000,10.741,measured
      2.000,37.573,measured
      3.000,75.781,measured
      3.170,83.271,measured
      3.500,141.722,measured
      4.000,153.816,extrapolated

      wrote 7 rows to /dev/stdout
      model: slope 0.001, roughness channel 0.03
      join: at 3.500 m the model's 59.707 is shifted to the rating's 141.722
      stage   gauged    curve  departure  percent
      0.260    0.469    0.486     -0.017     -3.5
      0.290    0.713    0.680     +0.033     +4.9
      2.820   56.300   68.153    -11.853    -17.4
      3.080   82.400   79.271     +3.129     +3.9
      3.170   96.000   83.271    +12.729    +15.3
      3.300  112.000  110.067     +1.933     +1.8
      3.500  140.000  141.722     -1.722     -1.2
      mean +0.5%, root mean square 9.2%

      """
    expect run_command("{printing} --flood 4 --step 1000 --break 3.17", input: "write\n")
      == CommandResult { stdout }
  })
}
