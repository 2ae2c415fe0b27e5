// A session's commands, what they print, and the table and the warning that it leaves.
import server/scenarios { CommandResult, read_file, start_command }
import ./reports { saved_report }
import ./tool { Site, compound, exact_gaugings, flume, flume_gaugings, refusal, with_gaugings }

test "the upper gaugings are compared with the model" with scenarios {
  with_gaugings(exact_gaugings, () => {
    // The channel's area and wetted perimeter are 20 and 14 at 2 m, and 25 and 15 at 2.5 m.
    stdout = """
      4 gaugings from 1.000 m to 2.500 m
      rating: Q = 10 (h - 0.5)^2
      model: slope 0.0009, roughness channel 0.03, plain 0.06
      stage  gauged  modeled  departure  percent
      2.000  22.500   25.369     -2.869    -11.3
      2.500  40.000   35.143     +4.857    +13.8
      mean +1.3%, root mean square 12.6%

      """
    expect compound.run("--flood 4 --upper 2") == CommandResult {
      stdout,
      stderr: "warning: no table was written: the write command does that\n",
    }
  })
}

test "the five highest gaugings are compared, unless --upper says otherwise" with scenarios {
  with_gaugings("{exact_gaugings}0.9,1.6\n3,62.5\n", () => {
    stages = compound.run("--flood 4").stdout.lines()[4..].map(line => "{line.cut(' ').0}")
    expect stages == ["1.000", "1.500", "2.000", "2.500", "3.000", "mean"]
  })
}

test "each change of slope or roughness stays in the model, and is compared" with scenarios {
  with_gaugings(exact_gaugings, () => {
    script = "slope 0.0036\n\nroughness channel 0.02\nquit\nnonsense\n"
    session = compound.run("--flood 4 --upper 1", script)
    expect session.exit_code == 0
    expect session.stdout.lines().filter(line => line.starts_with("2.500")) == [
      "2.500  40.000   35.143     +4.857    +13.8",
      "2.500  40.000   70.286    -30.286    -43.1",
      "2.500  40.000  105.429    -65.429    -62.1",
    ]

    expect session.stdout.contains("model: slope 0.0036, roughness channel 0.02, plain 0.06\n")
  })
}

test "the table is written from the latest settings, and the departures are listed" with scenarios {
  with_gaugings("stage,discharge\n2.5,42\n1,2.25\n", () => {
    session =
      compound.run("--flood 4 --rating 10 0.5 2 --step 1000", "write\nslope 0.0036\nwrite\n")

    // By hand, the model gives 70.286 at 2.5 m, 91.233 at 3 m and 180.871 at 4 m.
    expect read_file("table.csv") == """
      stage,discharge,source
      1.000,2.500,measured
      2.000,22.500,measured
      2.500,40.000,measured
      3.000,60.947,extrapolated
      4.000,150.585,extrapolated

      """

    expect session.exit_code == 0 and session.stderr == ""
    expect session.stdout.ends_with("""
      wrote 5 rows to table.csv
      model: slope 0.0036, roughness channel 0.03, plain 0.06
      join: at 2.500 m the model's 70.286 is shifted to the rating's 40.000
      stage  gauged   curve  departure  percent
      1.000   2.250   2.500     -0.250    -10.0
      2.500  42.000  40.000     +2.000     +5.0
      mean -2.5%, root mean square 7.9%

      """)
  })
}

test "a whole session replies to each command in turn, until quit" with scenarios {
  with_gaugings("stage,discharge\n0.6,4.9\n1.1,12.3\n1.8,25.6\n2.4,40.1\n2.9,52\n", () => {
    script = "slope 0.0013  # from the flood marks\n\nroughness plain 0.08\ncompare\nwrite\nquit\nslope 5\n"

    // The plain is dry at these stages, so its roughness doesn't change them.
    listing = """
      stage  gauged  modeled  departure  percent
      2.400  40.100   39.813     +0.287     +0.7
      2.900  52.000   52.249     -0.249     -0.5
      mean +0.1%, root mean square 0.6%

      """
    replies = ["0.06", "0.08", "0.08"]
      .map(plain => "\nmodel: slope 0.0013, roughness channel 0.03, plain {plain}\n{listing}")
      .join("")
    rows = """
      stage,discharge,source
      0.600,4.898,measured
      1.000,10.657,measured
      2.000,30.140,measured
      2.900,52.409,measured
      3.000,54.984,extrapolated
      4.000,102.939,extrapolated
      4.500,136.246,extrapolated

      """
    report = saved_report("five_gaugings")
    stdout = report.opening() + replies + rows + report.written(rows: 7, out: "/dev/stdout")
    site = Site { ..compound, slope: 0.001 }
    expect site.run("--flood 4.5 --step 1000 --upper 2", script, out: "/dev/stdout")
      == CommandResult { stdout }
  })
}

test "every gauging is listed, even one that's repeated, dry or above the flood" with scenarios {
  with_gaugings("stage,discharge\n2.5,42\n1,2.25\n0.4,0\n1.234,5\n2.5,38\n1,2.25\n", () => {
    session = compound.run("--rating 10 0.5 2 --flood 2 --step 1000 --upper 1", "write")
    expect session.stdout.ends_with("""
      stage  gauged   curve  departure  percent
      0.400   0.000   0.000      0.000      n/a
      1.000   2.250   2.500     -0.250    -10.0
      1.000   2.250   2.500     -0.250    -10.0
      1.234   5.000   5.388     -0.388     -7.2
      2.500  42.000  40.000     +2.000     +5.0
      2.500  38.000  40.000     -2.000     -5.0
      mean -5.4%, root mean square 7.8%

      """)
  })
}

test "a change that the table doesn't have is pointed out" with scenarios {
  change = each("slope 0.002", "roughness plain 0.1")
  with_gaugings(exact_gaugings, () => {
    expect compound.run("--flood 4", "write\n{change}\n").stderr
      == "warning: the model has changed since the table was written\n"
    expect compound.run("--flood 4", "write\ncompare\nhelp\n").stderr == ""
  })
}

test "a mistake ends a script before it can write a table" with scenarios {
  with_gaugings(exact_gaugings, () => {
    session = compound.run("--flood 4", "compare\nroughness bank 0.1\nwrite\n")
    expect session.exit_code == 1 and read_file("table.csv") is none
    expect session.stderr == "extend-rating: line 2: the survey has no zone named bank\n"
  })
}

test "a mistake prints no reply, and its line counts the comments above it" with scenarios {
  with_gaugings(flume_gaugings, () => {
    script = "# the banks first\nroughness bank 0.1\nwrite\n"
    expect flume.run("--rating 9.5 0 1.5 --flood 5 --step 1000", script, out: "/dev/stdout")
      == CommandResult {
        ..refusal("line 2: the survey has no zone named bank"),
        stdout: saved_report("flume").opening(),
      }
  })
}

test "a mistake at a terminal can be corrected" with scenarios {
  with_gaugings(exact_gaugings, () => {
    session = start_command(compound.arguments("--flood 4"), has_terminal: true)
    session.type_text("slope 5\nslope 0.5\nquit\n")
    expect session.wait_for_exit(1m) == 0
    expect session.terminal_output().contains("expected slope S, where S is above 0 and at most 1")
    expect session.terminal_output().contains("model: slope 0.5,")
  })
}

test "a write that fails at a terminal doesn't count as a table" with scenarios {
  with_gaugings(exact_gaugings, () => {
    session =
      start_command(compound.arguments("--flood 4", out: "lost/table.csv"), has_terminal: true)
    session.type_text("write\nquit\n")
    expect session.wait_for_exit(1m) == 0
    expect session.terminal_output().contains("no such file or folder")
    expect session.terminal_output().contains("warning: no table was written")
  })
}

table Action     | line: Str {
  steep          | "slope 0.0036"
  gentle         | "slope 0.0004"
  smooth_channel | "roughness channel 0.02"
  rough_plain    | "roughness plain 0.1"
  write          | "write"
  compare        | "compare"
  help           | "help"
  comment        | "# write"
  mistake        | "roughness bank 0.1"
  quit           | "quit"
}

type Script = List<Action> where it.size <= 10
type Settings { slope: F64 = 0.0009, channel: F64 = 0.03, plain: F64 = 0.06 }

// The table's discharge at 4 m, from the areas and wetted perimeters of compound.csv by hand.
fn Settings.flood_discharge(self) -> F64 {
  at_join = 25.0 * F64.pow(25.0 / 15.0, 2.0 / 3.0) / @channel
  at_flood = 40.0 * F64.pow(40.0 / 17.0, 2.0 / 3.0) / @channel
    + 40.0 * F64.pow(40.0 / 41.0, 2.0 / 3.0) / @plain
  40.0 + (at_flood - at_join) * @slope.sqrt()
}

// What a session should leave behind. `saved` has the settings at the last write.
type Outcome { saved: Settings?, exit_code: Int, stderr: Text }

fn expected_outcome(script: Script) -> Outcome {
  var settings = Settings {}, saved: Settings? = none
  var stderr = "warning: no table was written: the write command does that\n"
  for i, action in script {
    match action {
      :steep => settings.slope = 0.0036
      :gentle => settings.slope = 0.0004
      :smooth_channel => settings.channel = 0.02
      :rough_plain => settings.plain = 0.1
      :write => {
        saved = settings
        stderr = ""
        continue
      }
      :compare | :help | :comment => continue
      :mistake => return Outcome {
        saved,
        exit_code: 1,
        stderr: "extend-rating: line {i + 1}: the survey has no zone named bank\n",
      }
      :quit => break
    }

    if saved is not none {
      stderr = "warning: the model has changed since the table was written\n"
    }
  }

  Outcome { saved, exit_code: 0, stderr }
}

fn check_session(script: Script) {
  session = compound.run("--flood 4", script.map(action => "{action.line}\n").join(""))
  expected = expected_outcome(script)
  expect session.exit_code == expected.exit_code and session.stderr == expected.stderr

  written = read_file("table.csv")
  expect (written is none) == (expected.saved is none)
  if written is some(text) and expected.saved is some(settings) {
    // The model's two discharges are each rounded by up to half a liter.
    expect text.lines().last()?.split(',').get(1)?.to_float() is some(discharge)
      and (discharge - settings.flood_discharge()).abs() <= 0.001
  }
}

test "any session leaves the table of its last write, and the right warning" (script: Script)
    with scenarios {
  with_gaugings(exact_gaugings, () => check_session(script))
}

test "a session goes on past help and comments, which count as lines" with scenarios {
  script: Script =
    each([:steep], [:help, :steep, :write], [:comment, :write, :gentle, :mistake, :write])
  with_gaugings(exact_gaugings, () => check_session(script))
}
