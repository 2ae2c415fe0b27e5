// These tests run the real main on a simulated machine.
import server/scenarios { CommandResult, run_command, start_command, write_file }

// These follow Q = 10 (h - 0.5)^2 exactly.
const gaugings_csv = "stage,discharge\n1,2.5\n2.5,40\n1.5,10\n2,22.5\n"

const section = "--surveys testdata/surveys --section compound.csv --slope 0.0009"
const inputs = "{section} --gaugings gaugings.csv"

fn with_tool(scene: fn()) {
  scenarios.run(main, autostart: false, files: [("gaugings.csv", gaugings_csv)], scene)
}

fn refusal(message: Str) -> CommandResult {
  CommandResult { exit_code: 1, stderr: "extend-rating: {message}\n" }
}

test "the upper gaugings are compared with the model" with scenarios {
  with_tool(() => {
    // The channel's area and wetted perimeter are 20 and 14 at 2 m, and 25 and 15 at 2.5 m.
    stdout = """
      4 gaugings from 1.000 m to 2.500 m
      rating: Q = 10 (h - 0.5)^2
      model: slope 0.0009, roughness channel 0.03, plain 0.06
      stage  gauged  modeled  departure  percent
      2.000  22.500   25.369     -2.869    -11.3
      2.500  40.000   35.143     +4.857    +13.8
      mean +1.3%, root mean square 12.6%

      """
    expect run_command("{inputs} --upper 2") == CommandResult { stdout }
  })
}

test "a rating that's given is used in place of a fitted one" with scenarios {
  with_tool(() => {
    expect run_command("{inputs} --rating 8 -0.1 1.5").stdout
      .contains("rating: Q = 8 (h + 0.1)^1.5\n")
    expect run_command("{inputs} --rating 8 0 -1").exit_code == 2
  })
}

test "gaugings that can't be read are refused" with scenarios {
  with_tool(() => {
    expect run_command("{section} --gaugings lost.csv")
      == refusal(`"lost.csv": no such file or folder`)
    write_file("gaugings.csv", "stage,discharge\n1,-2\n")
    expect run_command("{inputs}")
      == refusal("gaugings.csv: discharge: a discharge can't be negative, on line 2")
  })
}

test "a survey that doesn't span the highest gauging is refused" with scenarios {
  with_tool(() => {
    write_file("gaugings.csv", "stage,discharge\n-2,1\n-1,4\n0,9\n")
    expect run_command(inputs) == refusal(
      "the highest gauging, at 0.000 m, isn't above the bed, at 0 m: check the survey's datum"
    )

    write_file("gaugings.csv", "stage,discharge\n1,1\n2,4\n5.001,25\n")
    expect run_command(inputs)
      == refusal("both ends of the survey have to reach 5.001 m, but one is at 5 m")
  })
}

test "each change of slope or roughness stays in the model, and is compared" with scenarios {
  with_tool(() => {
    script = "slope 0.0036\n\nroughness channel 0.02\nquit\nnonsense\n"
    session = run_command("{inputs} --upper 1", input: script)
    expect session.exit_code == 0
    expect session.stdout.lines().filter(line => line.starts_with("2.500")) == [
      "2.500  40.000   35.143     +4.857    +13.8",
      "2.500  40.000   70.286    -30.286    -43.1",
      "2.500  40.000  105.429    -65.429    -62.1",
    ]

    expect session.stdout.contains("model: slope 0.0036, roughness channel 0.02, plain 0.06\n")
  })
}

test "a mistake ends a script" with scenarios {
  with_tool(() => {
    session = run_command(inputs, input: "compare\nroughness bank 0.1\nslope 0.5\n")
    expect session.exit_code == 1 and not session.stdout.contains("slope 0.5")
    expect session.stderr == "extend-rating: line 2: the survey has no zone named bank\n"
  })
}

test "a mistake at a terminal can be corrected" with scenarios {
  with_tool(() => {
    session = start_command(inputs, has_terminal: true)
    session.type_text("slope 5\nslope 0.5\nquit\n")
    expect session.wait_for_exit(1m) == 0
    expect session.terminal_output().contains("expected slope S, where S is above 0 and at most 1")
    expect session.terminal_output().contains("model: slope 0.5,")
  })
}
