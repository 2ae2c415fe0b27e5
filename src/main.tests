// These tests run the real main on a simulated machine.
import server/scenarios { CommandResult, run_command, write_file }

// These follow Q = 10 (h - 0.5)^2 exactly.
const gaugings_csv = "stage,discharge\n1,2.5\n2.5,40\n1.5,10\n2,22.5\n"

const section = "--surveys testdata/surveys --section compound.csv --slope 0.0009"
const inputs = "{section} --gaugings gaugings.csv"

fn with_tool(scene: fn()) {
  scenarios.run(main, autostart: false, files: [("gaugings.csv", gaugings_csv)], scene)
}

fn refusal(message: Str) -> CommandResult {
  CommandResult { exit_code: 1, stderr: "extend-rating: {message}\n" }
}

test "a rating is fitted, unless one is given" with scenarios {
  with_tool(() => {
    expect run_command("{inputs}") == CommandResult {
      stdout: "4 gaugings from 1.000 m to 2.500 m\nrating: Q = 10 (h - 0.5)^2\nsection: surveyed from 0 m to 5 m\n",
    }

    expect run_command("{inputs} --rating 8 -0.1 1.5").stdout
      .contains("rating: Q = 8 (h + 0.1)^1.5\n")
    expect run_command("{inputs} --rating 8 0 -1").exit_code == 2
  })
}

test "gaugings that can't be read are refused" with scenarios {
  with_tool(() => {
    expect run_command("{section} --gaugings lost.csv")
      == refusal(`"lost.csv": no such file or folder`)
    write_file("gaugings.csv", "stage,discharge\n1,-2\n")
    expect run_command("{inputs}")
      == refusal("gaugings.csv: discharge: a discharge can't be negative, on line 2")
  })
}
