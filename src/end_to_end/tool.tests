// Runs the real main on a simulated machine. The other files here each test one subject with it.
import server/scenarios { CommandResult, run_command }
import /src/main

// These follow Q = 10 (h - 0.5)^2 exactly.
pub const exact_gaugings = "stage,discharge\n1,2.5\n2.5,40\n1.5,10\n2,22.5\n"

// These are close to what the model gives for the flume.
pub const flume_gaugings = "stage,discharge\n1,9.3\n2,27.2\n3,48.6\n"

// These follow Q = 4 (h - 0.2)^2 up to 2.2 m, and Q = 2 (h - 0.2)^3 above it.
pub const two_laws_gaugings = "stage,discharge\n0.7,1\n1.2,4\n1.7,9\n2.7,31.25\n3.2,54\n"

// Plays the scene on a machine whose gaugings.csv starts with this text.
pub fn with_gaugings(text: Str, scene: fn()) {
  scenarios.run(main.main, autostart: false, files: [("gaugings.csv", text)], scene)
}

// A survey, and the slope that its model starts with.
pub data Site { survey: Text, slope: F64 = 0.001, folder: Text = "testdata/surveys" }

// A channel 10 m wide, between walls 6 m high.
pub const flume = Site { survey: "flume.csv" }

// A channel 10 m wide and 3 m deep, and a floodplain in a zone of its own, up to 5 m.
pub const compound = Site { survey: "compound.csv", slope: 0.0009 }

pub fn Site.arguments(
  self,
  options: Str,
  out: Str = "table.csv",
  gaugings: Str = "gaugings.csv",
) -> Text {
  model = "--surveys {@folder} --section {@survey} --slope {@slope}"
  "--gaugings {gaugings} {model} --out {out} {options}"
}

// Runs a session to its end, with `input` as its commands.
pub fn Site.run(
  self,
  options: Str,
  input: Str = "",
  out: Str = "table.csv",
  gaugings: Str = "gaugings.csv",
) -> CommandResult {
  run_command(@arguments(options, out, gaugings), input)
}

// How the program ends when it refuses an input.
pub fn refusal(message: Str) -> CommandResult {
  CommandResult { exit_code: 1, stderr: "extend-rating: {message}\n" }
}

// Expects the options to be refused, in a message that has `reason` in it.
pub fn Site.expect_wrong_command_line(self, options: Str, reason: Str) {
  session = @run("--flood 5 --step 1000 {options}", "write\n")
  expect session.exit_code == 2 and session.stdout == "" and session.stderr.contains(reason)
}
