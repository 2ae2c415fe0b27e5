// The command line, and all input and output.
import cli
import io
import system
import ./gaugings { Gaugings }

// Extends a rating above its highest gauging.
data Options {
  gaugings: cli.File,  // CSV with the columns stage (m) and discharge (m3/s)
}

Options is cli.Cli { gaugings as "--gaugings FILE" }

// Why the program can't go on, in words for the hydrographer.
type Failure { message: Text }

Failure is Shown {
  fn text(self) -> Text { @message }
}

fn read_gaugings(path: Path) -> Gaugings {
  text = io.read_text(path)
  Gaugings.parse(text) catch e { fail Failure { message: "{path}: {e}" } }
}

fn run(options: Options) {
  gaugings = read_gaugings(options.gaugings.path())
  count = gaugings.by_stage.size.with_noun("gauging", "gaugings")
  Console.print("{count} from {gaugings.lowest()} m to {gaugings.highest()} m")
}

fn main() -> u8 {
  options = cli.read<Options>("extend-rating") catch e { return cli.report(e) }
  run(options) catch e {
    return io.report(1, "extend-rating: {system.unquoted_line("{e}")}")
  }

  0
}
