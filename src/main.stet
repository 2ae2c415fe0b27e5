// Reads the command line and the inputs, and starts a session.
import cli
import grants
import io
import system
import ./figures { Figures }
import ./gaugings { Gaugings }
import ./hydraulics { Model, Slope }
import ./output { Output }
import ./power_law { Finite, Positive, PowerLaw, Shape }
import ./rating { Breaks, Rating, are_distinct }
import ./session { Session }
import ./stage_table { Step }
import ./trial { Trial, UpperCount }
import ./units { Stage }

// Saving the table is the only way in which a file is changed, and only a command does that.
claim never uses files except [files.read, Output.save]
claim never uses Output.save except [Session.carry_out]

// std/cli can't read a record from an option, so these become a Shape as soon as they're read.
type ShapeArguments = (Stage, Finite, Positive)
  where it.1 < F64(it.0), "E has to be below its break"

fn to_shape(arguments: ShapeArguments) -> Shape {
  (above, zero_flow, exponent) = arguments
  Shape { above, zero_flow, exponent }
}

type GivenSegments = List<ShapeArguments>
  where are_distinct(it.map(arguments => to_shape(arguments).above)), "a break is given twice"

// Extends a rating above its highest gauging.
data Options {
  gaugings: cli.File,                     // CSV with the columns stage (m) and discharge (m3/s)
  surveys: cli.File,                      // the folder of cross-section surveys
  section: Text,                          // the survey's file name in that folder
  slope: Slope,                           // the first energy slope to try, such as 0.001
  flood: Stage,                           // the table's last stage, in meters
  out: cli.File,                          // where the write command saves the table
  step: Step = 10,                        // millimeters between rows
  figures: Figures?,                      // round extrapolated rows to N significant figures (2-6)
  breaks: Breaks,                         // split the fitted rating at STAGE
  rating: (Positive, Finite, Positive)?,  // use Q = C (h - E)^B, and don't fit a rating
  segments: GivenSegments,                // add a segment above STAGE to --rating
  upper: UpperCount = 5,                  // compare the model with the N highest gaugings
}

Options is cli.Cli {
  gaugings as "--gaugings FILE",
  surveys as "--surveys FOLDER",
  section as "--section NAME",
  slope as "--slope S",
  flood as "--flood STAGE",
  out as "--out FILE",
  step as "--step MM",
  figures as "--figures N",
  breaks as "--break STAGE",
  rating as "--rating C E B",
  segments as "--segment STAGE E B"
}

// Why the program can't go on, in words for the hydrographer.
type Failure { message: Text }

Failure is Shown {
  fn text(self) -> Text { @message }
}

fn read_gaugings(path: Path) -> Gaugings {
  text = io.read_text(path)
  Gaugings.parse(text) catch e { fail Failure { message: "{path}: {e}" } }
}

fn choose_rating(options: Options, gaugings: Gaugings) -> Rating {
  (coefficient, zero_flow, exponent) =
    options.rating else return Rating.fit(gaugings, options.breaks)
  shapes = options.segments.map(to_shape)
  Rating.given(PowerLaw { coefficient, zero_flow, exponent }, shapes, gaugings)
}

fn open_model(options: Options) -> Model {
  Model.open(grants.readable(options.surveys.path()), options.section, options.slope) catch e {
    fail Failure { message: "{options.surveys.path()}/{options.section}: {e.message}" }
  }
}

fn run(options: Options) {
  gaugings = read_gaugings(options.gaugings.path())
  rating = choose_rating(options, gaugings)
  trial = Trial.new(open_model(options), gaugings, rating, options.flood)
  survey: Path = "{options.surveys.path()}/{options.section}"
  out = Output.new(options.out.path(), options.gaugings.path(), survey)
  is_rating_given = options.rating is not none
  var session = Session {
    trial,
    is_rating_given,
    upper: options.upper,
    step: options.step,
    figures: options.figures,
    out,
  }

  session.run()
}

// A `where` on Options would say this, but then the limits can't tell which option names a path.
fn conflict(options: Options) -> LogLine? {
  if options.rating is none and not options.segments.is_empty() {
    return "--segment needs --rating"
  }

  if options.rating is not none and not options.breaks.is_empty() {
    return "--break can't be used with --rating"
  }

  none
}

fn main() -> u8 {
  options = cli.read<Options>("extend-rating") catch e { return cli.report(e) }
  if conflict(options) is some(message) { return cli.report(cli.invalid("extend-rating", message)) }
  run(options) catch e {
    return io.report(1, "extend-rating: {system.unquoted_line("{e}")}")
  }

  0
}
