// What a hydrographer can type while the model is open.
import ./hydraulics { Roughness, Slope }

pub type Command =
  | slope(Slope)
  | roughness(zone: Text, value: Roughness)
  | compare
  | write
  | help
  | quit

pub const help = """
  slope S           try an energy slope, such as 0.001
  roughness ZONE N  try a Manning's n for one zone, such as 0.035
  compare           compare the model with the upper gaugings again
  write             write the table, and list each gauging's departure
  help              show this list
  quit              close the model

  """

pub type Mistake = unknown_command | bad_slope | bad_roughness | unknown_zone(Text)

Mistake is Shown {
  fn text(self) -> Text {
    match self {
      :unknown_command => "that isn't a command: type help for the list"
      :bad_slope => "expected slope S, where S is above 0 and at most 1"
      :bad_roughness => "expected roughness ZONE N, where N is from 0.001 to 10"
      :unknown_zone(name) => "the survey has no zone named {name}"
    }
  }
}

// Returns none for a line that's blank, or only has a comment, which starts at a #.
pub fn parse(line: [u8]) -> Command? {
  (before_comment, _) = line.cut('#')
  text = before_comment.utf8() else fail Mistake.unknown_command
  words = text.words().list()
  match words {
    [] => none
    ["slope", ..] => :slope(parse_slope(words[1..]) else fail Mistake.bad_slope)
    ["roughness", ..] => parse_roughness(words[1..]) else fail Mistake.bad_roughness
    ["compare"] => :compare
    ["write"] => :write
    ["help"] => :help
    ["quit"] => :quit
    else => fail Mistake.unknown_command
  }
}

fn parse_slope(words: [Str]) -> Slope? {
  [number] = words else return none
  Slope.of(try number.to_float())
}

fn parse_roughness(words: [Str]) -> Command? {
  [zone, number] = words else return none
  :roughness(zone, try Roughness.of(try number.to_float()))
}
