// What a hydrographer can type while the model is open.
import ./hydraulics { Roughness, Slope }
import ./rating { Breaks }
import ./units { Meters, Stage }

pub type Command =
  | slope(Slope)
  | roughness(zone: Text, value: Roughness)
  | breaks(Breaks)
  | compare
  | write
  | help
  | quit

pub const help = """
  slope S           try an energy slope, such as 0.001
  roughness ZONE N  try a Manning's n for one zone, such as 0.035
  breaks STAGE ...  fit the rating again, split at just these stages
  breaks none       go back to one power law
  compare           compare the model with the upper gaugings again
  write             write the table, and list each gauging's departure
  help              show this list
  quit              close the model

  """

pub type Mistake =
  | unknown_command
  | bad_slope
  | bad_roughness
  | unknown_zone(Text)
  | bad_breaks
  | repeated_break
  | rating_is_given

Mistake is Shown {
  fn text(self) -> Text {
    match self {
      :unknown_command => "that isn't a command: type help for the list"
      :bad_slope => "expected slope S, where S is above 0 and at most 1"
      :bad_roughness => "expected roughness ZONE N, where N is from 0.001 to 10"
      :unknown_zone(name) => "the survey has no zone named {name}"
      :bad_breaks => "expected breaks none, or breaks and then stages in meters, to the millimeter"
      :repeated_break => "a break is given twice"
      :rating_is_given => "breaks can't be used with --rating"
    }
  }
}

// Returns none for a line that's blank, or only has a comment, which starts at a #.
pub fn parse(line: [u8]) -> Command? {
  (before_comment, _) = line.cut('#')
  text = before_comment.utf8() else fail Mistake.unknown_command
  words = text.words().list()
  match words {
    [] => none
    ["slope", ..] => :slope(parse_slope(words[1..]) else fail Mistake.bad_slope)
    ["roughness", ..] => parse_roughness(words[1..]) else fail Mistake.bad_roughness
    ["breaks", "none"] => :breaks([])
    ["breaks", ..] => :breaks(parse_breaks(words[1..]))
    ["compare"] => :compare
    ["write"] => :write
    ["help"] => :help
    ["quit"] => :quit
    else => fail Mistake.unknown_command
  }
}

fn parse_slope(words: [Str]) -> Slope? {
  [number] = words else return none
  Slope.of(try number.to_float())
}

fn parse_roughness(words: [Str]) -> Command? {
  [zone, number] = words else return none
  :roughness(zone, try Roughness.of(try number.to_float()))
}

fn parse_breaks(words: [Str]) -> Breaks {
  if words.is_empty() { fail Mistake.bad_breaks }
  stages = words.map(word => parse_stage(word) else fail Mistake.bad_breaks)
  Breaks.of(stages) else fail Mistake.repeated_break
}

fn parse_stage(word: Str) -> Stage? { Stage.of(try Meters.read(word)) }
