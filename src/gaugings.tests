test "gaugings come in any order, with other columns beside them" {
  gaugings = Gaugings.parse("date,discharge,stage\nMay,9.5, 2.1\nJune,0,-0.25\nJuly,0.0004,0.8\n")
  expect gaugings.by_stage.map(gauging => gauging.discharge) == [0.0, 0.0004, 9.5]
  expect gaugings.lowest() == -0.25 and gaugings.highest() == 2.1
}

expect Gaugings.parse("stage,discharge\n") fails NoGaugings {}

test "the highest stage needs a gauging with flow, in any order and however small" {
  rows = each("3,0\n1,9", "3,0", "1,0\n3,0", "3,0\n3,-0\n2.999,9")
  expect Gaugings.parse("stage,discharge\n{rows}\n") fails NoFlowAtTop { stage: 3 }
  expect Gaugings.parse("stage,discharge\n3,0.0004\n{rows}\n").highest() == 3
  expect Gaugings.parse("stage,discharge\n{rows}\n3,0.0004\n").highest() == 3
}

test "a gauging that can't be real is refused, with its line" {
  row = each("1.0005,2", "10000.001,2", "high,2", "1,-2", "1,nan", "1,inf", "1,")
  expect Gaugings.parse("stage,discharge\n1,1\n{row}\n") fails csv.RecordError { line: 3, .. }
}

test "columns that are ignored may share a name" {
  gaugings = Gaugings.parse("stage,quality,discharge,quality\n0.52,good,1.71,fair\n")
  expect gaugings.by_stage == [Gauging { stage: 0.52, discharge: 1.71 }]
}

table Heading | name: Str {
  date        | "date"
  quality     | "quality"
  similar     | "stage_quality"
  blank       | ""
  space       | " "
}

type OneLine = Text where not it.has('\n') and not it.has('\r')

// A column that's ignored, and the place that it's put at.
type Other { heading: Heading, cell: OneLine, place: u8 }

// Writes one gauging, with the other columns before, between or after its own.
fn sheet(take columns: List<(Text, Text)>, others: [Other]) -> Text {
  for other in others {
    columns.insert(Int(other.place) % (columns.size + 1), (other.heading.name, other.cell))
  }

  var writer = csv.Writer.for_programs(',')
  writer.write_row(columns.map(((name, _)) => name))
  writer.write_row(columns.map(((_, cell)) => cell))
  writer.take_text()
}

test "other columns make no difference, whatever they're called and hold" (others: List<Other>) {
  text = sheet([("stage", "0.52"), ("discharge", "1.71")], others)
  expect Gaugings.parse(each("", "\u{feff}") + text).by_stage
    == [Gauging { stage: 0.52, discharge: 1.71 }]
}

test "a second stage or discharge is refused, since either might be meant" (others: List<Other>) {
  again = each("stage", "discharge", " stage", "discharge\t")
  text = sheet([("stage", "0.52"), ("discharge", "1.71"), (again, "2")], others)
  expect Gaugings.parse(each("", "\u{feff}") + text) fails csv.ParseError {
    line: 1,
    kind: :duplicate_column,
  }
}

test "a cell that runs over is named, even below another mistake" {
  mistake = each("1,-2,", "1,2", "1,2,6\" meter")
  expect Gaugings.parse("stage,discharge,note\n{mistake}\n2,5,\"\n3,9,\"\n") fails OpenQuote {
    line: 3,
  }
}

// Two ditto marks on one line make one cell of the whole row.
expect Gaugings.parse("a,stage,discharge,b\nx,1,2,x\n\",2,5,\"\n") fails csv.ParseError {
  line: 3,
  kind: :wrong_cell_count,
}

// Notes as they're typed, and whether each has a quote that's still open at a line break.
table Note  | typed: Str          | runs_over: Bool {
  plain     | "wading"            | false
  blank     | ""                  | false
  quoted    | `"wading, in weed"` | false
  empty     | `""`                | false
  inches    | `"6"" meter"`       | false
  ditto     | `"`                 | true
  unclosed  | `"6"" meter`        | true
  two_lines | "\"in\nweed\""      | true
  windows   | "\"in\r\nweed\""    | true
  old_mac   | "\"in\rweed\""      | true
}

// A line of the sheet, which has a note at each end.
type Noted { before: Note, after: Note, follows_blank_line: Bool }

test "every row is counted, unless a cell runs over, and then its line is named" (
  header: Noted,
  first: Noted,
  rest: List<Noted>,
) {
  var lines = List<Text>(), bad_line: Int? = none
  for i, row in [header, first] + rest {
    if row.follows_blank_line { lines.push("") }
    cells = if i == 0 { "stage,discharge" } else { "{i},1" }

    // A second note's quote would close these on their own line, so they wouldn't run over.
    after = if row.before is :ditto | :unclosed { Note.plain } else { row.after }
    lines.push("{row.before.typed},{cells},{after.typed}")
    if bad_line is none and (row.before.runs_over or after.runs_over) { bad_line = lines.size }
  }

  ending = each("\n", "\r\n")
  text = each("", "\u{feff}") + lines.join(ending) + each(ending, "")
  gaugings = Gaugings.parse(text) catch e {
    expect bad_line is some(line) and "{e}".ends_with(" line {line}")
    return
  }

  expect bad_line is none and gaugings.by_stage.size == rest.size + 1
}

table Keystroke | typed: Str {
  quote         | `"`
  comma         | ","
  letter        | "x"
  space         | " "
}

type Scribble = List<Keystroke> where it.size <= 3

test "whatever is typed as notes, every row is counted or they're refused" (notes: [Scribble; 3]) {
  rows = notes.map(note => "1,1,{note.map(key => key.typed).join("")}")
  text = "stage,discharge,note\n{rows[0]}{each("\n", "\r\n", "\r")}{rows[1]}\n{rows[2]}\n"
  gaugings = Gaugings.parse(text) catch _ { return }
  expect gaugings.by_stage.size == 3
}

// Headings and cells as they're typed, and whether each is the one that a table has.
table Title | typed: Str    | is_source: Bool {
  source    | "source"      | true
  spaced    | " source\t"   | true
  quoted    | `" source"`   | true
  longer    | "source of E" | false
  note      | "note"        | false
}

table Mark | typed: Str            | is_extrapolated: Bool {
  measured | "measured"            | false
  blank    | ""                    | false
  longer   | "edges extrapolated"  | false
  listed   | `"boat,extrapolated"` | false
  plain    | "extrapolated"        | true
  spaced   | "\t extrapolated "    | true
  quoted   | `"extrapolated "`     | true
}

// A line of the sheet, which has another column before, between and after its own.
type Marked { marks: [Mark; 3], follows_blank_line: Bool, is_damaged: Bool }

test "every row is counted, unless one is extrapolated, and then the first at fault is named" (
  titles: [Title; 3],
  first: Marked,
  rest: List<Marked>,
) {
  var lines: List<Text> = ["{titles[0].typed},stage,{titles[1].typed},discharge,{titles[2].typed}"]
  var bad_line: Int? = none
  for i, row in [first] + rest {
    if row.follows_blank_line { lines.push("") }
    discharge = if row.is_damaged { "-1" } else { "1" }
    lines.push("{row.marks[0].typed},{i},{row.marks[1].typed},{discharge},{row.marks[2].typed}")
    is_extrapolated = [0, 1, 2].any(at => titles[at].is_source and row.marks[at].is_extrapolated)
    if bad_line is none and (is_extrapolated or row.is_damaged) { bad_line = lines.size }
  }

  ending = each("\n", "\r\n")
  text = each("", "\u{feff}") + lines.join(ending) + each(ending, "")
  gaugings = Gaugings.parse(text) catch e {
    expect bad_line is some(line) and "{e}".ends_with(" line {line}")
    return
  }

  expect bad_line is none and gaugings.by_stage.size == rest.size + 1
}

test "a mistake in the header is named before any in a row" {
  rows = each("1,2,extrapolated,4", "1,-2,,4", "1,2")
  expect Gaugings.parse("\nstage,discharge,source,stage\n{rows}\n") fails csv.ParseError {
    line: 2,
    kind: :duplicate_column,
  }

  expect Gaugings.parse("\nstage,flow,source,note\n{rows}\n") fails csv.RecordError { line: 2, .. }
}

test "on one line, broken CSV is named first, and then an extrapolated row" {
  header = "stage,discharge,source"
  expect Gaugings.parse("{header}\n1,2,extrapolated,4,6\" meter\n") fails csv.ParseError {
    line: 2,
    kind: :bare_quote,
  }

  row = each("1,-2,extrapolated", "1,2,extrapolated,4")
  expect Gaugings.parse("{header}\n{row}\n") fails Extrapolated { line: 2 }
}

test "a row that can't be read is named before broken CSV below it, or a dry highest gauging" {
  below = each("2,6\" meter", "2,0")
  expect Gaugings.parse("stage,discharge\n1,-2\n{below}\n") fails csv.RecordError { line: 2, .. }
}
