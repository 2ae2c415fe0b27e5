// The field measurements of stage and discharge.
import csv
import ./units { Stage }

// In cubic meters per second, to whatever precision it was measured.
pub type Gauged = F64 where it.is_finite() and it >= 0.0, "a discharge can't be negative"

pub data Gauging { stage: Stage, discharge: Gauged }

Gauging is csv.Csv

pub type Gaugings { pub readonly by_stage: List<Gauging> }
  claim @by_stage.size > 0
  claim every i in 0..@by_stage.size {
    every j in i..@by_stage.size { @by_stage[i].stage <= @by_stage[j].stage }
  }

  claim has_flow_at_top(@by_stage)

// Some gauging with flow is at least as high as all the others.
spec fn has_flow_at_top(gaugings: [Gauging]) -> Bool {
  any top in gaugings {
    top.discharge > 0.0 and every gauging in gaugings { gauging.stage <= top.stage }
  }
}

pub data NoGaugings {}

NoGaugings is Shown {
  fn text(self) -> LogLine { "there are no gaugings" }
}

pub data NoFlowAtTop { stage: Stage }

NoFlowAtTop is Shown {
  fn text(self) -> Text { "the highest gauging, at {@stage} m, has no flow" }
}

pub fn Gaugings.of(gaugings: [Gauging]) -> Gaugings {
  claim succeeds == has_flow_at_top(gaugings)
  claim if succeeds { is_permutation(result.by_stage, gaugings) }

  if gaugings.is_empty() { fail NoGaugings {} }
  by_stage = gaugings.sorted_by(gauging => gauging.stage)
  highest = by_stage[by_stage.size - 1].stage
  if not by_stage.any(gauging => gauging.stage == highest and gauging.discharge > 0.0) {
    fail NoFlowAtTop { stage: highest }
  }

  Gaugings { by_stage }
}

// Reads CSV that has the columns `stage` and `discharge`. It ignores any others, except to refuse a
// table's extrapolated rows. Of several mistakes, it names the one that comes first in this list:
// 1. A quoted cell that runs over a line break, wherever it is.
// 2. A mistake in the header.
// 3. The first row that's marked as extrapolated or can't be decoded.
// 4. No gaugings, or no flow at the highest.
pub fn Gaugings.parse(text: Str) -> Gaugings {
  claim if succeeds {
    any csv.decode_with<Gauging>(from) returned rows {
      from == text and is_permutation(result.by_stage, rows)
    }
  }

  refuse_open_quote(text)
  var reader = csv.reader(text, ',')
  headings = read_header(edit reader)

  // The decoder's mistake waits until the rows down to its line, and that row too, are checked.
  decoded = decode(text)
  while decoded.got_past(reader.line) and reader.next() {
    if is_extrapolated(reader.row, headings) { fail Extrapolated { line: reader.line } }
  }

  match decoded {
    :gaugings(rows) => Gaugings.of(rows)
    :bad_row(mistake) => fail mistake
    :bad_cell(mistake) => fail mistake
  }
}

pub data OpenQuote { line: Int }

OpenQuote is Shown {
  fn text(self) -> Text { "a quoted cell isn't closed before the end of line {@line}" }
}

// CSV lets a quoted cell run over a line break, so ditto marks would hide the rows between them.
// Each line is read by itself, since the whole text's first error can be far below such a cell.
fn refuse_open_quote(text: Str) {
  for i, line in text.replace("\r\n", "\n").replace("\r", "\n").lines() {
    _ = csv.rows(line, ',') catch e {
      if e.kind is :unclosed_quote { fail OpenQuote { line: i + 1 } }
    }
  }
}

// Returns the trimmed headings. Only columns that are ignored may share one.
fn read_header(edit reader: csv.Reader) -> List<Text> {
  if not reader.next() { return [] }
  headings: List<Text> = reader.row.map(heading => heading.trim())
  for name in csv.column_names<Gauging>() {
    if headings.count(heading => heading == name) > 1 {
      fail csv.ParseError { line: reader.line, kind: :duplicate_column }
    }
  }

  headings
}

// All of a text's gaugings, or the mistake at which decoding stopped.
type Decoded = gaugings(List<Gauging>) | bad_row(csv.ParseError) | bad_cell(csv.RecordError)

fn decode(text: Str) -> Decoded {
  options = csv.Options { header_rules: csv.HeaderRules { duplicate_names: :first } }
  records = csv.RecordOptions { trim_cells: true }
  rows = csv.decode_with<Gauging>(text, options, records: records) catch e {
    return match e {
      csv.ParseError(mistake) => :bad_row(mistake)
      csv.RecordError(mistake) => :bad_cell(mistake)
    }
  }

  :gaugings(rows)
}

fn Decoded.got_past(self, line: Int) -> Bool {
  match self {
    :gaugings(_) => true
    :bad_row(mistake) => line < mistake.line
    :bad_cell(mistake) => line < mistake.line
  }
}

pub data Extrapolated { line: Int }

Extrapolated is Shown {
  fn text(self) -> Text {
    "a row that's marked as extrapolated isn't a gauging, on line {@line}"
  }
}

// Several columns may be headed `source`, and a row may have more cells than there are headings.
fn is_extrapolated(row: [Text], headings: [Text]) -> Bool {
  any i, cell in row {
    headings.get(i) == "source" and cell.trim() == "extrapolated"
  }
}

pub fn Gaugings.lowest(self) -> Stage {
  claim every gauging in @by_stage { result <= gauging.stage }
  claim any gauging in @by_stage { result == gauging.stage }

  @by_stage[0].stage
}

pub fn Gaugings.highest(self) -> Stage {
  claim every gauging in @by_stage { gauging.stage <= result }
  claim any gauging in @by_stage { result == gauging.stage }

  @by_stage[@by_stage.size - 1].stage
}

// Those at or below the stage.
pub fn Gaugings.up_to(self, stage: Stage) -> [Gauging] {
  claim result.size <= @by_stage.size and identical(result, @by_stage[..result.size])
  claim every i, gauging in @by_stage { (i < result.size) == (gauging.stage <= stage) }

  @by_stage[..@by_stage.partition_point(gauging => gauging.stage <= stage)]
}

// Those above `low`, and at or below `high`.
pub fn Gaugings.between(self, low: Stage, high: Stage) -> [Gauging] {
  require low <= high
  claim identical(result, @by_stage.filter(gauging => low < gauging.stage <= high))

  @by_stage[@up_to(low).size..@up_to(high).size]
}
