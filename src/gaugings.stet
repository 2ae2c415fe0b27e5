// The field measurements of stage and discharge.
import csv
import ./units { Stage }

// In cubic meters per second, to whatever precision it was measured.
pub type Gauged = F64 where it.is_finite() and it >= 0.0, "a discharge can't be negative"

pub data Gauging { stage: Stage, discharge: Gauged }

Gauging is csv.Csv

pub type Gaugings { pub readonly by_stage: List<Gauging> }
  claim @by_stage.size > 0
  claim every i in 0..@by_stage.size {
    every j in i..@by_stage.size { @by_stage[i].stage <= @by_stage[j].stage }
  }

  claim has_flow_at_top(@by_stage)

// Some gauging with flow is at least as high as all the others.
spec fn has_flow_at_top(gaugings: [Gauging]) -> Bool {
  any top in gaugings {
    top.discharge > 0.0 and every gauging in gaugings { gauging.stage <= top.stage }
  }
}

pub data NoGaugings {}

NoGaugings is Shown {
  fn text(self) -> LogLine { "there are no gaugings" }
}

pub data NoFlowAtTop { stage: Stage }

NoFlowAtTop is Shown {
  fn text(self) -> Text { "the highest gauging, at {@stage} m, has no flow" }
}

pub fn Gaugings.of(gaugings: [Gauging]) -> Gaugings {
  claim succeeds == has_flow_at_top(gaugings)
  claim if succeeds { is_permutation(result.by_stage, gaugings) }

  if gaugings.is_empty() { fail NoGaugings {} }
  by_stage = gaugings.sorted_by(gauging => gauging.stage)
  highest = by_stage[by_stage.size - 1].stage
  if not by_stage.any(gauging => gauging.stage == highest and gauging.discharge > 0.0) {
    fail NoFlowAtTop { stage: highest }
  }

  Gaugings { by_stage }
}

// Reads CSV that has the columns `stage` and `discharge`. It ignores any others, except to refuse a
// table's extrapolated rows.
pub fn Gaugings.parse(text: Str) -> Gaugings {
  claim if succeeds {
    any csv.decode_with<Gauging>(from) returned rows {
      from == text and is_permutation(result.by_stage, rows)
    }
  }

  refuse_open_quote(text)
  refuse_repeated_column(text)
  options = csv.Options { header_rules: csv.HeaderRules { duplicate_names: :first } }
  records = csv.RecordOptions { trim_cells: true }
  rows = csv.decode_with<Gauging>(text, options, records: records) catch e {
    // An extrapolated row may come before this mistake.
    refuse_extrapolated(text, last_line: match e {
      csv.ParseError(error) => error.line
      csv.RecordError(error) => error.line
    })

    fail e
  }

  refuse_extrapolated(text)
  Gaugings.of(rows)
}

pub data OpenQuote { line: Int }

OpenQuote is Shown {
  fn text(self) -> Text { "a quoted cell isn't closed before the end of line {@line}" }
}

// CSV lets a quoted cell run over a line break, so ditto marks would hide the rows between them.
// Each line is read by itself, since the whole text's first error can be far below such a cell.
fn refuse_open_quote(text: Str) {
  for i, line in text.replace("\r\n", "\n").replace("\r", "\n").lines() {
    _ = csv.rows(line, ',') catch e {
      if e.kind is :unclosed_quote { fail OpenQuote { line: i + 1 } }
    }
  }
}

// Only columns that are ignored may share a name.
fn refuse_repeated_column(text: Str) {
  var header = csv.reader(text, ',')
  if not header.next() { return }
  for name in csv.column_names<Gauging>() {
    if header.row.count(heading => heading.trim() == name) > 1 {
      fail csv.ParseError { line: header.line, kind: :duplicate_column }
    }
  }
}

pub data Extrapolated { line: Int }

Extrapolated is Shown {
  fn text(self) -> Text {
    "a row that's marked as extrapolated isn't a gauging, on line {@line}"
  }
}

// Several columns may be headed `source`.
fn refuse_extrapolated(text: Str, last_line: Int = Int.max_value()) {
  var reader = csv.reader(text, ',')
  if not reader.next() { return }
  is_source = reader.row.map(heading => heading.trim() == "source")
  while reader.line < last_line and reader.next() {
    for i, cell in reader.row {
      if is_source.get(i) == true and cell.trim() == "extrapolated" {
        fail Extrapolated { line: reader.line }
      }
    }
  }
}

pub fn Gaugings.lowest(self) -> Stage {
  claim every gauging in @by_stage { result <= gauging.stage }
  claim any gauging in @by_stage { result == gauging.stage }

  @by_stage[0].stage
}

pub fn Gaugings.highest(self) -> Stage {
  claim every gauging in @by_stage { gauging.stage <= result }
  claim any gauging in @by_stage { result == gauging.stage }

  @by_stage[@by_stage.size - 1].stage
}

// Those at or below the stage.
pub fn Gaugings.up_to(self, stage: Stage) -> [Gauging] {
  claim result.size <= @by_stage.size and identical(result, @by_stage[..result.size])
  claim every i, gauging in @by_stage { (i < result.size) == (gauging.stage <= stage) }

  @by_stage[..@by_stage.partition_point(gauging => gauging.stage <= stage)]
}

// Those above `low`, and at or below `high`.
pub fn Gaugings.between(self, low: Stage, high: Stage) -> [Gauging] {
  require low <= high
  claim identical(result, @by_stage.filter(gauging => low < gauging.stage <= high))

  @by_stage[@up_to(low).size..@up_to(high).size]
}
