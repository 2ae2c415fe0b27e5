// What a session is expected to print. Each file in testdata/reports has four paragraphs: the
// gaugings and their rating, the comparison with the model, the join, and the departures.

pub data Report { gaugings: Text, formulas: Text, comparison: Text, join: Text, departures: Text }

const files = embed "../../testdata/reports/"

pub fn saved_report(name: Str) -> Report {
  (_, bytes) = files.first_where(((file, _)) => file == "{name}.txt") else panic("it's missing")
  text = bytes.utf8() else panic("it isn't text")
  [summary, comparison, join, departures] =
    text.split_text("\n\n").list() else panic("it doesn't have four paragraphs")
  (gaugings, some(formulas)) = summary.cut('\n') else panic("it has no rating")
  Report {
    gaugings: "{gaugings}\n",
    formulas: "{formulas}\n",
    comparison: "{comparison}\n",
    join: "{join}\n",
    departures,
  }
}

// What's printed before the first command.
pub fn Report.opening(self) -> Text { @gaugings + @formulas + @comparison }

// The reply to `write`, with the blank line before it.
pub fn Report.written(self, rows: Int, out: Str = "table.csv") -> Text {
  "\nwrote {rows} rows to {out}\n{@join}{@departures}"
}

// A whole session that only writes its table to a file.
pub fn Report.session(self, rows: Int, out: Str = "table.csv") -> Text {
  @opening() + @written(rows, out)
}

// A whole session that only writes this table to /dev/stdout.
pub fn Report.session_printing(self, csv: Str) -> Text {
  @opening() + csv + @written(csv.lines().size - 1, "/dev/stdout")
}

// The reply to `breaks`, with the blank line before it.
pub fn Report.refitted(self) -> Text { "\n{@formulas}{@departures}" }
