// Lists how far gaugings lie from a curve.
import unicode
import ./gaugings { Gauging }
import ./units { Discharge }

// A gauging, and what a curve gives at its stage.
pub data Departure { gauging: Gauging, expected: Discharge }

// It's positive if more was gauged than the curve gives.
fn Departure.difference(self) -> F64 { @gauging.discharge - F64(@expected) }

// Returns none where the curve has no flow.
fn Departure.percent(self) -> F64? {
  if @expected == 0 { none } else { 100.0 * @difference() / F64(@expected) }
}

// Gives a sign to any number that doesn't round to zero.
fn signed(number: F64, places: Int) -> Text {
  digits = number.abs().to_fixed(places)
  sign = if digits == F64.to_fixed(0.0, places) { "" } else if number < 0.0 { "-" } else { "+" }
  "{sign}{digits}"
}

// `curve_name` heads the column of the curve's discharges.
pub fn listing(departures: [Departure], curve_name: Str) -> Text {
  // Below the heading there's one row for each departure, with its stage and both its discharges.
  claim any unicode.format_table(rows, _) returned text {
    result.starts_with(text)
      and rows.size == departures.size + 1
      and every i, departure in departures {
        rows[i + 1].size == 5
          and rows[i + 1][0] == "{departure.gauging.stage}"
          and rows[i + 1][1] == departure.gauging.discharge.to_fixed(3)
          and rows[i + 1][2] == "{departure.expected}"
      }
  }

  var rows: List<List<Text>> = [["stage", "gauged", curve_name, "departure", "percent"]]
  for departure in departures {
    rows.push([
      "{departure.gauging.stage}",
      departure.gauging.discharge.to_fixed(3),
      "{departure.expected}",
      signed(departure.difference(), 3),
      departure.percent().map(percent => signed(percent, 1)) else "n/a",
    ])
  }

  var text = unicode.format_table(rows, List.filled(5, unicode.Align.right))
  percents = departures.filter_map(departure => departure.percent())
  if not percents.is_empty() {
    count = F64(percents.size)
    mean = percents.sum() / count
    spread = (percents.sum(percent => percent * percent) / count).sqrt()
    text.add("mean {signed(mean, 1)}%, root mean square {spread.to_fixed(1)}%\n")
  }

  text
}
