# Notes

## Open questions about the spec
None.

## Rules that must always hold
1. At or below the highest gauging, every discharge in the table is the fitted rating's.
2. The extension starts from exactly the fitted discharge, so the curve has no step.
3. Discharge never falls as stage rises, anywhere in the table.
4. Rows rise strictly, in whole millimeters, and end at the flood stage that I asked for.
5. A row is marked as measured only if some gauging with flow is at least as high, and otherwise as
   extrapolated.
6. No discharge from the C model is used unless it's finite and not negative.
7. My gaugings and surveys are never overwritten, and the C model can read no data but the survey folder.
8. No file of mine is replaced unless it's empty or an earlier table.
9. Every row of my gaugings is counted, or they're refused.

## Other rules
- The command fits one power law to the gaugings, unless `--rating` gives one that's already fitted.
  Ratings with several segments aren't supported.
- The modeled curve is shifted to meet the rating at the highest gauging. It isn't scaled, since that
  would cancel the slope that the hydrographer chose.
- Where the model's discharge falls as stage rises, the table holds the highest discharge so far until
  the model regains it, and a warning says so.
- A flood above either end of the survey is refused, since it would rest on banks that nobody measured.
- The table starts at the lowest gauging. It has a row there, at the highest gauging, at the flood
  stage and at each multiple of `--step`, but none above the flood stage.
- The flood stage may be below the highest gauging, but not below the lowest.
- Discharges are rounded to 0.001 m³/s. A stage that isn't a whole number of millimeters is refused.
- Gaugings are refused if any quoted cell, even in the header or an ignored column, runs over a line
  break, which may be a lone CR. The message names the line on which the first such cell begins.
- Gaugings are refused if their highest stage has no gauging with flow, even under `--rating`.
- The fit is by least squares on logarithms, and needs flow at three different stages. A gauging with
  no flow is listed, but isn't fitted.
- The fitted stage of zero flow lies between 1 mm and ten times the gauged range below the lowest flow.
- The printed formula is exactly the one that's used, so passing it to `--rating` repeats a table.
- A departure is the gauged discharge less the curve's, and its percentage is of the curve's.
- The highest gauging has to be above the survey's bed, and no higher than either of its ends.
- If the flood is above the highest gauging, each successful `write` warns when the model's rounded
  discharge there is below that at any millimeter from the lowest gauging up. It names the lowest stage
  with the greatest discharge, comes before any warning that the table is held level, and changes
  nothing else.
- All ground below the water level carries flow, even a hollow behind a bank that isn't topped, and
  there's no warning of that.
- A slope is above 0 and at most 1, and a roughness is from 0.001 to 10. Stages and elevations are
  within 10,000 m of the datum, and offsets within 10,000 km. These keep the model's answers finite.
- The inputs are read once, at the start, so a later edit to one doesn't reach the table.
- Only `write` saves anything, and it replaces the table. Changes of roughness aren't saved to the
  survey. A session gives a warning if it ends with no table, or with a `slope` or `roughness` since
  the last one. One that's ended by an error or a signal doesn't.
- An earlier table has the table's header as its first line, and a second line that ends in
  `,measured`. A spreadsheet's byte-order mark and CR LF make no difference.
- `--out` is refused if it leads to this run's gaugings or survey, whatever they hold, or to any other
  ordinary file that isn't empty or an earlier table, or can't be read. That's checked at the start
  and again at each `write`. The gaugings' file is known even after it's moved within its disk.
- Pipes and devices take a table. So do `/dev/stdout` and `/dev/stderr`, also as 1 and 2 in `/dev/fd`
  or `/proc/self/fd`, even when they're redirected to a file, since that only adds to it. Any other
  link to such a file counts as the file.
- A discharge above about 9 × 10^15 m³/s is refused as too large to write. That includes the model's
  at the stages that are searched for a dip.
- A command that fails at a terminal can be typed again. From a pipe or a file, it ends the session.
- In a command, `#` starts a comment.
- The exit code is 2 for a wrong command line, and 1 for an input or a command that fails.
