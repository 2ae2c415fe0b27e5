# Notes

## Rules that must always hold
1. At or below the highest gauging, every discharge in the table is the fitted rating's.
2. The extension starts from exactly the fitted discharge, and each segment from exactly the discharge of
   the one below, before rounding, so the curve has no step.
3. Discharge never falls as stage rises, anywhere in the table, or across any break.
4. Rows rise strictly, in whole millimeters, and end at the flood stage that I asked for.
5. A row is marked as measured only if some gauging with flow is at least as high, and otherwise as
   extrapolated.
6. No discharge from the C model is used unless it's finite and not negative.
7. The C model can read no data but the survey folder.
8. My gaugings and surveys are never overwritten, and no other file of mine is replaced unless it's empty
   or an earlier table.
9. Every row of my gaugings is counted, or they're refused. A row that's marked as extrapolated never
   counts as a gauging.
10. A survey row whose offset is a spreadsheet's error is never skipped.
11. `--figures` never changes a measured row, and never moves a discharge by as much as one unit in its
    Nth significant figure.
12. No fitted segment above a break has a B below 0.5. Apart from that floor and the rounding, every
    segment's fit is the least-squares one within its range for E.

## Other rules
These are the ones that neither SPEC.md nor README.md gives.

### Inputs
- The inputs are read once, at the start, so a later edit to one doesn't reach the table. `--rating`
  doesn't excuse a mistake in the gaugings.
- A quoted cell that runs over a line break is refused even in the header or an ignored column, and a
  lone CR counts as a line break. The message names the line on which the first such cell begins.
- Every column headed `source` is searched for `extrapolated`. Spaces around either word are ignored, but
  case isn't, so a row marked `Extrapolated` counts as a gauging. The message names the first such line,
  unless a row above it can't be read.
- A spreadsheet's error is refused even above the survey's header, and the message names its line. The
  spaces around the cell are ignored, and a tab counts as a space.
- A zone that starts at the last point has no width. The message names the line on which the first zone
  with no width starts.
- A slope is above 0 and at most 1, and a roughness is from 0.001 to 10. Stages and elevations are
  within 10,000 m of the datum, and offsets within 10,000 km. These keep the model's answers finite.

### The rating
- The lowest segment's fitted E lies between 1 mm and ten times its gauged range below its lowest flow.
  A higher one's lies below its break, by 1 mm to ten times the height of its highest flow above the
  break, even when B is held.
- E is rounded to the millimeter, and B, for that E, to five places. It's the rounded B that decides
  whether a segment is refused as not rising, at zero or less, or else is held, with no warning.
- A `--segment` may start below the lowest gauging, and needs no gaugings of its own.
- These are refused: a break that isn't below the highest gauging, which is checked first, a break at
  which the segment below has no flow before rounding, and a segment whose C is beyond a float's range,
  about 10^±308. A message about a segment gives the break below it, or for the lowest, the one above.
- `breaks` keeps the slope and roughness. Under `--rating` it's refused, even with `none`.

### The table
- `--figures` rounds each row from its discharge to 0.001 m³/s. It gives no warning, and the other warnings
  go by the curve before it. Its line in the report follows `join:`, even if no row is extrapolated.
- A dip at the highest gauging goes by the model's rounded discharge at each millimeter. Its warning
  names the lowest stage with the greatest discharge. It's given by each `write` that succeeds, before
  any warning that the table is held level.
- A discharge above about 9 × 10^15 m³/s is refused as too large to write. That includes the model's
  at the stages that are searched for a dip, and one that `--figures` rounds up past that limit.
- `--out` is checked at the start, and again at each `write`. It's refused if it leads to a file that
  can't be read, or to the gaugings even after they're moved within their disk. A spreadsheet's
  byte-order mark and CR LF don't stop a file from being an earlier table.
- Pipes and devices take a table. So do `/dev/stdout` and `/dev/stderr`, also as 1 and 2 in `/dev/fd`
  or `/proc/self/fd`, even when they're redirected to a file, since that only adds to it. Any other
  link to such a file counts as the file.

### The session
- In a command, `#` starts a comment. Changes of roughness aren't saved to the survey.
- A command that fails at a terminal can be typed again. From a pipe or a file, it ends the session.
- A session gives a warning if it ends with no table, or with a `slope`, `roughness` or `breaks` since
  the last one, which it calls a change of the model. A command that fails isn't a change. A session
  that's ended by an error or a signal gives no warning.
- The exit code is 1 for an input or a command that fails, and 2 for a wrong command line. These are
  wrong: `--break` with `--rating`, `--segment` without it, the same break twice, a break that isn't a
  valid stage, an E that isn't below its break, a B that isn't above 0, and a `--figures` that isn't a
  whole number from 2 to 6.
