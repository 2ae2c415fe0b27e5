# Notes

## Rules that must always hold
1. At or below the highest gauging, every discharge in the table is the fitted rating's.
2. The extension starts from exactly the fitted discharge, so the curve has no step.
3. Discharge never falls as stage rises, anywhere in the table, or across any break.
4. Rows rise strictly, in whole millimeters, and end at the flood stage that I asked for.
5. A row is marked as measured only if some gauging with flow is at least as high, and otherwise as
   extrapolated.
6. No discharge from the C model is used unless it's finite and not negative.
7. My gaugings and surveys are never overwritten, and the C model can read no data but the survey folder.
8. No file of mine is replaced unless it's empty or an earlier table.
9. Every row of my gaugings is counted, or they're refused.
10. At every break, the segment above starts from exactly the discharge of the one below, before
    rounding, so the rating has no step.
11. Measured rows are exactly as they are without `--figures`.
12. `--figures` never moves a discharge by as much as one unit in its Nth significant figure.
13. A survey row whose offset is a spreadsheet's error is never skipped.
14. No fitted segment above a break has a B below 0.5. Apart from that floor and the rounding, every
    segment's fit is the least-squares one within its range for E.
15. A row that's marked as extrapolated never counts as a gauging.

## Other rules
- The command fits one power law to the gaugings, or one to each segment if there are breaks, unless
  `--rating` gives a rating that's already fitted. Each `--segment` adds a segment to that one.
- Breaks may come in any order. A stage or a gauging exactly at a break belongs to the segment below.
- The modeled curve is shifted to meet the rating at the highest gauging. It isn't scaled, since that
  would cancel the slope that the hydrographer chose.
- Where the model's discharge falls as stage rises, the table holds the highest discharge so far until
  the model regains it, and a warning says so.
- A flood above either end of the survey is refused, since it would rest on banks that nobody measured.
- The table starts at the lowest gauging. It has a row there, at the highest gauging, at the flood
  stage, at each break and at each multiple of `--step`, but none below the lowest gauging or above
  the flood stage.
- The flood stage may be below the highest gauging, but not below the lowest.
- Discharges are rounded to 0.001 m³/s. A stage that isn't a whole number of millimeters is refused.
- `--figures N` rounds each extrapolated row again, from its discharge to 0.001 m³/s, to the nearest
  value with N significant figures. An exact half goes up. It gives no warning, and the warnings go by
  the curve before it.
- Under `--figures`, a row whose nearest value is below the last measured row's is rounded up. After a
  measured 24.127, two figures make 24.331 into 25.000.
- An N that isn't a whole number from 2 to 6 is a wrong command line. With `--figures`, each `write`
  says so after its `join:` line, even if no row is extrapolated.
- Gaugings are refused if any quoted cell, even in the header or an ignored column, runs over a line
  break, which may be a lone CR. The message names the line on which the first such cell begins.
- Gaugings are refused, even under `--rating`, if any column headed `source` has the cell
  `extrapolated`, ignoring the spaces around either. Any other source counts, even `Extrapolated`. The
  message names the first such line, unless a row above it can't be read.
- Gaugings are refused if their highest stage has no gauging with flow, even under `--rating`.
- Each segment is fitted to its own gaugings, going up, by least squares on logarithms. The lowest, or
  a rating with no breaks, needs flow at three different stages, and a higher one at two. A gauging
  with no flow is listed, but isn't fitted.
- The lowest segment's fitted stage of zero flow, E, lies between 1 mm and ten times its gauged range
  below its lowest flow. A higher one's lies below its break, by 1 mm to ten times the height of its
  highest flow above the break. E is rounded to the millimeter, and B, for that E, to five places.
- A segment is refused as not rising if the B of its best fit, once rounded, isn't above zero.
- If a higher segment's B, once rounded, is above zero but below 0.5, it's held at 0.5, and E is fitted
  again by the same least squares, over the same range. There's no warning. The lowest segment has no
  such floor, and a `--segment` is used as given.
- A higher segment's C is settled by the discharge at its break, and is only shown to six significant
  digits. Every other printed number is exactly the one that's used, so passing them to `--rating` and
  `--segment` repeats a table.
- These are a wrong command line: `--break` with `--rating`, `--segment` without it, the same break
  twice, a break that isn't a valid stage, an E that isn't below its break, and a B that isn't above 0.
- These fail as an input does: a break that isn't below the highest gauging, which is checked first, a
  segment with too few stages or that isn't rising, a break at which the segment below has no flow
  before rounding, and a segment whose C is beyond a float's range, about 10^±308. The message gives
  the break below the segment, or for the lowest, the one above.
- A `--segment` may start below the lowest gauging, and needs no gaugings of its own.
- `breaks` replaces all of the breaks and fits again. It saves nothing, and keeps the slope and
  roughness. If it fails, the rating stays as it was. Under `--rating` it's refused, even with `none`.
- A departure is the gauged discharge less the curve's, and its percentage is of the curve's.
- A survey line is refused, even above the header, if its first cell, without the spaces around it, is
  `#N/A`, or begins with `#`, has no space and ends in `!` or `?`. A tab counts as a space. The message
  names the line.
- A survey is refused if a zone starts and ends at the same offset, as one that starts at the last point
  does. The message says that it has no width, and names the line on which the first such zone starts.
  A zone of any other width is accepted.
- The highest gauging has to be above the survey's bed, and no higher than either of its ends.
- If the flood is above the highest gauging, each successful `write` warns when the model's rounded
  discharge there is below that at any millimeter from the lowest gauging up. It names the lowest stage
  with the greatest discharge, comes before any warning that the table is held level, and changes
  nothing else.
- All ground below the water level carries flow, even a hollow behind a bank that isn't topped, and
  there's no warning of that.
- A slope is above 0 and at most 1, and a roughness is from 0.001 to 10. Stages and elevations are
  within 10,000 m of the datum, and offsets within 10,000 km. These keep the model's answers finite.
- The inputs are read once, at the start, so a later edit to one doesn't reach the table.
- Only `write` saves anything, and it replaces the table. Changes of roughness aren't saved to the
  survey. A session gives a warning if it ends with no table, or with a `slope`, `roughness` or
  `breaks` since the last one, which it calls a change of the model. A command that fails isn't a
  change. A session that's ended by an error or a signal gives no warning.
- An earlier table has the table's header as its first line, and a second line that ends in
  `,measured`. A spreadsheet's byte-order mark and CR LF make no difference.
- `--out` is refused if it leads to this run's gaugings or survey, whatever they hold, or to any other
  ordinary file that isn't empty or an earlier table, or can't be read. That's checked at the start
  and again at each `write`. The gaugings' file is known even after it's moved within its disk.
- Pipes and devices take a table. So do `/dev/stdout` and `/dev/stderr`, also as 1 and 2 in `/dev/fd`
  or `/proc/self/fd`, even when they're redirected to a file, since that only adds to it. Any other
  link to such a file counts as the file.
- A discharge above about 9 × 10^15 m³/s is refused as too large to write. That includes the model's
  at the stages that are searched for a dip, and one that `--figures` rounds up past that limit.
- A command that fails at a terminal can be typed again. From a pipe or a file, it ends the session.
- In a command, `#` starts a comment.
- The exit code is 2 for a wrong command line, and 1 for an input or a command that fails.
