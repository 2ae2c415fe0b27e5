# Reviews

## 2027-01-07, at 04c2e91
One bug, which is rare. The rules in SPEC.md held in everything that was tried.

### Bug: the lowest segment's fit isn't always the least-squares one
With these gaugings in tie.csv:

    stage,discharge
    0.26,0.469
    0.29,0.713
    2.82,56.3
    3.08,82.4
    3.17,96.0

run:

    echo write | tmp/main --gaugings tie.csv --surveys example/surveys --section bridge.csv \
      --slope 0.0013 --flood 6 --step 500 --out table.csv

NOTES.md says that a rating is fitted by least squares on logarithms. Trying every millimeter of the
range that it allows for E gives the right answer below. The program gave another rating, with no warning.

| | Rating | Sum of squared log errors | At 1 m | At 2 m | At 3.17 m |
|-|-|-|-|-|-|
| Right | `Q = 13.4442 (h - 0.128)^1.63913` | 0.061746 | 10.741 | 37.573 | 83.271 |
| Program | `Q = 0.00008697 (h + 2.843)^7.73781` | 0.061769 | 2.907 | 17.404 | 92.860 |

So a row that's marked as measured has about a quarter of the right discharge, and every extrapolated
row is 9.589 m³/s too high. With 95.9 in place of 96.0, it finds the right curve. The same happens below
a break: add the rows `3.3,112` and `3.5,140`, and `--break 3.17`.

It took a search to find, and the two fits are almost equally good. About 1 in 1,500 drawn sets of sparse
gaugings had two rival fits, and only a near tie went wrong. Commit fed0658 mended this for the higher
segments, and left the lowest because that ticket kept ratings without breaks unchanged.

### For the owner to decide
README.md or NOTES.md allows each of these, but each could hurt a user. All were seen. The options and
files are as above, with example/gaugings.csv unless others are given.
1. **Any file that begins like a table is replaced, with no warning.** Another station's gaugings, with
   the header `stage,discharge,source` and the first row `0.5,1.7,measured`, were lost to `--out`, though
   a later row's source was `estimated` and the numbers didn't have three decimals. Should every row be checked?
2. **A hollow behind a bank carries flow, with no warning.** A 30 m channel with a bank at 5 m, and 200 m
   of ground at 3.5 m behind it, gave 513 m³/s at 4.9 m. With that ground raised to the crest, it gave 260.
3. **`--figures 2` can put a step of nearly 10% just above the join, with no warning.** With the gaugings
   `1,10`, `2,44` and `3.01,100.3` and `--step 10`, a measured 100.298 is followed by twenty rows of 110.000.
   The first of them is 100.994 without the option. This is NOTES.md's open question, near its worst.
4. **A table is accepted as gaugings, and its extrapolated rows then count as measured.** Giving a table
   that ends at 6 m to `--gaugings` marked every row up to 6 m as measured, though nothing was gauged above
   3.26 m. Should a `source` of `extrapolated` be refused?
5. **A given rating with no flow at the highest gauging is accepted.** `--rating 15 5 2`, as from a wrong
   datum, wrote 0.000 for every measured row and extended from there. Only the departures show it.
6. **A gauging with no flow doesn't hold the fit down.** With one added at 0.400 m, the curve has
   0.684 m³/s there, and that's marked as measured. It's listed as -100%.
7. **Percentages mislead on a very small stream,** since they're taken from the curve rounded to
   0.001 m³/s. The gaugings `0.26,0.0014`, `0.3,0.0044`, `0.4,0.0247` and `0.6,0.1397` list the first as
   gauged 0.001, curve 0.001, departure 0.000 and +40.0%. README.md says to choose breaks by these percentages.

### What was tried
- 2,000 random stations, of which 1,318 gave tables, against a separate fit, Manning's equation and join
  in Python. They had breaks, `--figures`, vertical walls, benches, and datums from -3 to 4,000 m. Every row
  agreed, and the printed numbers repeated each table. A further search looked for fits that nearly tie.
- About 50 odd gaugings files: ditto and inch marks, thousands separators, blank and ragged rows, repeated
  columns, byte-order marks, lone CRs, the same content twice, and extreme numbers. A file that's cut short
  inside its last number is read as it stands, and only the departures show it.
- `--out` by hard and symbolic links, and to a folder, a full disk, a named pipe, a descriptor and the
  standard streams, also when redirected to the gaugings. Gaugings from a named pipe and standard input.
- A session at a terminal, with failing commands, the output replaced by another file, and two idle minutes.
- The edges of `--figures`, `--flood`, `--step`, `--upper`, `--rating` and `--segment`.
- 200,000 gaugings with two breaks took 2 s. A survey of 200,000 points with a 40 m flood took 24 s.

## 2027-01-07, at 93e19c2
A second look at the same code, where the review above didn't go. No new bug. The one above is still open.

### For the owner to decide
README.md or NOTES.md allows each of these, but each could hurt a user. All were seen, and none gave a
warning. The options and files are as above, with example/gaugings.csv unless others are given.

8. **A segment can leap just above its break, and the departures don't show it.** Add a second gauging of
   the flood, `2026-02-18,3.300,117`, and give `--break 2.9 --step 1`. E lands on its limit, 1 mm below the
   break, with a B of 0.03955. The table has 92.888 at 2.900 m, 95.470 at 2.901 m and 102.129 at 2.910 m,
   which is 10% in a centimeter. At 3 m it has 111.489, against 98.881 with no break, and all are marked
   as measured. Yet the root mean square improves, from 1.7% to 1.6%. Rule 10 of NOTES.md holds at the break
   itself, but a reader would call this a step. Should an E on its limit be refused, or give a warning?
9. **A vertical wall in a zone of its own has no friction, whatever its roughness.** The survey
   `0,7,c,0.03`, `0,0`, `10,0`, `10,7` gives 196.637 m³/s at 6 m. The same ground and the same n in three
   zones, `0,7,left,0.03`, `0,0,bed,0.03`, `10,0,right,0.03`, `10,7`, gives 269.478. `roughness left 10` and
   `roughness right 10` are then accepted, and change nothing. Zones are the only way to give walls their
   own n, so it's a natural thing to try. Should a zone with no width be refused?
10. **A spreadsheet's error drops a survey point,** since a line that begins with `#` is a comment. In
    bridge.csv, `#N/A` in place of the offset 122 took the discharge at 6 m from 559.842 to 532.755, with the
    same comparison. `#REF!` in place of 90 lost the zone `right` too, and gave 660.962.
11. **A dip at the highest gauging is missed if all the gaugings are in it,** since the search stops at the
    lowest. Take testdata/surveys/bench.csv, `--slope 0.002 --flood 4` and the gaugings `3.02,67`, `3.06,68.5`
    and `3.1,70`. That gives 179.715 at 4 m, against 161.328 with the bench in its own zone. Adding `2.9,63`
    brings the warning. Should the search go down to the bed?
12. **A survey on the wrong datum is accepted, as long as the highest gauging is wet.** With bridge.csv
    raised by 3 m, seven of the eight gaugings have flow below the bed. The model's 0.062 is shifted to the
    rating's 117.515, and 6 m gets 219.634 in place of 559.842. Only the comparison and the `join:` line show it.

### What was tried
- 20 odd surveys: blank rows, lone CRs, decimal commas, hexadecimal, NaN, -9999 for a missing point, no
  width, and the same content twice. One with 50,000 zones took 10 s. The survey folder and its files were
  reached by links, by `..`, and by a name with spaces and accents.
- A flood exactly at the top of the survey, for 300 random tops.
- A break at every 0.1 m through both example stations, and just below a gauging.
- 26 odd `--out` paths: through missing folders and linked ones, with a trailing slash, dangling and looping
  links, and the program's own descriptors. No input was changed.
- Four sessions writing one table 200 times each, and 60 kills while writing. The table was always whole.
- At a terminal: Ctrl-C, Ctrl-D inside a line, a hangup, a 35 s suspension, and the C model's process
  killed, which stops the program without writing a table.
- Commands with a byte-order mark, CR LF, lone CRs or no last newline, closed standard streams, and the
  program piped into itself. After 60,000 commands, the first settings gave the first table again.
