# extend-rating
Extends a stage-discharge rating above its highest gauging. It fits `Q = C (h - E)^B` to the
gaugings, whole or in segments, and holds a surveyed cross-section open in a C model of Manning's
equation while you try slopes and roughness. It then shifts the modeled curve to meet the rating at
the highest gauging, writes a stage table up to your flood stage, and lists each gauging's departure
from the final curve.

## Running it
Building it takes a C compiler. The program needs the `.foreign` folder that's built beside it.

    stet release -o out/extend-rating

    out/extend-rating --gaugings example/gaugings.csv --surveys example/surveys \
      --section bridge.csv --slope 0.001 --flood 6 --step 500 --out table.csv <<END
    slope 0.0013
    roughness left 0.07
    write
    END

Leave out everything from `<<END` on to type the commands yourself. `--help` lists the options.

| Command | What it does |
|-|-|
| `slope S`, `roughness ZONE N` | changes the model, and compares it with the upper gaugings |
| `compare` | shows that comparison again |
| `breaks STAGE ...`, `breaks none` | fits the rating again with just these breaks, and prints each gauging's departure from it |
| `write` | saves the table, and prints each gauging's departure from the final curve |
| `help`, `quit` | lists the commands, or ends the session, as the end of input does |

`write` replaces a file only if it's empty or an earlier table, and never one of this run's inputs.
It warns if the highest gauging is in a dip of the model, as where water first spreads over a bench,
since that raises the whole extension. Giving the bench a zone of its own usually removes the dip.

Around the highest gauging, the example's table has these rows:

    stage,discharge,source
    3.000,99.668,measured
    3.260,117.515,measured
    3.500,136.081,extrapolated

## Rounding the extrapolated rows
An extension is good to a few percent at best, so `--figures N` rounds each extrapolated discharge to N
significant figures, from 2 to 6. It goes to the nearest, or up from an exact half, and is still written
with three decimals. With `--figures 3`, the last row above becomes `3.500,136.000,extrapolated`.
Neighboring rows may come out equal. Measured rows don't change, and nor does the report, apart from a
line that says how the rows are rounded.

**The table still never falls.** Just above the highest gauging, the nearest value can be below the last
measured row, and then the row is rounded up instead. After a measured 24.127, two figures make 24.331
into 25.000, and not 24.000. More figures make that rise smaller.

## Ratings with several segments
One power law seldom suits a weir, a channel and a floodplain at once. Split the rating at stages
called breaks, with `--break STAGE` for each, or try them in a session:

    out/extend-rating --gaugings example/weir-gaugings.csv --surveys example/surveys \
      --section bridge.csv --slope 0.0013 --flood 6 --step 500 --out weir-table.csv <<END
    breaks none
    breaks 1.2
    breaks 1.2 3.6
    write
    END

The departures' root mean square goes from 9.0% to 3.5% and then 0.8%. The last `breaks` prints:

    rating: Q = 30.3915 (h - 0.435)^2.07102
    above 1.200 m: Q = 13.6057 (h - 0.055)^1.8381
    above 3.600 m: Q = 113.316 (h - 2.402)^1.14308
    stage   gauged    curve  departure  percent
    0.560    0.410    0.410      0.000      0.0
    0.700    1.930    1.942     -0.012     -0.6
    0.880    5.740    5.682     +0.058     +1.0
    1.150   15.100   15.171     -0.071     -0.5
    1.520   27.100   27.450     -0.350     -1.3
    2.140   53.300   52.514     +0.786     +1.5
    2.870   90.400   91.182     -0.782     -0.9
    3.480  131.000  130.762     +0.238     +0.2
    3.950  186.000  186.729     -0.729     -0.4
    4.300  237.000  235.724     +1.276     +0.5
    4.620  281.000  281.677     -0.677     -0.2
    mean -0.1%, root mean square 0.8%

Each segment starts from the discharge that the one below gives at the break, and the table has a row
there. That settles a higher segment's C, which is only shown to six digits. To repeat a table, pass
the other numbers back, and note that `(h + 0.5)` means an E of -0.5:

    --rating 30.3915 0.435 2.07102 --segment 1.2 0.055 1.8381 --segment 3.6 2.402 1.14308

No control has a B below an orifice's 0.5, so where a higher segment's fit would, B is held at 0.5 and
E is fitted again. The lowest segment has no such floor, and a `--segment` is used as given. A held
segment can climb above its gaugings if they're flat or its breaks are close. The next one then starts
too high, and may be refused as not rising.

**Choosing breaks:**
- Put a break where the control changes: where the weir drowns, or where water leaves the channel.
  The survey shows the second, which is 3.6 m in the example.
- Start with `breaks none`, and read down the percentages. Runs of one sign show that a break is
  missing, near where they peak. Scatter with no pattern doesn't call for one.
- Leave flow at three different stages in the lowest segment, and at two in each of the others. A
  gauging exactly at a break counts for the segment below. With no more than that, a segment can
  usually pass through its gaugings, so their small departures say nothing about the fit.
- Use as few as you can. Segments are fitted going up, so moving a break can change all those above it.
- Look hardest at the highest gauging's departure, since the extension starts from the rating there.

## Inputs
Lengths are in meters, above the gauge's datum for stages and elevations. Discharges are in m³/s.
- **Gaugings** are CSV in UTF-8, with the columns `stage`, to the millimeter, and `discharge`. Others
  are ignored. There are no comments, so a row with a `#` before its date still counts. A quoted cell
  has to end on the line where it begins, so a ditto mark (`"`) is refused. The highest stage needs
  a gauging with flow, so leave out a peak that nobody gauged.
- **A table isn't gaugings,** so they're refused if a column headed `source` has the cell `extrapolated`.
  A table without such cells can't be told from gaugings, and all of its rows count.
- **A survey** is CSV without quotes, with the header `offset,elevation,zone,roughness` and its points
  in order across the river. A point with a new zone name and a Manning's n starts that zone, which
  runs to the start of the next. Give each floodplain a zone of its own, as example/surveys/bridge.csv
  does. A line that begins with `#` is a comment, but it's refused if its first cell is a spreadsheet's
  error: `#N/A`, or one with no space that ends in `!` or `?`, such as `#REF!`.

**A wall or a steep bank slows only the water in its own zone, so it belongs in the channel's.** A zone
that starts and ends at the same offset is refused, since it has no width. One that's merely narrow is
accepted with no warning, though its bank then has almost no friction, which overstates the discharge.

**All surveyed ground below the water level carries flow,** even a hollow behind a bank or levee that
hasn't been topped. That overstates the discharge, and there's no warning. To keep such ground out of
the flow, raise its points in the survey to the elevation of the crest, and start a new zone at the
crest. Only water above the crest then flows there. If your flood stays below the crest, you can just
end the survey at it.

## What's proved
**The table,** whatever the gaugings, the rating and the C model's answers are:
- Stage rises strictly, in whole millimeters, from the lowest gauging to the flood stage. Within that
  range there's a row at each end, at the highest gauging, at each break and at each multiple of the
  step, and nowhere else.
- At or below the highest gauging, each row has the rating's discharge and is marked as measured. All
  other rows are marked as extrapolated.
- A row is marked as measured only if some gauging with flow is at least as high. Gaugings that can
  be read are accepted if there's flow at their highest stage, and refused if not.
- The extrapolated rows follow the extension, which starts from exactly the rating's discharge at the
  highest gauging. It then gains what the model has gained, or stays level where that would lower it.
  No millimeter adds more than it does in the model.
- `--figures N` changes only the discharges of extrapolated rows. Each becomes the nearest value with N
  significant figures that isn't below the last measured row, and a tie goes up. It moves by less than
  one unit in its Nth figure. That can put a step in the table where the extension has none: with two
  figures, 110.000 can follow a measured 100.298.
- Each of the model's discharges, here and in the comparison with the upper gaugings, is what C answered
  for that stage, rounded. That answer was finite and not negative.
- Discharge never falls. Up to the highest gauging, that's because each `write` checks the rating at
  every millimeter, across breaks too, and refuses it if it falls.

**A rating with breaks,** whenever one is made:
- It has just the breaks that were asked for, in rising order, and all are below the highest gauging.
  A rating that's given has each segment's own E and B.
- No fitted segment above a break has a B below 0.5.
- Each stage takes its discharge from its own segment, and a stage at a break from the one below.
- A segment's starting discharge is exactly what the one below gives at the break, before rounding.
  That its formula gives that same number at the break is only tested.
- Only `breaks` changes the rating, and not if it fails or the rating was given. Fitting again doesn't
  touch the model, and lists each gauging once, against the rating that's kept.

**Valid inputs give a table,** though `--out` can still be refused, or saving can fail. Once the inputs
are read and there's a rating:
- They're refused if the highest gauging isn't above the survey's bed, if it or the flood is above the
  survey's top, which is the lower of its two ends, or if the flood is below the lowest gauging.
  Otherwise they're accepted.
- A table is then made, as long as C answers, the rating doesn't fall, and no discharge of the
  rating's or the model's is above 10^15 m³/s. That a river's rating meets this is only tested.

**The report** on `write` lists each gauging that was read once, in order of stage. It's set against
the same curve that the saved table has, so where a row has a gauging's stage, the two agree.

**A dip at the highest gauging** is always found if the flood is above that gauging, and there are no
false alarms. A dip means that the model's rounded discharge is greater at some lower millimeter, down to
the lowest gauging. The stage that's found has the greatest discharge, and is the lowest of any that tie.

**Saving:**
- No command but `write` changes a file. What it passes on to be saved is the CSV header and one line
  for each row, with that row's stage, discharge and source.
- Every `write` first checks that the output isn't this run's gaugings or survey, and that it either has
  no data to lose or is an earlier table. It misses a file that's put there between check and save.
- That check doesn't protect a file that begins like a table, with the header `stage,discharge,source`
  and then a row that ends in `,measured`. A table that you've edited is replaced, and so are gaugings in
  that form, even a copy of this run's.

**Checked at run time:** each discharge from C is finite and not negative, and the survey's bed and
top are in range, or the program stops. The C model runs in a sandbox, where it can read only the
survey folder and the system's own files.

**Only tested:**
- The fit, each segment's formula and the rounding of discharges to 0.001 m³/s. The proofs take these
  as they are, so they don't say that the rating is the best fit, or that B is held only where it should
  be. Tests compare each kind of fit with a slow, plain search.
- That each segment is fitted to its own gaugings, that good breaks are accepted, the other refusals
  of breaks, and that the printed numbers repeat a table.
- The C model: reading a survey, its bed and top, its hydraulics, that it uses the slope and roughness
  that you set, and that it answers stages in order. That includes refusing a spreadsheet's error, and a
  zone with no width.
- Reading the options, the gaugings and the commands, and passing each on to where it's used. That
  includes that every row of the gaugings is counted, or they're refused, as they are for a row that's
  marked as extrapolated.
- That the report and the comparison are printed, their differences, percentages and layout, the line
  on `--figures`, and the warnings.
- Finding whether the output has data to lose, is an earlier table, or is the gaugings' file after a move.
- That the text reaches the file, whole or not at all.
- The examples above, which test/readme.sh runs as they're written.
