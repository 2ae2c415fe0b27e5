# extend-rating
This command helps a hydrographer estimate a river's flow in floods higher than any that were measured.

A river station records *stage*, which is the height of the water. What people need is *discharge*, the
volume that flows past each second. A *gauging* is a field measurement of both at once, and a *rating* is
a curve, fitted to the gaugings, that gives the discharge at any stage. Floods rise above the highest
gauging, so the rating has to be extended.

You give the command your gaugings and a survey of the river's cross-section. It fits a rating, and opens
a model of the flow through that section, which uses Manning's equation. You adjust the model's slope and
roughness until it agrees with the upper gaugings. The command then writes a table of stage and discharge,
which follows the rating up to the highest gauging, and the model from there to your flood stage.

## Making a table
Build the program first, which takes a C compiler. Keep the `.foreign` folder that's built beside it.

    stet release -o out/extend-rating

This example tries a steeper slope and a rougher left bank, and writes table.csv up to a stage of 6 m:

    out/extend-rating --gaugings example/gaugings.csv --surveys example/surveys \
      --section bridge.csv --slope 0.001 --flood 6 --step 500 --out table.csv <<END
    slope 0.0013
    roughness left 0.07
    write
    END

Leave out everything from `<<END` on to type the commands yourself. `--help` lists the options.

| Command | What it does |
|-|-|
| `slope S`, `roughness ZONE N` | These change the model, and compare it with the upper gaugings. |
| `compare` | This shows that comparison again. |
| `breaks STAGE ...`, `breaks none` | These fit the rating again, split at just these stages, as described below. |
| `write` | This saves the table, and lists each gauging's departure from the final curve. |
| `help`, `quit` | These list the commands, and end the session. The end of input ends it too. |

A *departure* is the gauged discharge less the curve's, and its percentage is of the curve's. In the
example, the steeper slope brings the model close to the gaugings:

    model: slope 0.0013, roughness left 0.06, channel 0.035, right 0.08
    stage   gauged  modeled  departure  percent
    1.410   21.600   20.212     +1.388     +6.9
    1.860   37.200   37.291     -0.091     -0.2
    2.340   61.500   61.142     +0.358     +0.6
    2.815   86.100   89.736     -3.636     -4.1
    3.260  118.000  120.907     -2.907     -2.4
    mean +0.2%, root mean square 3.7%

The table runs from the lowest gauging to the flood stage. Within that range it has a row at each end, at
the highest gauging, at each break and at each multiple of `--step` millimeters. Discharges are rounded to
0.001 m³/s. Around the highest gauging, the example's table has these rows:

    stage,discharge,source
    3.000,99.668,measured
    3.260,117.515,measured
    3.500,136.081,extrapolated

The model's curve is shifted to meet the rating at the highest gauging, and the `join:` line that `write`
prints gives both discharges there. It isn't scaled, since that would cancel the slope that you chose.

The model's discharge can dip as stage rises, as where water first spreads over a bench. The table then
stays level until the model recovers, and `write` warns you. It also warns if the highest gauging is in a
dip, since that raises the whole extension. Giving the bench a zone of its own usually removes the dip.

## The input files
Lengths are in meters, and discharges are in m³/s. Stages and elevations are heights above the gauge's
zero, which is called its datum. A stage is refused if it's finer than a millimeter.

**The gaugings** are CSV in UTF-8, like example/gaugings.csv. They need the columns `stage` and
`discharge`, and any others are ignored.
- There are no comments, so a row with a `#` before its date still counts.
- A quoted cell has to end on the line where it begins, so a ditto mark (`"`) is refused.
- The highest stage needs a gauging with flow, so leave out a peak that nobody gauged.
- A table isn't gaugings, so the file is refused if a column headed `source` has the cell `extrapolated`.
  A table without such cells can't be told from gaugings, and all of its rows count.

**The survey** is CSV without quotes, like example/surveys/bridge.csv. It has the header
`offset,elevation,zone,roughness`, and then its points in order across the river.
- A point with a new zone name and a roughness, which is Manning's n, starts that zone. The zone runs to
  the start of the next. Give each floodplain a zone of its own, and keep walls and steep banks in the
  channel's. A zone that starts and ends at the same offset is refused, since it has no width.
- A line that begins with `#` is a comment, but it's refused if its first cell is a spreadsheet's error.
  That means `#N/A`, or a cell with no space that ends in `!` or `?`, such as `#REF!`.
- The highest gauging has to be above the survey's bed. Both ends of the survey have to reach that gauging
  and the flood stage. The flood stage may be below the highest gauging, but not below the lowest.

## What to watch for
The command gives no warning of any of these.
- **A survey on the wrong datum is accepted,** as long as the highest gauging is above its bed and the flood
  is within it. Only the comparison and the `join:` line show the mistake.
- **All surveyed ground below the water level carries flow,** even a hollow behind a bank or levee that
  hasn't been topped. That overstates the discharge. To keep such ground out of the flow, raise its points
  to the elevation of the crest, and start a new zone at the crest. If your flood stays below the crest,
  you can just end the survey there.
- **A wall or a steep bank slows only the water in its own zone.** In a narrow zone of its own it has almost
  no friction, which overstates the discharge.
- **A dip in the model is missed if it begins below the lowest gauging,** since the search for the peak
  before a dip stops there.
- **A gauging with no flow doesn't hold the fit down.** It's listed but isn't fitted, so the curve can have
  flow at its stage.
- **A `--rating` with no flow at the highest gauging is accepted,** and every measured row is then 0.000.
- **Percentages are taken from the rounded curve,** so they mislead on a stream of a few liters per second.
- **`write` replaces any file that begins like a table,** with the header `stage,discharge,source` and then
  a row that ends in `,measured`. That includes a table that you've edited, and gaugings in that form, even
  a copy of this run's. It refuses to replace this run's own inputs, or any other file that isn't empty,
  but it misses a file that's put there between that check and the save.

## The rating, and splitting it into segments
The rating is the power law `Q = C (h - E)^B`, where Q is the discharge, h is the stage, and E is the stage
of zero flow. It's fitted by least squares on logarithms. If you already have one, pass `--rating C E B`.

One power law seldom suits a weir, a channel and a floodplain at once. You can split the rating into
*segments* at stages called *breaks*. Give `--break STAGE` for each, in any order, or try them in a session:

    out/extend-rating --gaugings example/weir-gaugings.csv --surveys example/surveys \
      --section bridge.csv --slope 0.0013 --flood 6 --step 500 --out weir-table.csv <<END
    breaks none
    breaks 1.2
    breaks 1.2 3.6
    write
    END

The departures' root mean square goes from 9.0% to 3.5% and then 0.8%. The last `breaks` prints:

    rating: Q = 30.3915 (h - 0.435)^2.07102
    above 1.200 m: Q = 13.6057 (h - 0.055)^1.8381
    above 3.600 m: Q = 113.316 (h - 2.402)^1.14308
    stage   gauged    curve  departure  percent
    0.560    0.410    0.410      0.000      0.0
    0.700    1.930    1.942     -0.012     -0.6
    0.880    5.740    5.682     +0.058     +1.0
    1.150   15.100   15.171     -0.071     -0.5
    1.520   27.100   27.450     -0.350     -1.3
    2.140   53.300   52.514     +0.786     +1.5
    2.870   90.400   91.182     -0.782     -0.9
    3.480  131.000  130.762     +0.238     +0.2
    3.950  186.000  186.729     -0.729     -0.4
    4.300  237.000  235.724     +1.276     +0.5
    4.620  281.000  281.677     -0.677     -0.2
    mean -0.1%, root mean square 0.8%

Each segment is fitted to its own gaugings, and starts from the discharge that the one below gives at the
break. That settles a higher segment's C, which is only shown to six digits. To repeat a table, pass the
other numbers back, and note that `(h + 0.5)` means an E of -0.5:

    --rating 30.3915 0.435 2.07102 --segment 1.2 0.055 1.8381 --segment 3.6 2.402 1.14308

No weir or channel has a B below an orifice's 0.5. Where a higher segment's fit would, B is held at 0.5 and
E is fitted again. The lowest segment has no such floor, and a `--segment` is used as given. A held
segment can climb above its gaugings if they're flat or its breaks are close. The next one then starts
too high, and may be refused as not rising.

When you choose breaks:
- Put one where something else starts to control the flow, as where the weir drowns, or where water leaves
  the channel. The survey shows the second, which is 3.6 m in the example.
- Start with `breaks none`, and read down the percentages. Runs of one sign show that a break is
  missing, near where they peak. Scatter with no pattern doesn't call for one.
- Leave flow at three different stages in the lowest segment, as a rating with no breaks needs too, and at
  two in each of the others. A gauging exactly at a break counts for the segment below. With no more than
  that, a segment can usually pass through its gaugings, so their small departures say nothing about the fit.
- Use as few as you can. Segments are fitted going up, so moving a break can change all those above it.
- Look hardest at the highest gauging's departure, since the extension starts from the rating there.

## Rounding the extrapolated rows
An extension is good to a few percent at best, so `--figures N` rounds each extrapolated discharge to N
significant figures, from 2 to 6. It goes to the nearest, or up from an exact half, and is still written
with three decimals. With `--figures 3`, the first example's table has `3.500,136.000,extrapolated`.
Neighboring rows may come out equal. Measured rows don't change, and nor does the report, apart from a
line that says how the rows are rounded.

Just above the highest gauging, the nearest value can be below the last measured row. The row is then
rounded up instead, so that the table doesn't fall. After a measured 24.127, two figures make 24.331 into
25.000, and not 24.000. That can put a step in the table where the extension has none, as when 110.000
follows a measured 100.298. More figures make the step smaller.

## What's proved, and what's only tested
Stet's compiler proves these for every input:
- **The table has the rows described above, and no others.** Stage always rises, and discharge never falls.
  Up to the highest gauging, that's because each `write` checks the rating, and refuses one that falls.
- **Measured rows are the rating's own,** and none is higher than a gauging with flow. The rest are marked
  as extrapolated. They start from the rating's discharge with no step, and gain what the model gains, or
  stay level where it dips. `--figures` rounds only those, as described above.
- **Each segment starts from the discharge of the one below.** A rating has just the breaks that you asked
  for, and no fitted segment above a break has a B below 0.5. Only a `breaks` that succeeds changes it.
- **`write` sets each gauging against the same curve that the table has,** and lists every one that was read
  just once.
- **A dip at the highest gauging is found,** with no false alarms, if the model was higher somewhere from the
  lowest gauging up, and the flood is above the highest.
- **Only `write` changes a file.** It saves the table's rows, after checking what it would replace.
- **A rating gives a table if the survey and the flood stage suit the gaugings,** as described above. That
  holds as long as the model answers, the rating doesn't fall, and no discharge is above 10^15 m³/s. Saving
  the table can still fail or be refused.

The model is written in C, and isn't proved. Each discharge from it is checked as the program runs, and one
that's negative or isn't finite stops the program, as does a survey's bed or top that's out of range. The model
runs in a sandbox, where it can read only the survey folder and the system's own files.

The rest is only tested:
- The proofs take the fit, the power law's arithmetic and the rounding to 0.001 m³/s as they are. Only tests
  show that the fit is the best one, that each segment uses its own gaugings, that B is held only where it
  should be, and that good breaks are accepted. They also show that a segment's formula gives its starting
  discharge at the break, that a river's rating doesn't fall, and that the printed numbers repeat a table.
- Tests check the model's hydraulics, how it finds the survey's bed and top, and that it answers for the
  stages, slope and roughness that it's given.
- Tests check how the options, gaugings, surveys and commands are read, used and refused. That includes
  counting every row of the gaugings, and refusing extrapolated rows, spreadsheets' errors and zones with no
  width.
- Tests check what's printed, including the departures' arithmetic and the warnings.
- Tests check that inputs and earlier tables are recognized, and that a table is saved whole or not at all.
- test/readme.sh runs the two sessions above just as they're written.

To run the proofs, use `stet prove`, and to run the tests, use `stet test --scripts`.
