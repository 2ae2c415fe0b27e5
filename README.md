# extend-rating
Extends a stage-discharge rating above its highest gauging. It fits `Q = C (h - E)^B` to the
gaugings, and holds a surveyed cross-section open in a C model of Manning's equation while you try
slopes and roughness. It then shifts the modeled curve to meet the rating at the highest gauging,
writes a stage table up to your flood stage, and lists each gauging's departure from the final curve.

## Running it
Building it takes a C compiler. The program needs the `.foreign` folder that's built beside it.

    stet release -o out/extend-rating

    out/extend-rating --gaugings example/gaugings.csv --surveys example/surveys \
      --section bridge.csv --slope 0.001 --flood 6 --step 500 --out table.csv <<END
    slope 0.0013
    roughness left 0.07
    write
    END

Leave out everything from `<<END` on to type the commands yourself. `--help` lists the options.

| Command | What it does |
|-|-|
| `slope S`, `roughness ZONE N` | changes the model, and compares it with the upper gaugings |
| `compare` | shows that comparison again |
| `write` | saves the table, and prints each gauging's departure from the final curve |
| `help`, `quit` | lists the commands, or ends the session, as the end of input does |

Around the highest gauging, that table has these rows:

    stage,discharge,source
    3.000,99.668,measured
    3.260,117.515,measured
    3.500,136.081,extrapolated

## Inputs
Lengths are in meters, above the gauge's datum for stages and elevations. Discharges are in m³/s.
- **Gaugings** are CSV with the columns `stage`, to the millimeter, and `discharge`. Others are ignored.
- **A survey** is CSV without quotes, with the header `offset,elevation,zone,roughness` and its points
  in order across the river. A point with a new zone name and a Manning's n starts that zone, which
  runs to the start of the next. A line that begins with `#` is a comment. Give each floodplain a zone
  of its own, as example/surveys/bridge.csv does.

## What's proved
Whatever the gaugings, the rating and the C model's answers are, any table that's made has these properties:
- At or below the highest gauging, each row has the rating's discharge and is marked as measured. All
  other rows are marked as extrapolated.
- The extension starts from exactly the rating's discharge. It then gains what the model has gained,
  or stays level where that would lower it, and no millimeter adds more than it does in the model.
- Stage rises strictly, in whole millimeters, from the lowest gauging to the flood stage.
- Discharge never falls. Above the highest gauging that holds by construction. Below it, the rating
  is checked at every millimeter on each `write`, and refused if it falls.

**Checked at run time:** each discharge from C is finite and not negative, or the program stops. The
C model runs in a sandbox, where it can read only the survey folder and the system's own files.

**Only tested:** the fit and the rating's formula, the C model and which stages it's asked for, that
valid inputs give a table with a row for every step, the departures, the session, reading the inputs,
writing the rows as CSV, and that the table never overwrites an input or is left half written.
