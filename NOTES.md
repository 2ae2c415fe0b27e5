# Notes

## Open questions about the spec
- **Who fits the rating?** The spec doesn't say. The command fits one power law to the gaugings,
  unless `--rating` gives one that's already fitted. Ratings with several segments aren't supported.
- **How does the model continue the rating?** The modeled curve is shifted to meet the rating at the
  highest gauging. It isn't scaled, since that would cancel the slope that the hydrographer chose.
- **What if the model's discharge falls as stage rises?** It can, where water spreads over a flat
  bench. The table holds the highest discharge so far until the model regains it, and says so.
- **What if the flood is above the surveyed ground?** It's refused, since any discharge there would
  rest on banks that nobody measured.

## Rules that must always hold
1. At or below the highest gauging, every discharge in the table is the fitted rating's.
2. The extension starts from exactly the fitted discharge, so the curve has no step.
3. Discharge never falls as stage rises, anywhere in the table.
4. Rows rise strictly, in whole millimeters, and end at the flood stage that I asked for.
5. A row is marked as measured only if some gauging is at least as high, and otherwise as extrapolated.
6. No discharge from the C model is used unless it's finite and not negative.
7. My gaugings and survey are never overwritten, and the C model can read no data but the survey folder.
