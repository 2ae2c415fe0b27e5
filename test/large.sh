#!/bin/sh
# Runs the built program, $PROGRAM, on far more than any station has: 10,000 gaugings, a survey of
# 20,001 points, and a row for every millimeter of a 40 m flood.
set -eu

mkdir surveys
awk 'BEGIN {
  print "offset,elevation,zone,roughness"
  for (i = 0; i <= 20000; i++) {
    x = (i - 10000) / 10000
    printf "%d,%.3f,zone%d,0.04\n", i, 45 * x * x + sin(i / 7), (i < 20000 ? i / 1000 : 19)
  }
}' > surveys/wide.csv
awk 'BEGIN {
  print "stage,discharge"
  for (i = 1; i <= 10000; i++) printf "%.3f,%.3f\n", i / 1000, 900 * (i / 1000 + 1) ^ 2 * (1 + sin(i) / 20)
}' > gaugings.csv

echo write | "$PROGRAM" --gaugings gaugings.csv --surveys surveys --section wide.csv \
  --slope 0.0002 --flood 40 --step 1 --out table.csv > out

awk -F, 'NR > 1 {
  if ($1 != sprintf("%.3f", (NR - 1) / 1000) || $2 < below) exit 1
  if ($3 != ($1 <= 10 ? "measured" : "extrapolated")) exit 1
  below = $2
}' table.csv
test "$(wc -l < table.csv)" -eq 40001
test "$(sed -n '/curve  departure/,$p' out | wc -l)" -eq 10002
