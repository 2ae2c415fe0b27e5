#!/bin/sh
# Runs the built program, $PROGRAM, on far more than any station has: 10,000 gaugings, a survey of
# 20,001 points, and a row for every millimeter of a 40 m flood.
set -eu

mkdir surveys
awk 'BEGIN {
  print "offset,elevation,zone,roughness"
  for (i = 0; i <= 20000; i++) {
    x = (i - 10000) / 10000
    printf "%d,%.3f,zone%d,0.04\n", i, 45 * x * x + sin(i / 7), (i < 20000 ? i / 1000 : 19)
  }
}' > surveys/wide.csv
awk 'BEGIN {
  print "stage,discharge"
  for (i = 1; i <= 10000; i++) printf "%.3f,%.3f\n", i / 1000, 900 * (i / 1000 + 1) ^ 2 * (1 + sin(i) / 20)
}' > gaugings.csv

echo write | "$PROGRAM" --gaugings gaugings.csv --surveys surveys --section wide.csv \
  --slope 0.0002 --flood 40 --step 1 --out table.csv > out

awk -F, 'NR > 1 {
  if ($1 != sprintf("%.3f", (NR - 1) / 1000) || $2 < below) exit 1
  if ($3 != ($1 <= 10 ? "measured" : "extrapolated")) exit 1
  below = $2
}' table.csv
test "$(wc -l < table.csv)" -eq 40001
test "$(sed -n '/curve  departure/,$p' out | wc -l)" -eq 10002

# With two figures, each row is as it was or within a unit in its second figure, and none falls.
echo write | "$PROGRAM" --gaugings gaugings.csv --surveys surveys --section wide.csv \
  --slope 0.0002 --flood 40 --step 1 --figures 2 --out rounded.csv > rounded
paste -d, table.csv rounded.csv | awk -F, 'NR > 1 {
  if ($1 != $4 || $3 != $6 || $5 < below) exit 1
  below = $5
  unit = 10 ^ (length($2) - 6)
  if ($3 == "measured" ? $5 != $2 : ($5 % unit != 0 || $5 - $2 >= unit || $2 - $5 > unit / 2)) exit 1
}'
sed '/^extrapolated rows are rounded/d; s/rounded.csv/table.csv/' rounded | cmp out -

split_table() {
  "$PROGRAM" --gaugings gaugings.csv --surveys surveys --section wide.csv \
    --slope 0.0002 --flood 12 --step 100 "$@"
}

# 99 breaks, none of them on a step, are too close for these gaugings. Segments whose B is held at 0.5
# climb above them, until one would have to fall.
breaks=$(echo breaks $(seq -f %.3f 9.851 -0.1 0.05))
code=0
echo "$breaks" | split_table --out fitted.csv > out 2> err || code=$?
test "$code" = 1
echo 'extend-rating: line 1: no rising power law fits the segment above 3.951 m' | diff - err

# Steeper gaugings take them all, with some held, and the numbers that are printed repeat the table.
awk 'BEGIN {
  print "stage,discharge"
  for (i = 1; i <= 10000; i++) printf "%.3f,%.3f\n", i / 1000, 900 * exp(i / 1800) * (1 + sin(i) / 20)
}' > gaugings.csv
{ echo "$breaks"; echo write; } | split_table --out fitted.csv > out
grep -q ')^0\.5$' out
awk -F, 'NR > 1 { if ($2 < below) exit 1; below = $2 }' fitted.csv
test "$(grep -c '51,.*,measured$' fitted.csv)" -eq 99

numbers=$(awk -v RS= 'NR == 2' out | sed -n '
  s/(h - //; s/(h + /-/; s/)^/ /
  s/^rating: Q =/--rating/p
  s/^above \(.*\) m: Q = [^ ]*/--segment \1/p')
echo write | split_table --out given.csv $numbers > out
cmp fitted.csv given.csv
