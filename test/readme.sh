#!/bin/sh
# Runs the examples in README.md just as they're written there, with the built program, $PROGRAM.
set -eu

project=$(dirname "$0")/..
cp -R "$project/example" .
mkdir out
ln -s "$PROGRAM" out/extend-rating

# Prints README.md's indented lines, from the one that matches $1 to the end of its paragraph.
readme_block() { sed -n "/^    $1/,/^\$/s/^    //p" "$project/README.md"; }

readme_block 'out\/extend-rating --gaugings example\/gaugings' > example.sh
sh -e example.sh > report 2> warnings
diff /dev/null warnings

# The reply to its first command is the comparison that README.md shows.
readme_block 'model: ' > shown
awk -v RS= 'NR == 2' report | diff shown -

# The rows that README.md shows are in the table, one after another, under the same header.
readme_block 'stage,discharge,source' > shown
{
  head -n 1 table.csv
  grep -Fx -A "$(($(wc -l < shown) - 2))" "$(sed -n 2p shown)" table.csv
} | diff shown -
grep -q ',measured$' shown
grep -q ',extrapolated$' shown

# The report lists the stage of every gauging.
sed 1d example/gaugings.csv | cut -d, -f2 > gauged
awk 'is_listing && $1 != "mean" { print $1 } $3 == "curve" { is_listing = 1 }' report | diff gauged -

# With --figures, the table has the row that README.md gives.
sed 's/<<END/--figures 3 <<END/' example.sh | sh -e > report
grep -qF "With \`--figures 3\`, the first example's table has \`$(grep '^3.500,' table.csv)\`" \
  "$project/README.md"

# The session with breaks prints what README.md shows, and the same figures for each try.
readme_block 'out\/extend-rating --gaugings example\/weir' > breaks.sh
sh -e breaks.sh > report 2> warnings
diff /dev/null warnings
readme_block 'rating: ' > shown
awk -v RS= 'NR == 4' report | diff shown -
spreads=$(awk -v RS= 'NR >= 2 && NR <= 4 { print $NF }' report)
grep -qF "$(printf 'from %s to %s and then %s.' $spreads)" "$project/README.md"

# The numbers that it passes back repeat the table.
mv weir-table.csv fitted.csv
sed "/^breaks/d; s/<<END/$(readme_block '--rating ') <<END/" breaks.sh | sh -e > report
cmp fitted.csv weir-table.csv
