#!/bin/sh
# Runs the example in README.md just as it's written there, with the built program, $PROGRAM.
set -eu

project=$(dirname "$0")/..
cp -R "$project/example" .
mkdir out
ln -s "$PROGRAM" out/extend-rating

# Prints README.md's indented lines, from the one that matches $1 to the end of its paragraph.
readme_block() { sed -n "/^    $1/,/^\$/s/^    //p" "$project/README.md"; }

readme_block 'out\/extend-rating ' > example.sh
sh -e example.sh > report 2> warnings
diff /dev/null warnings

# The rows that README.md shows are in the table, one after another, under the same header.
readme_block 'stage,discharge,source' > shown
{
  head -n 1 table.csv
  grep -Fx -A "$(($(wc -l < shown) - 2))" "$(sed -n 2p shown)" table.csv
} | diff shown -
grep -q ',measured$' shown
grep -q ',extrapolated$' shown

# The report lists the stage of every gauging.
sed 1d example/gaugings.csv | cut -d, -f2 > gauged
awk 'is_listing && $1 != "mean" { print $1 } $3 == "curve" { is_listing = 1 }' report | diff gauged -
