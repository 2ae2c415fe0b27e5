#!/bin/sh
# Tests the built program, $PROGRAM. It runs in an empty folder.
set -eu

printf 'stage,discharge\n1,2.5\n1.5,10\n2,22.5\n2.5,40\n' > gaugings.csv
mkdir surveys
printf 'offset,elevation,zone,roughness\n0,6,channel,0.03\n0,0\n10,0\n10,6\n' > surveys/flume.csv
"$PROGRAM" --gaugings gaugings.csv --surveys surveys --section flume.csv --slope 0.0009 < /dev/null > out
grep -qxF 'rating: Q = 10 (h - 0.5)^2' out
grep -qxF '2.500  40.000   35.143     +4.857    +13.8' out
