#!/bin/sh
# Tests the built program, $PROGRAM. It runs in an empty folder.
set -eu

printf 'stage,discharge\n1,2.5\n1.5,10\n2,22.5\n2.5,40\n' > gaugings.csv
"$PROGRAM" --gaugings gaugings.csv > out
grep -qxF 'rating: Q = 10 (h - 0.5)^2' out
