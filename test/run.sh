#!/bin/sh
# Tests the built program, $PROGRAM. It runs in an empty folder.
set -eu

printf 'stage,discharge\n1,2.5\n1.5,10\n2,22.5\n2.5,40\n' > gaugings.csv
test "$("$PROGRAM" --gaugings gaugings.csv)" = '4 gaugings from 1.000 m to 2.500 m'
