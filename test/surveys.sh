#!/bin/sh
# Tries the built program, $PROGRAM, on whole families of surveys. The tests in src/ can only give the
# C model files that are committed.
set -eu

example=$(dirname "$0")/../example
bridge=$example/surveys/bridge.csv
mkdir surveys

# Prints the table for surveys/site.csv, after any commands that it's given.
site_table() {
  printf '%s\n' "$@" write | "$PROGRAM" --gaugings "$example/gaugings.csv" --surveys surveys \
    --section site.csv --slope 0.0013 --flood 6 --step 1000 --out /dev/fd/3 3>&1 > out 2> err
}

fail() { echo "$1, for this survey:"; cat surveys/site.csv err; exit 1; }

# Takes the line that's at fault, and any words that have to come before it in the message.
expect_refusal() {
  code=0
  rows=$(site_table) || code=$?
  [ "$code" = 1 ] && [ -z "$rows" ] && [ ! -s out ] && grep -q "${2-}, on line $1\$" err ||
    fail "expected a refusal of line $1, but got exit code $code"
}

cp "$bridge" surveys/site.csv
whole=$(site_table)
last_line=$(wc -l < "$bridge")

# No point or zone is lost to a spreadsheet's error, whichever cell it's in.
for line in $(seq 3 "$last_line"); do
  for column in 1 2 3 4; do
    for error in '#N/A' '#REF!' '#DIV/0!' '#NAME?' ' #VALUE! ' '#ПУСТО!'; do
      awk -F, -v OFS=, -v line="$line" -v column="$column" -v error="$error" \
        'NR == line { $column = error } 1' "$bridge" > surveys/site.csv
      expect_refusal "$line"
    done
  done
done

# Any line of a # and three such pieces is refused if its first cell is an error, and otherwise
# changes nothing. It's put at each place in turn, from above the header to below the last point.
line=0
for first in '' 'N/A' 'x' ' ' '!' '?' ','; do
  for second in '' 'x' ' ' '\t' '!' ','; do
    for third in '' 'N/A' ' ' '!' '?' '\r'; do
      typed=$(printf '#%b' "$first$second$third")
      line=$((line % (last_line + 1) + 1))
      { head -n $((line - 1)) "$bridge"; echo "$typed"; tail -n +$line "$bridge"; } > surveys/site.csv
      if echo "$typed" | grep -Eq '^#(N/A|[^[:space:],]*[!?])[[:space:]]*(,|$)'; then
        expect_refusal "$line"
      else
        [ "$(site_table)" = "$whole" ] || fail "the comment on line $line changed the table"
      fi
    done
  done
done

# However a walled channel and its terrace are split into zones, the first zone with no width is
# refused. If there's none, every zone's roughness counts. Each bit of $starts is for one point.
for starts in $(seq 1 2 127); do
  echo offset,elevation,zone,roughness > surveys/site.csv
  line=1 zones='' bad_line=''
  for point in 0,7 0,3 0,0 10,0 10.0,3 10.5,3 10.5,7; do
    line=$((line + 1)) offset=${point%,*}
    offset=${offset%.0}
    if [ $((starts >> (line - 2) & 1)) = 1 ]; then
      if [ -n "$zones" ] && [ "$offset" = "$zone_offset" ]; then bad_line=${bad_line:-$zone_line}; fi
      zones="$zones z$line" zone_offset=$offset zone_line=$line point=$point,z$line,0.03
    fi
    echo "$point" >> surveys/site.csv
  done
  if [ "$offset" = "$zone_offset" ]; then bad_line=${bad_line:-$zone_line}; fi

  if [ -n "$bad_line" ]; then
    expect_refusal "$bad_line" 'has no width'
  else
    smooth=$(site_table)
    for zone in $zones; do
      rough=$(site_table "roughness $zone 0.1")
      [ "$rough" != "$smooth" ] || fail "the roughness of $zone changes nothing"
    done
  fi
done
