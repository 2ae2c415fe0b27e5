#!/bin/sh
# Tests the built program, $PROGRAM, on real files. It runs in an empty folder.
set -eu

mkdir surveys
printf 'stage,discharge\n1,2.5\n1.5,10\n2,22.5\n2.5,40\n' > gaugings.csv
printf 'offset,elevation,zone,roughness\n0,6,channel,0.03\n0,0\n10,0\n10,6\n' > surveys/flume.csv

# Writes a table from the survey $1 to the file $2.
write_table() {
  echo write | "$PROGRAM" --gaugings gaugings.csv --surveys surveys --section "$1" \
    --slope 0.0009 --flood 3 --step 1000 --out "$2" > out 2> err
}

# Takes the message that's expected, and then write_table's arguments.
expect_refusal() {
  code=0
  write_table "$2" "$3" || code=$?
  [ "$code" = 1 ] && grep -qF "$1" err || { echo "expected '$1', but got $code: $(cat err)"; exit 1; }
}

write_table flume.csv table.csv
diff - table.csv <<END
stage,discharge,source
1.000,2.500,measured
2.000,22.500,measured
2.500,40.000,measured
3.000,50.474,extrapolated
END

ln -s gaugings.csv link.csv
expect_refusal 'would overwrite an input' flume.csv link.csv
expect_refusal 'would overwrite an input' flume.csv surveys/flume.csv

# Other files are safe too, and a table may be kept among the surveys.
head -c 100000 /dev/zero > zeros
expect_refusal "would overwrite a file that isn't an earlier table" flume.csv zeros
cp surveys/flume.csv surveys/weir.csv
ln -s surveys/weir.csv weir.csv
expect_refusal "would overwrite a file that isn't an earlier table" flume.csv weir.csv
cmp surveys/flume.csv surveys/weir.csv
write_table flume.csv surveys/table.csv
write_table flume.csv surveys/table.csv
cmp table.csv surveys/table.csv

# The table can go to a pipe, as with a shell's >(command).
write_table flume.csv /dev/fd/3 3>&1 | cmp table.csv -
write_table flume.csv /dev/null

# It can be added to a standard stream that goes to a file, but can't replace that file by its name.
for stream in /dev/stdout /dev/fd/1 /proc/self/fd/1; do
  write_table flume.csv "$stream"
  grep -q '^4 gaugings' out
  grep , out | grep -v ' ' | cmp table.csv -
done
for stream in /dev/stderr /dev/fd/2 /proc/self/fd/2; do
  echo earlier > log
  echo write | "$PROGRAM" --gaugings gaugings.csv --surveys surveys --section flume.csv \
    --slope 0.0009 --flood 3 --step 1000 --out "$stream" > out 2>> log
  { echo earlier; cat table.csv; } | cmp log -
done
expect_refusal "would overwrite a file that isn't an earlier table" flume.csv out

# The gaugings can come from a pipe.
cat gaugings.csv | {
  echo write | "$PROGRAM" --gaugings /dev/fd/3 --surveys surveys --section flume.csv \
    --slope 0.0009 --flood 3 --step 1000 --out piped.csv > out
} 3<&0
cmp table.csv piped.csv

# The C model can't follow a link out of its folder, even to a file that the command may read.
ln -s ../gaugings.csv surveys/escape.csv
expect_refusal 'escape.csv: Permission denied' escape.csv table.csv

# A session can stay open for hours, and the table's name may come to lead to an input meanwhile.
for input in gaugings.csv surveys/flume.csv; do
  cp "$input" before
  rm -f out late.csv
  code=0
  {
    for _ in $(seq 600); do grep -qs '^mean' out && break; sleep 0.1; done
    ln -s "$input" late.csv
    echo write
  } | "$PROGRAM" --gaugings gaugings.csv --surveys surveys --section flume.csv \
    --slope 0.0009 --flood 3 --out late.csv > out 2> err || code=$?
  cmp before "$input"
  test "$code" = 1
  echo 'extend-rating: line 1: the table would overwrite an input' | diff - err
done

# Gaugings that are moved there are safe too, even if they look like a table.
grep -v extrapolated table.csv | tee before > rows.csv
rm out
code=0
{
  for _ in $(seq 600); do grep -qs '^mean' out && break; sleep 0.1; done
  mv rows.csv moved.csv
  echo write
} | "$PROGRAM" --gaugings rows.csv --surveys surveys --section flume.csv \
  --slope 0.0009 --flood 4 --out moved.csv > out 2> err || code=$?
cmp before moved.csv
test "$code" = 1
echo 'extend-rating: line 1: the table would overwrite an input' | diff - err

# The model has its survey, so the folder may be moved away while the session is open.
rm out
{
  for _ in $(seq 600); do grep -qs '^mean' out && break; sleep 0.1; done
  mv surveys archive
  echo write
} | "$PROGRAM" --gaugings gaugings.csv --surveys surveys --section flume.csv \
  --slope 0.0009 --flood 4 --out table.csv > out
tail -n 1 table.csv | grep -q '^4.000,'
