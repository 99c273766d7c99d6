#!/bin/sh
# With 10,000 whole letters, a cheating publisher takes at most three times as long as an honest one.
set -eu

words=$(yes 'Please keep our parish in one district. ' | head -n 62 | tr -d '\n')
seq 10000 | sed "s/.*/Letter &. $words/" > letters

start=$(date +%s%N)
"$PROGRAM" --submissions letters --receipts --publisher honest > out
limit=$((3 * ($(date +%s%N) - start) / 1000000))e-3
[ "$(grep -cx '  Receipts confirmed: S1 to S10000' out)" = 2 ]

# Takes the exit code, a line that's to be printed, and the publisher with any options.
expect_in_time() {
  expected_code=$1
  line=$2
  shift 2
  code=0
  timeout "$limit" "$PROGRAM" --submissions letters --receipts --publisher "$@" > out || code=$?
  [ "$code" != 124 ] || { echo "$*: it took over three times as long as honest"; exit 1; }
  [ "$code" = "$expected_code" ] || { echo "$*: it exited with $code"; exit 1; }
  grep -qx "$line" out || { echo "$*: it didn't print '$line'"; exit 1; }
}

for publisher in split rewrite remove; do
  expect_in_time 0 '  The publisher signed two checkpoints that first differ at entry 5000:' $publisher
done

expect_in_time 4 '  Receipts broken: S9999' omit --target 9999
