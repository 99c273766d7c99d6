#!/bin/sh
# With 10,000 whole letters, a cheating publisher takes at most three times as long as an honest one.
set -eu
. "$(dirname "$0")/helpers.sh"

write_whole_letters
with_receipts='--submissions letters --receipts'

honest_ms=$(milliseconds_for expect_exit 0 "$PROGRAM" $with_receipts --publisher honest)
expect_lines 2 '  Receipts confirmed: S1 to S10000'

limit_ms=$((3 * honest_ms))
limit_seconds=$(printf '%d.%03d' $((limit_ms / 1000)) $((limit_ms % 1000)))

for publisher in split rewrite remove; do
  expect_exit 0 timeout "$limit_seconds" "$PROGRAM" $with_receipts --publisher $publisher
  expect_line '  The publisher signed two checkpoints that first differ at entry 5000:'
done

expect_exit 4 timeout "$limit_seconds" "$PROGRAM" $with_receipts --publisher omit --target 9999
expect_line '  Receipts broken: S9999'
