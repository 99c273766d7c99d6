#!/bin/sh
# Tests the output and exit codes of the built program, $PROGRAM. It runs in an empty folder.
set -eu
. "$(dirname "$0")/helpers.sh"

expect_exit 0 "$PROGRAM"
expect_text out 'Reader 1 accepted'

expect_exit 2 "$PROGRAM" --threshold 4
expect_text err 'must be at least 5'

expect_exit 0 "$PROGRAM" --threshold 6
expect_text out 'from 6 of 7 witnesses'

# The limits let it read the file that's named, wherever that is.
mkdir inbox
printf 'Keep Elm Park whole\n' > inbox/letters
ln -s inbox/letters link
for file in inbox/letters "$PWD/inbox/letters" link; do
  expect_exit 4 "$PROGRAM" --submissions "$file" --receipts --publisher omit
  expect_text out 'a receipt for "S1: Keep Elm Park whole"'
done

for file in inbox missing; do
  expect_exit 2 "$PROGRAM" --submissions "$file"
  expect_lines 0 '.*'
done

# No machine has room for this register, so the first allocation fails.
expect_exit 102 "$PROGRAM" --entries 72057594037927936
expect_text err 'ran out of memory'

# A report that was lost doesn't pass for a clean run, or for a split.
if [ -w /dev/full ]; then
  for corrupt in 2 3; do
    expect_exit 3 sh -c '"$PROGRAM" --corrupt "$1" > /dev/full' sh "$corrupt"
    expect_text err 'the output is incomplete'
  done
fi

expect_exit 0 "$PROGRAM" --help
expect_text out usage
