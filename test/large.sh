#!/bin/sh
# Runs the built program on a long register, and with many witnesses and readers.
set -eu
. "$(dirname "$0")/helpers.sh"

# These take only seconds. The time limit leaves room for a slow machine.
expect_exit 0 timeout 60 "$PROGRAM" --entries 10000 --publisher honest
expect_lines 2 '  length 10000,.*'
expect_line 'Nobody holds proof of conflicting histories.'

expect_exit 0 timeout 60 "$PROGRAM" --entries 10000
expect_text out 'first differ at entry 5000:'

crowd='--witnesses 1000 --dishonest 333 --readers 50 --entries 40 --loss 0'
expect_exit 0 "$PROGRAM" $crowd
expect_line 'All accepted checkpoints are on one history.'
expect_text out 'first differ at entry 20:'

expect_exit 1 "$PROGRAM" $crowd --corrupt 334
expect_line 'READERS 1 AND 2 ACCEPTED CONFLICTING HISTORIES'

# A file of one-sentence submissions, with receipts, also takes only seconds.
seq 10000 | sed 's/.*/Please keep parish & in one district with the villages that share its school./' \
  > sentences
with_receipts='--submissions sentences --receipts'
expect_exit 0 timeout 60 "$PROGRAM" $with_receipts --publisher honest
expect_lines 2 '  Receipts confirmed: S1 to S10000'
expect_line 'Nobody holds proof of a broken receipt.'

expect_exit 4 timeout 60 "$PROGRAM" $with_receipts --publisher omit --target 9999
expect_lines 2 '  Receipts confirmed: S1 to S9998, S10000'
expect_line '  and a checkpoint whose entry 9999 is "S10000: .*'

# With excerpts, their lines are short.
expect_exit 4 timeout 60 "$PROGRAM" $with_receipts --publisher omit --excerpt 12
expect_lines 19998 '    [0-9]*\. S[0-9]*: Please keep \.\.\.'
expect_line '  and a checkpoint whose entry 5000 is "S5001: Please keep \.\.\."'
