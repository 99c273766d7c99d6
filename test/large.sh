#!/bin/sh
# Runs the built program on a long register, and with many witnesses and readers.
set -eu

# These take only seconds. The time limit leaves room for a slow machine.
timeout 60 "$PROGRAM" --entries 10000 --publisher honest > out
[ "$(grep -c '^  length 10000,' out)" = 2 ]
grep -qx 'Nobody holds proof of conflicting histories.' out

timeout 60 "$PROGRAM" --entries 10000 > out
grep -q 'first differ at entry 5000:' out

crowd='--witnesses 1000 --dishonest 333 --readers 50 --entries 40 --loss 0'
"$PROGRAM" $crowd > out
grep -qx 'All accepted checkpoints are on one history.' out
grep -q 'first differ at entry 20:' out

code=0
"$PROGRAM" $crowd --corrupt 334 > out || code=$?
[ "$code" = 1 ]
grep -qx 'READERS 1 AND 2 ACCEPTED CONFLICTING HISTORIES' out

# So does a file of one-sentence submissions, with receipts.
seq 10000 | sed 's/.*/Please keep parish & in one district with the villages that share its school./' \
  > letters
timeout 60 "$PROGRAM" --submissions letters --receipts --publisher honest > out
[ "$(grep -cx '  Receipts confirmed: S1 to S10000' out)" = 2 ]
grep -qx 'Nobody holds proof of a broken receipt.' out

code=0
timeout 60 "$PROGRAM" --submissions letters --receipts --publisher omit --target 9999 > out || code=$?
[ "$code" = 4 ]
[ "$(grep -cx '  Receipts confirmed: S1 to S9998, S10000' out)" = 2 ]
grep -q '^  and a checkpoint whose entry 9999 is "S10000: ' out

# With excerpts, their lines are short.
code=0
timeout 60 "$PROGRAM" --submissions letters --receipts --publisher omit --excerpt 12 > out || code=$?
[ "$code" = 4 ]
[ "$(grep -c '^    [0-9]*\. S[0-9]*: Please keep \.\.\.$' out)" = 19998 ]
grep -qx '  and a checkpoint whose entry 5000 is "S5001: Please keep \.\.\."' out
