Readers require endorsements from 5 of 7 witnesses, which is safe if no more than 2 of them lie.
Publisher: publishes entry 2, and then rewrites it
Dishonest witnesses: 6, 7
Lagging witnesses: 1, 2
Messages: 86 sent, 47 lost

Reader 1 accepted 1 checkpoint
  length 4, endorsed by 2, 3, 4, 5, 6
    1. S1: Leave Ashford in the North
    2. S2: Keep Elm Park whole (amended)
    3. S3: Move the line east
    4. Register closed
  Receipts confirmed: S1, S3
  Receipts broken: S2
  Receipts waiting: none

Reader 2 accepted 1 checkpoint
  length 4, endorsed by 2, 3, 4, 5, 6
    1. S1: Leave Ashford in the North
    2. S2: Keep Elm Park whole (amended)
    3. S3: Move the line east
    4. Register closed
  Receipts confirmed: S1, S3
  Receipts broken: S2
  Receipts waiting: none

Nobody holds proof of conflicting histories.

All accepted checkpoints are on one history.

Proof of a broken receipt
  The publisher signed a receipt for "S2: Keep Elm Park whole"
  and a checkpoint whose entry 2 is "S2: Keep Elm Park whole (amended)"
